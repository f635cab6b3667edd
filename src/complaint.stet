// Searches a reply for the user's complaints.
import ./description { Complaint }
import ./generous
import ./pattern { Pattern }
import ./reply { MarkedLine }

pub spec fn has_complaint(lines: [MarkedLine], complaints: [Complaint]) -> Bool {
  any complaint in complaints {
    any at, line in lines { counts(line) and ends_with(lines[..at + 1], complaint.lines) }
  }
}

// Whether the last lines say what the patterns do, apart from those that may come between. Blank
// lines aren't kept, so a pattern that's only text holes needs none.
spec fn ends_with(lines: [MarkedLine], patterns: [Pattern]) -> Bool {
  pattern = patterns.last() else return true
  if is_filled(pattern, []) and ends_with(lines, patterns[..patterns.size - 1]) { return true }
  line = lines.last() else return false
  earlier = lines[..lines.size - 1]
  (says(line, pattern) and ends_with(earlier, patterns[..patterns.size - 1]))
    or (may_come_between(line) and ends_with(earlier, patterns))
}

spec fn may_come_between(marked: MarkedLine) -> Bool {
  marked.is_prompt or marked.line.is_rubbed_out or marked.line.echo_size >= marked.line.text.size
}

spec fn counts(marked: MarkedLine) -> Bool {
  marked.line.echo_size < marked.line.text.size and not marked.is_banner
}

spec fn says(marked: MarkedLine, pattern: Pattern) -> Bool {
  text = marked.line.text.bytes
  echo_size = marked.line.echo_size
  counts(marked)
    and (is_filled(pattern, text)
      or (echo_size > 0
        and not marked.ends_in_banner
        and is_filled(pattern, text[echo_size..].trim_start())))
}

spec fn is_filled(pattern: Pattern, text: [u8]) -> Bool {
  generous.can_fill(pattern.parts, text, text.size, false)
}

// The harm: whatever comes before or after them, lines that spell out a complaint aren't missed.
pub proof fn none_is_missed(
  lines: [MarkedLine],
  complaints: [Complaint],
  complaint: Complaint,
  start: Size,
) {
  require complaints.has(complaint) and start < start + complaint.lines.size <= lines.size
  require every at, pattern in complaint.lines { says(lines[start + at], pattern) }
  claim has_complaint(lines, complaints)

  prove every count in 0..=complaint.lines.size {
    ends_with(lines[..start + count], complaint.lines[..count])
  }
}

// A complaint on one page is a complaint in the whole reply.
pub proof fn survives_joining(earlier: [MarkedLine], later: [MarkedLine], complaints: [Complaint]) {
  claim if has_complaint(earlier, complaints) or has_complaint(later, complaints) {
    has_complaint(earlier + later, complaints)
  }

  prove every complaint in complaints {
    every end in 0..=later.size {
      if ends_with(later[..end], complaint.lines) {
        ends_with((earlier + later)[..earlier.size + end], complaint.lines)
      }
    }
  } by {
    ignores_earlier(earlier, later[..end], complaint.lines)
  }
}

proof fn ignores_earlier(earlier: [MarkedLine], later: [MarkedLine], patterns: [Pattern]) {
  claim if ends_with(later, patterns) { ends_with(earlier + later, patterns) }

  if not later.is_empty() and not patterns.is_empty() {
    ignores_earlier(earlier, later[..later.size - 1], patterns)
    ignores_earlier(earlier, later[..later.size - 1], patterns[..patterns.size - 1])
  }

  if not patterns.is_empty() {
    ignores_earlier(earlier, later, patterns[..patterns.size - 1])
  }
}

// Returns the words of the complaint that comes first.
pub fn find(lines: [MarkedLine], complaints: [Complaint]) -> Text? {
  claim (result is not none) == has_complaint(lines, complaints)

  var first: Text? = none, searched = lines.size
  for complaint in complaints {
    invariant 0 <= searched <= lines.size and (first is not none or searched == lines.size)

    ends = ends_of(complaint.lines, lines[..searched])
    for at, line in lines[..searched] {
      if ends[at + 1] and not is_passed_over(line) {
        first = quote(complaint.lines, lines, at + 1)
        searched = at
        break
      }
    }
  }

  first
}

// For each position between the lines, whether the patterns can end there.
fn ends_of(patterns: [Pattern], lines: [MarkedLine]) -> List<Bool> {
  claim result.size == lines.size + 1
  claim every end in 0..=lines.size { result[end] == ends_with(lines[..end], patterns) }

  var ends = List.filled(lines.size + 1, true)
  for done, pattern in patterns {
    invariant every end in 0..=lines.size { ends[end] == ends_with(lines[..end], patterns[..done]) }

    starts = replace(edit ends, List.filled(lines.size + 1, false))
    is_optional = may_be_blank(pattern)
    ends[0] = starts[0] and is_optional
    for at, line in lines {
      // The positions so far take in this pattern too.
      invariant every end in 0..=at { ends[end] == ends_with(lines[..end], patterns[..done + 1]) }

      ends[at + 1] = (ends[at] and is_interruption(line))
        or (starts[at + 1] and is_optional)
        or (starts[at] and fitting_words(pattern, line) is not none)
    }
  }

  ends
}

fn may_be_blank(pattern: Pattern) -> Bool { generous.fits(pattern, []) }
fn is_passed_over(marked: MarkedLine) -> Bool { marked.line.is_bare_echo() or marked.is_banner }

// Whether it could come between two lines of one complaint, as a pager's prompt could.
fn is_interruption(marked: MarkedLine) -> Bool {
  marked.is_prompt or marked.line.is_rubbed_out or marked.line.is_bare_echo()
}

// A line that only may be an echo could be a complaint too, with or without the answer that it
// begins with.
fn fitting_words(pattern: Pattern, marked: MarkedLine) -> Text? {
  claim (result is not none) == says(marked, pattern)

  line = marked.line
  if is_passed_over(marked) { return none }
  if generous.fits(pattern, line.text) { return line.text }
  if line.echo_size == 0 or marked.ends_in_banner { return none }
  after_echo = line.after_echo()
  if generous.fits(pattern, after_echo) { after_echo } else { none }
}

// The words of a complaint that's complete at `end`.
fn quote(patterns: [Pattern], lines: [MarkedLine], end: Size) -> Text {
  // Its last lines may not be needed, but they say what's wrong.
  spare = patterns.size - 1 - (last_needed(patterns) else 0)
  var quoted = List<Text>(), left = patterns
  for line in reverse lines.first_items(end + spare) {
    if left.is_empty() { break }
    for at in [last_needed(left) else left.size - 1, left.size - 1] {
      quoted.insert(0, fitting_words(left[at], line) else continue)
      left = left[..at]
      break
    }
  }

  quoted.join(" ")
}

fn last_needed(patterns: [Pattern]) -> Size? {
  patterns.find_last_where(pattern => not may_be_blank(pattern))
}
