// Searches a reply for the user's complaints.
import ./description { Complaint }
import ./generous
import ./pattern { Pattern }
import ./reply { Line }

// Returns the words of the complaint that comes first.
pub fn find(lines: [Line], complaints: [Complaint]) -> Text? {
  var first: Text? = none, searched = lines.size
  for complaint in complaints {
    end = ends_of(complaint.lines, lines[..searched]).find(true) else continue
    first = quote(complaint.lines, lines[..end])
    searched = max(end - 1, 0)
  }

  first
}

// For each position between the lines, whether the patterns can end there.
fn ends_of(patterns: [Pattern], lines: [Line]) -> List<Bool> {
  var ends = List.filled(lines.size + 1, true)
  for pattern in patterns { ends = after_pattern(ends, lines, pattern) }
  ends
}

fn after_pattern(starts: [Bool], lines: [Line], pattern: Pattern) -> List<Bool> {
  var ends = List.filled(lines.size + 1, false)
  for at, line in lines {
    ends[at + 1] = (ends[at] and (line.is_fleeting or line.is_bare_echo()))
      or (starts[at] and fitting_words(pattern, line) is not none)
  }

  ends
}

// A line that only may be an echo could be a complaint too, with or without the answer that it
// begins with. So all that's passed over is a bare echo.
fn fitting_words(pattern: Pattern, line: Line) -> Text? {
  if line.is_bare_echo() { return none }
  if generous.fits(pattern, line.text) { return line.text }
  if line.echo_size == 0 { return none }
  after_echo = line.text[line.echo_size..].trim_start()
  if generous.fits(pattern, after_echo) { after_echo } else { none }
}

// The words of a complaint that ends with the last line.
fn quote(patterns: [Pattern], lines: [Line]) -> Text {
  var quoted = List<Text>()
  for line in reverse lines {
    pattern = patterns.get(patterns.size - 1 - quoted.size) else break
    if fitting_words(pattern, line) is some(words) { quoted.insert(0, words) }
  }

  quoted.join(" ")
}
