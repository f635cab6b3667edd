// What the calculator has printed since something was last typed, and what that means. Earlier
// output is never looked at again, so an old prompt can't pass for a new one.
import bytes { Bytes }
import ./description { Prompt }
import ./echo { Echoes }
import ./pattern { Pattern, Value }
import ./printout { Printout }

// A line that isn't blank, with its spaces squeezed.
pub data Line {
  text: Text,
  may_be_echo: Bool,
  // The size of the latest answer's echo, if this line opens the reply and begins with it.
  echo_size: Size,
  // Whether it was erased, backspaced over or written over, so that it can only be a complaint.
  is_rubbed_out: Bool = false,
  // Whether an unknown escape sequence may have changed it, so that it's no prompt or result.
  is_garbled: Bool = false,
}

// Earlier versions saved these names. `is_banner` was always false.
pub Line is Bytes {
  is_rubbed_out as "is_fleeting"
  removed = ["is_banner"]
}

// A line, and what the description makes of it. The marks aren't saved, since that may be edited.
pub data MarkedLine {
  line: Line,
  // Whether it's part of the prompt that its page ends with.
  is_prompt: Bool = false,
  // Whether it's listed as the calculator's banner, and came before the first step's keys.
  is_banner: Bool = false,
  // Whether the same goes for what follows its echo, as it may a pager key's.
  ends_in_banner: Bool = false,
}

// Whether it opens the reply, and has nothing but the latest answer.
pub fn Line.is_bare_echo(self) -> Bool { @echo_size >= @text.size }

pub fn Line.after_echo(self) -> Str { @text[@echo_size..].trim_start() }

// Returns the lines, with each one's drafts before it as rubbed-out lines. `typed` has the keys of
// each answer so far in this case, since a calculator may repeat any of them, as it does a title.
pub fn mark_echoes(printed: Printout, typed: [Text]) -> List<Line> {
  echoes = Echoes.of(typed)
  var lines = List<Line>(), is_opening = true
  for (row, raw, is_rubbed_out) in in_order(printed) {
    text = pattern.squeeze(if row == 0 { echoes.without_caret(raw) } else { raw })
    if text.is_empty() { continue }
    (may_be_echo, echo_size) = echoes.judge(text, row, is_opening)
    is_garbled = printed.garbled.has(row)
    lines.push(Line { text, may_be_echo, echo_size, is_rubbed_out, is_garbled })
    if not is_rubbed_out { is_opening = false }
  }

  lines
}

// The lines that prompts and results are read from.
pub fn left_standing(lines: [Line]) -> List<Line> { lines.filter(line => not line.is_rubbed_out) }

// Returns the last line if it's marked as an echo, though it's more than the latest answer.
pub fn doubtful_echo(lines: [Line], typed: [Text]) -> Text? {
  last = try lines.last()
  if last.may_be_echo and not echo.is_of_latest(last.text, typed) { last.text } else { none }
}

// Each text with its row, and whether it's a draft.
fn in_order(printed: Printout) -> List<(Size, Str, Bool)> {
  var texts = List<(Size, Str, Bool)>()
  for draft in printed.drafts { texts.push((draft.row, draft.text, true)) }
  for row, line in printed.lines { texts.push((row, line, false)) }
  texts.sort_by_int(text => text.0)
  texts
}

// Whether the reply's last lines are the prompt's, and the calculator's own words.
spec fn is_showing(lines: [Line], prompt: Prompt) -> Bool {
  start = lines.size - prompt.lines.size
  start >= 0 and every at in 0..prompt.lines.size {
    not lines[start + at].may_be_echo
      and not lines[start + at].is_garbled
      and prompt.lines[at].matches(lines[start + at].text)
  }
}

pub fn ends_with(lines: [Line], prompt: Prompt) -> Bool {
  claim result == is_showing(lines, prompt)

  start = lines.size - prompt.lines.size
  if start < 0 { return false }
  for at, expected in prompt.lines {
    line = lines[start + at]
    if line.may_be_echo or line.is_garbled or not expected.matches(line.text) { return false }
  }

  true
}

// Returns the position of the prompt that the reply ends with. If it could be either of two,
// choosing would be a guess.
pub fn recognize(lines: [Line], prompts: [Prompt]) -> Size? {
  claim if result is some(found) {
    found < prompts.size
      and every at in 0..prompts.size { is_showing(lines, prompts[at]) == (at == found) }
  }

  var found: Size? = none
  for at, prompt in prompts {
    // So far, the one that was found is the only one that's showing.
    invariant found is not some(known) or known < at
    invariant every seen in 0..at { is_showing(lines, prompts[seen]) == (found == seen) }

    if not ends_with(lines, prompt) { continue }
    if found is not none { return none }
    found = at
  }

  found
}

// Marks a page's banner, and its last `prompt_size` lines that stand as its prompt.
pub fn mark(take lines: List<Line>, prompt_size: Size, banner: [Pattern]) -> List<MarkedLine> {
  claim result.map(each => each.line) == old lines
  claim every each in result {
    each.is_banner == banner.any(listed => listed.matches(each.line.text))
  }

  var marked = List<MarkedLine>()
  marked.reserve(lines.size)
  for line in take lines {
    is_banner = banner.any(listed => listed.matches(line.text))
    ends_in_banner = banner.any(listed => listed.matches(line.after_echo()))
    marked.push(MarkedLine { line, is_banner, ends_in_banner })
  }

  var left = prompt_size
  for edit last in reverse marked {
    if left == 0 { break }
    if last.line.is_rubbed_out { continue }
    last.is_prompt = true
    left -= 1
  }

  marked
}

pub type Reading = values(List<Value>) | missing | conflicting

// Looks for an expected line. It may be printed twice, but not with different values.
pub fn read_line(lines: [Line], expected: Pattern) -> Reading {
  // The values come from a line of the calculator's own that isn't garbled, and no line of its own
  // has others.
  claim if result is :values(values) {
    any line in lines {
      not line.may_be_echo and not line.is_garbled and expected.read(line.text) == values
    }
      and every line in lines {
        if not line.may_be_echo and expected.read(line.text) is some(shown) { shown == values }
      }
  }

  claim (result is :missing) == every line in lines {
    line.may_be_echo or line.is_garbled or expected.read(line.text) is none
  }

  sure = lines.first_where(line => {
    not line.may_be_echo and not line.is_garbled and expected.read(line.text) is not none
  }) else return :missing

  values = expected.read(sure.text) else panic("it has just been read")
  for line in lines {
    if not line.may_be_echo and expected.read(line.text) is some(shown) and shown != values {
      return :conflicting
    }
  }

  :values(values)
}
