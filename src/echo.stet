// Tells the echo of a half-typed answer from another question. Whatever doesn't look like the
// answer in its field is taken for one, since the harm is in typing on.
import ./keys
import ./pattern
import ./printout { Printout, Split }

// The page that the answer is to, and the row that it left the cursor on.
pub data Question { lines: List<Text> = [], row: Split = Split {} }

// What a field may be drawn or padded with.
const padding = ascii_set(" _.,-#|<[]0")

// Returns the last line that's printed since `typed` was begun, apart from those that show it.
pub fn other_question(printed: Printout, asked: Question, typed: Str) -> Text? {
  // A question still counts if the cursor has backed over it.
  last_row = "{printed.last_row.before}{printed.last_row.after}"
  rows = (printed.lines[..printed.lines.size - 1] + [last_row])
    .map(row => pattern.squeeze(row))
    .filter(row => not row.is_empty())
  last = try rows.last()

  // On another row, only the whole answer will do.
  if not shows_answer(last, asked.row, typed, is_whole: printed.has_left_row) { return last }

  page = Set.of(asked.lines.map(line => pattern.squeeze(line)))
  rows.last_where(row => not page.has(row) and not shows_answer(row, asked.row, typed, false))
}

// Whether a row has the field, and perhaps the question's words before it and after it.
fn shows_answer(row: Str, asked: Split, typed: Str, is_whole: Bool) -> Bool {
  (line, answer) = (fold(row), fold(keys.visible(typed)))
  label = label_in(line, fold(asked.before))
  echoed = unpadded(fold("{keys.caret_echo(typed) else ""}{keys.echoes(typed)[0]}"))

  // A line editor marks a long answer that it has scrolled.
  if line.starts_with("<")
      and not is_whole
      and (unpadded(label) + echoed).ends_with(unpadded(line)) {
    return true
  }

  has_label = not label.is_empty() and line.starts_with(label)
  rest = if has_label { line[label.size..] } else { line[..] }
  field = without_ending(unpadded(rest), unpadded(fold(asked.after)))
  if not field.is_empty() and field.size <= typed.size and field.all(byte => byte == '*') {
    return has_label or not is_whole
  }

  if not is_among(field, echoed) { return false }
  if is_whole { return not answer.is_empty() and rest.contains(answer) }

  // The same question with an empty field is being asked again.
  not has_label or not field.is_empty() or rest.contains(answer)
}

fn fold(text: Str) -> List<u8> { pattern.squeeze(text).lower_ascii().into_bytes() }
fn unpadded(text: [u8]) -> List<u8> { text.filter(byte => not padding.has(byte)) }

// The question's words before its field. A default after them may have been replaced, as in
// "WEIGHT? 700", but the figure in "HOLD 1" is one of them.
fn label_in(line: [u8], before: [u8]) -> List<u8> {
  label = without_last(before, byte => padding.has(byte))
  shorter = without_last(before, byte => padding.has(byte) or byte.is_digit())
  if not line.starts_with(label) and shorter.last() is some('?' | ':' | '=' | '>') {
    shorter
  } else {
    label
  }
}

fn without_last(text: [u8], is_spare: fn(u8) -> Bool) -> List<u8> {
  last = text.find_last_where(byte => not is_spare(byte)) else return []
  text[..last + 1]
}

// Leaves off as much of the end of `ending` as the text ends with.
fn without_ending(text: [u8], ending: [u8]) -> List<u8> {
  var shared = 0
  while shared < min(text.size, ending.size)
      and text[text.size - 1 - shared] == ending[ending.size - 1 - shared] {
    shared += 1
  }

  text[..text.size - shared]
}

// Whether all that's shown was typed, in that order. A field may drop keys, or scroll.
fn is_among(shown: [u8], typed: [u8]) -> Bool {
  var found = 0
  for byte in typed {
    if shown.get(found) == byte { found += 1 }
  }

  found == shown.size
}
