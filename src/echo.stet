// What counts as an echo: of a whole answer among a reply's lines, and of a half-typed one in its
// field.
import ./keys
import ./pattern
import ./printout { Printout, Split }

// A terminal shows each special key but Enter, as it does ^C.
fn by_terminal(typed: Str) -> Text {
  shown = typed.replace("\t", " ").bytes
    .flat_map(key => if caret_form(key) is some(form) { copy form.bytes } else { [key] })

  shown.utf8_lossy()
}

fn caret_form(key: u8) -> Text? {
  if key < 32 and key is not '\r' | '\n' | '\t' { "^{Char(key + 64)}" } else { none }
}

// A terminal's echo of an answer's first key, if that's a special one.
fn leading_caret(answer: Str) -> Text { caret_form(answer.bytes.first() else return "") else "" }

// Some keys without the special ones.
pub fn visible(typed: Str) -> Text {
  typed.bytes.filter(key => not keys.is_control(key)).utf8_lossy()
}

// The lines that an answer's echo may be read as, after any leading caret, squeezed and in lower
// case. A calculator that does its own echoing may show only the tabs of its special keys, or none.
fn forms_of(answer: Str) -> List<Text> {
  in_full = copy by_terminal(answer).trim_prefix(leading_caret(answer))
  [in_full, visible(answer.replace("\t", " ")), visible(answer)].map(
    form => pattern.squeeze(printout.read(form).lines[0]).lower_ascii()
  )
}

// What may come back of a case's answers so far.
pub type Echoes { of_any: Set<Text>, of_latest: List<Text>, caret: Text }

pub fn Echoes.of(typed: [Text]) -> Echoes {
  latest = typed.last() else ""
  Echoes {
    of_any: Set.of(typed.flat_map(answer => forms_of(answer))),
    of_latest: forms_of(latest),
    caret: leading_caret(latest),
  }
}

// The echo of a control key is left off a reply's first row, so that it can't hide a prompt.
pub fn Echoes.without_caret(self, first_row: Str) -> Str {
  from first_row

  first_row.trim_prefix(@caret)
}

// Returns whether a squeezed line may be an echo, and how much of its start is the latest answer's.
// Only the line that opens a reply can begin with that.
pub fn Echoes.judge(self, text: Str, row: Size, is_opening: Bool) -> (Bool, Size) {
  lower = text.lower_ascii()
  size = if is_opening { @leading_size(lower) } else { 0 }

  // A key that's pressed without Enter is echoed on the same line as what follows it.
  runs_on = row == 0 and size > 0
  (runs_on or @of_any.has(lower), size)
}

fn Echoes.leading_size(self, lower: Str) -> Size {
  @of_latest.filter(form => lower.starts_with(form)).map(form => form.size).max() else 0
}

pub fn is_of_latest(text: Str, typed: [Text]) -> Bool {
  forms_of(typed.last() else "").has(text.lower_ascii())
}

// The page that the answer is to, and the row that it left the cursor on.
pub data Question { lines: List<Text> = [], row: Split = Split {} }

// What a field may be drawn or padded with.
const padding = ascii_set(" _.,-#|<[]0")

// Returns the last line that's printed since `typed` was begun, apart from those that show it.
// Whatever doesn't look like the answer in its field is taken for a question, since the harm is in
// typing on.
pub fn other_question(printed: Printout, asked: Question, typed: Str) -> Text? {
  // A question still counts if the cursor has backed over it.
  last_row = "{printed.last_row.before}{printed.last_row.after}"
  rows = (printed.lines[..printed.lines.size - 1] + [last_row])
    .map(row => pattern.squeeze(row))
    .filter(row => not row.is_empty())
  last = try rows.last()

  // On another row, only the whole answer will do.
  is_answer = if printed.has_left_row {
    shows_whole_answer(last, asked.row, typed)
  } else {
    may_show_answer(last, asked.row, typed)
  }

  if not is_answer { return last }
  page = Set.of(asked.lines.map(line => pattern.squeeze(line)))
  rows.last_where(row => not page.has(row) and not may_show_answer(row, asked.row, typed))
}

// Whether a row could be the answer's field, which may have dropped keys or hidden them.
fn may_show_answer(row: Str, asked: Split, typed: Str) -> Bool {
  field = Field.in_row(row, asked)
  field.is_scrolled(typed)
    or field.is_starred(typed)
    or (field.has_only(typed) and not field.is_asked_again(typed))
}

// Stars alone could be anything, so they only count after the question's words.
fn shows_whole_answer(row: Str, asked: Split, typed: Str) -> Bool {
  field = Field.in_row(row, asked)
  if field.is_starred(typed) { return field.has_label }
  field.has_only(typed) and field.has_all(typed) and not fold(visible(typed)).is_empty()
}

// A field may leave out any of this, so the forms that a calculator echoes needn't be tried too.
fn fullest_echo(typed: Str) -> List<u8> { unpadded(fold(by_terminal(typed))) }

// A row, read as the answer's field.
type Field {
  line: List<u8>,
  // The question's words before the field, and whether the line begins with them.
  label: List<u8>,
  has_label: Bool,
  after_label: List<u8>,
  // That without its padding, or any of the question's words that come after the field.
  contents: List<u8>,
}

fn Field.in_row(row: Str, asked: Split) -> Field {
  line = fold(row)
  label = label_in(line, fold(asked.before))
  has_label = not label.is_empty() and line.starts_with(label)
  after_label = if has_label { line[label.size..] } else { line[..] }
  contents = without_ending(unpadded(after_label), unpadded(fold(asked.after)))
  Field { line, label, has_label, after_label, contents }
}

// A line editor shows the end of a long answer, after a <.
fn Field.is_scrolled(self, typed: Str) -> Bool {
  @line.starts_with("<") and (unpadded(@label) + fullest_echo(typed)).ends_with(unpadded(@line))
}

fn Field.is_starred(self, typed: Str) -> Bool {
  0 < @contents.size <= typed.size and @contents.all(byte => byte == '*')
}

fn Field.has_only(self, typed: Str) -> Bool { is_among(@contents, fullest_echo(typed)) }
fn Field.has_all(self, typed: Str) -> Bool { @after_label.contains(fold(visible(typed))) }

// It's the same question with an empty field, unless the answer looks like padding, as 0 does.
fn Field.is_asked_again(self, typed: Str) -> Bool {
  @has_label and @contents.is_empty() and not @has_all(typed)
}

fn fold(text: Str) -> List<u8> { pattern.squeeze(text).lower_ascii().into_bytes() }
fn unpadded(text: [u8]) -> List<u8> { text.filter(byte => not padding.has(byte)) }

// The question's words before its field. A default after them may have been replaced, as in
// "WEIGHT? 700", but the figure in "HOLD 1" is one of them.
fn label_in(line: [u8], before: [u8]) -> List<u8> {
  label = without_last(before, byte => padding.has(byte))
  shorter = without_last(before, byte => padding.has(byte) or byte.is_digit())
  if not line.starts_with(label) and shorter.last() is some('?' | ':' | '=' | '>') {
    shorter
  } else {
    label
  }
}

fn without_last(text: [u8], is_spare: fn(u8) -> Bool) -> List<u8> {
  last = text.find_last_where(byte => not is_spare(byte)) else return []
  text[..last + 1]
}

// Leaves off as much of the end of `ending` as the text ends with.
fn without_ending(text: [u8], ending: [u8]) -> List<u8> {
  var shared = 0
  while shared < min(text.size, ending.size)
      and text[text.size - 1 - shared] == ending[ending.size - 1 - shared] {
    shared += 1
  }

  text[..text.size - shared]
}

// Whether all that's shown was typed, in that order. A field may drop keys, or scroll.
fn is_among(shown: [u8], typed: [u8]) -> Bool {
  var found = 0
  for byte in typed {
    if shown.get(found) == byte { found += 1 }
  }

  found == shown.size
}
