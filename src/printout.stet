// Turns a terminal's bytes into the lines that a person would read. The cursor is followed along
// its line, but a move to another row just begins a new line, as on a teletype.

const string_ends = ascii_set("\u{7}\u{1b}")
const number_marks = ascii_set(".eEdD+-")

// What the line at `row` said just before some of it was rubbed out.
pub data Draft { row: Size, text: Text }

// No text has a control character, so it's all safe to show.
pub data Printout {
  // The last is the one that the cursor is on.
  lines: List<Text> = [],
  drafts: List<Draft> = [],
  lacks_drafts: Bool = false,
}

pub const columns = 80

// Two bytes can make a draft of a whole line, however long. If its lines fit the terminal's
// columns, not even the longest reply has more than this.
const max_draft_bytes = 40 << 20

// The line that the cursor is on.
type Row {
  cells: List<Char> = [],
  cursor: Int = 0,
  // Cells from here on have been backed over, or are left from a longer line that was written over.
  end: Int = 0,
  // Whether something has been printed since its last draft.
  has_news: Bool = false,
  // Whether the cursor has been sent straight back to its start.
  has_returned: Bool = false,
}

type Reader { printed: Printout = Printout {}, row: Row = Row {}, draft_room: Int }

pub fn read(output: [u8], draft_limit: Size = max_draft_bytes) -> Printout {
  var reader = Reader { draft_room: draft_limit }, at = 0
  while at < output.size {
    (effect, size) = effect_of(output[at..])
    at += size
    reader.apply(effect)
  }

  reader.end_line()
  take reader.printed
}

fn Reader.apply(edit self, effect: Effect) {
  match effect {
    :print(char) => @print(char)
    :backspace => {
      @row.move_to(@row.cursor - 1)
      @rub_out_from(@row.cursor)
    }
    :move_by(count) => @row.move_to(@row.cursor + count)
    :move_to(column) => {
      @row.move_to(column)
      if column == 0 { @row.has_returned = true }
    }
    :erase_to_end => @erase_from(@row.cursor)
    :erase_line => {
      @erase_from(0)
      @row.cursor = min(@row.cursor, columns)
    }
    :new_line => @end_line()
    :nothing => {}
  }
}

fn Row.move_to(edit self, column: Int) {
  target = column.clamp(0, @cells.size + columns)
  if target > @cursor { @end = max(@end, min(target, @cells.size)) }
  @cursor = target
}

fn Reader.print(edit self, char: Char) {
  @rub_out_from(@row.cursor)

  // Only the first row can have an echo that runs on, and what's written over it is no part of
  // that.
  if @row.has_returned and @row.cursor == 0 and @printed.lines.is_empty() {
    @printed.lines.push("")
  }

  @row.cells.grow_to(@row.cursor + 1, ' ')
  @row.cells[@row.cursor] = char
  @row.cursor += 1
  @row.end = @row.cursor
  if char != ' ' { @row.has_news = true }
}

fn Reader.erase_from(edit self, column: Int) {
  @rub_out_from(column)
  @row.cells.truncate(column)
}

fn Reader.rub_out_from(edit self, column: Int) {
  if column >= @row.end { return }
  @keep_draft()
  @row.end = column
}

fn Reader.keep_draft(edit self) {
  if not replace(edit @row.has_news, false) or @printed.lacks_drafts { return }
  text = text_of(@row.cells[..@row.end])
  @draft_room -= text.size
  if @draft_room < 0 {
    @printed.lacks_drafts = true
  } else {
    @printed.drafts.push(Draft { row: @printed.lines.size, text: text.trim_end() })
  }
}

fn Reader.end_line(edit self) {
  var line = text_of(@row.cells[..@row.end])
  left_over = text_of(@row.cells[@row.end..])

  // With 2 written over 1.25, the figure could be 2 or 2.25. The mark keeps it from being either.
  if runs_into_figure(line, left_over) {
    @keep_draft()
    line.add("\u{fffd}{left_over}")
  }

  @printed.lines.push(line.trim_end())
  @row = Row {}
}

fn runs_into_figure(line: [u8], left_over: [u8]) -> Bool {
  line.last() is some('0'..='9' | '.')
    and left_over.get(left_over.skip(0, number_marks)) is some('0'..='9')
}

fn text_of(cells: [Char]) -> Text {
  var text = ""
  for char in cells { text.push_char(char) }
  text
}

type Effect =
  | print(Char)
  | backspace
  | move_by(Int)
  | move_to(column: Int)
  | erase_to_end
  | erase_line
  | new_line
  | nothing

// Returns what the first character or escape sequence does, and its size.
fn effect_of(output: [u8]) -> (Effect, Size) {
  match output {
    ['\r', ..] => (:move_to(0), 1)
    ['\n' | 11 | 12, ..] => (:new_line, 1)
    ['\t', ..] => (:print(' '), 1)
    [8, ..] => (:backspace, 1)
    [27, '[', ..] => control_sequence(output)
    [27, ']', ..] => (:nothing, window_title_size(output))
    [27, '(' | ')', _, ..] => (:nothing, 3)
    [27, '0'..='~', ..] => (:nothing, 2)
    // Striking a character again makes it bold, and rubs nothing out.
    [byte, 8, again, ..] if byte == again and byte is '!'..='~' => (:nothing, 2)
    [byte, ..] if byte >= ' ' and byte != 127 => first_character(output)
    else => (:nothing, 1)
  }
}

// A byte that isn't UTF-8, such as a DOS program's box corner, becomes U+FFFD.
fn first_character(output: [u8]) -> (Effect, Size) {
  (char, size) = output.decode_char(0) else return (:print('\u{fffd}'), 1)
  (:print(if char.is_unsafe_to_print() { '\u{fffd}' } else { char }), size)
}

fn control_sequence(output: [u8]) -> (Effect, Size) {
  last =
    2 + (output[2..].find_where(byte => byte is not ' '..='?') else return (:nothing, output.size))

  // No terminal has more columns than a u16 holds.
  number = min(output[2..last].parse_digits(10) else 0, 1 << 16)
  count = max(number, 1)
  effect: Effect = match output[last] {
    'A' | 'B' | 'E' | 'F' | 'H' | 'd' | 'f' => :new_line
    'C' => :move_by(count)
    'D' => :move_by(-count)
    'G' => :move_to(count - 1)
    'J' | 'K' if number == 0 => :erase_to_end
    'K' => :erase_line
    '@'..='~' => :nothing
    else => return (:nothing, last)
  }

  (effect, last + 1)
}

// A title ends with a bell, or with an escape sequence that's then dropped in its turn.
fn window_title_size(output: [u8]) -> Size {
  2 + (output[2..].find_in(string_ends) else return output.size)
}
