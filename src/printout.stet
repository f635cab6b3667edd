// Turns a terminal's bytes into the lines that a person would read. The cursor is followed along
// its line, but a move to another row just begins a new line, as on a teletype.
import ./effect { Effect }

const number_marks = ascii_set(".eEdD+-")

// What the line at `row` said just before some of it was rubbed out.
pub data Draft { row: Size, text: Text }

// No text has a control character, so it's all safe to show.
pub data Printout {
  // The last is the one that the cursor is on.
  lines: List<Text> = [],
  drafts: List<Draft> = [],
  lacks_drafts: Bool = false,
  // The lines that an unknown sequence may have changed.
  garbled: Set<Size> = Set(),
  // Where the next output goes on from.
  cursor: Cursor = Cursor {},
  last_row: Split = Split {},
  has_left_row: Bool = false,
}

// All that's in a row on each side of the cursor, even if it's been backed over.
pub data Split { before: Text = "", after: Text = "" }

// What the terminal remembers from one reply to the next.
pub data Cursor {
  column: Int = 0,
  // It's only known if the row was begun by a move to its number.
  row_number: Int? = none,
  saved_column: Int = 0,
  is_saved_on_this_row: Bool = false,
  is_inserting: Bool = false,
}

pub const columns = 80
const tab_size = 8

// Two bytes can make a draft of a whole line, however long. If its lines fit the terminal's
// columns, not even the longest reply has more than this.
const max_draft_bytes = 40 << 20

// The line that the cursor is on.
type Row {
  cells: List<Char>,
  // Cells before this are blank, and stand for the part of the row that the line began after.
  start: Int,
  // Cells from here on have been backed over, or are left from a longer line that was written over.
  end: Int,
  // Whether something has been printed since its last draft.
  has_news: Bool = false,
  // Whether the cursor has been sent straight back to its start.
  has_returned: Bool = false,
  // Whether room has been made inside it, so that printing on a blank leaves the rest in place.
  is_spliced: Bool = false,
  // Where the cursor was at the latest unknown sequence.
  garbled_at: Int? = none,
}

fn Row.from(column: Int) -> Row {
  Row { cells: List.filled(column, ' '), start: column, end: column }
}

fn Row.line(self) -> Text { text_of(@cells[min(@start, @end)..@end]).trim_end() }

fn Row.split_at(self, column: Int) -> Split {
  at = min(column, @cells.size)
  Split { before: text_of(@cells[..at]), after: text_of(@cells[at..]) }
}

// What else a person could read in it, apart from its line.
fn Row.other_readings(self) -> List<Text> {
  var readings = List<Text>()
  if @cells[@end..].any(cell => cell != ' ') { readings.push(text_of(@cells).trim()) }

  // The unknown sequence may have cleared the way for what came after it.
  if @garbled_at is some(column) and @start < column < @end {
    readings.push(text_of(@cells[column..@end]).trim())
  }

  readings
}

type Reader {
  printed: Printout = Printout {},
  row: Row,
  cursor: Cursor,
  last_printed: Char = ' ',
  draft_room: Int,
}

pub fn read(
  output: [u8],
  from: Cursor = Cursor {},
  draft_limit: Size = max_draft_bytes,
) -> Printout {
  var reader = Reader { row: Row.from(from.column), cursor: from, draft_room: draft_limit }, at = 0
  while at < output.size {
    (done, size) = effect.of(output[at..])
    at += size
    reader.apply(done)
  }

  reader.end_line()
  reader.printed.last_row = reader.row.split_at(reader.cursor.column)
  reader.printed.cursor = Cursor { ..reader.cursor, column: reader.cursor.column % columns }
  take reader.printed
}

fn Reader.apply(edit self, done: Effect) {
  column = @cursor.column
  match done {
    :print(char) => @print(char)
    // Striking a character again makes it bold, and rubs nothing out. But it can be inserted twice.
    :underlay(char) => if @cursor.is_inserting {
      @print(char)
      @move_to(column)
    }
    :repeat(count) => {
      for _ in 0..min(count, columns) { @print(@last_printed) }
      if count > columns { @garble() }
    }
    :backspace => {
      @move_to(column - 1)
      @rub_out_from(@cursor.column)
    }
    :tab => @move_to((column + 1).round_up(tab_size))
    :move_by(count) => @move_to(column + count)
    :move_to(target) => {
      @move_to(target)
      if target == 0 { @row.has_returned = true }
    }
    :back_to(target) => @back_to(target)
    :save => @cursor = Cursor { ..@cursor, saved_column: column, is_saved_on_this_row: true }
    :restore => if @cursor.is_saved_on_this_row {
      @back_to(@cursor.saved_column)
    } else {
      @begin_row(@cursor.saved_column)
      @cursor.is_saved_on_this_row = true
    }
    :erase_to_end => @erase_from(column)
    :erase_to_cursor if column + 1 < @row.cells.size => @splice(0, column + 1, column + 1)
    :erase_to_cursor | :erase_line => {
      @erase_from(0)
      @cursor.column = min(column, columns)
    }
    :discard_line => {
      @erase_from(0)
      @apply(:move_to(0))
    }
    :splice(removed, blanks) => @splice(column, removed, blanks)
    :set_inserting(is_on) => @cursor.is_inserting = is_on
    :new_line => @begin_row(0)
    :change_row => @begin_row(column)
    :go_to(number, target) => if @cursor.row_number == number and target < @row.cells.size {
      @move_to(target)
    } else {
      @begin_row(target)
      @cursor.row_number = number
    }
    :unknown => @garble()
    :nothing => {}
  }
}

fn Reader.move_to(edit self, column: Int) {
  target = column.clamp(0, @row.cells.size + columns)
  if target > @cursor.column { @row.end = max(@row.end, min(target, @row.cells.size)) }
  @cursor.column = target
}

// Going back this way counts as backspacing.
fn Reader.back_to(edit self, column: Int) {
  if column < @cursor.column { @rub_out_from(column) }
  @move_to(column)
}

fn Reader.print(edit self, char: Char) {
  column = @cursor.column
  if @cursor.is_inserting { @splice(column, 0, 1) }
  if not @row.is_spliced or @row.cells.get(column) != ' ' { @rub_out_from(column) }

  // Only the first row can have an echo that runs on, and what's written over it is no part of
  // that.
  if @row.has_returned and column == 0 and @printed.lines.is_empty() { @printed.lines.push("") }

  @row.cells.grow_to(column + 1, ' ')
  @row.cells[column] = char
  @row.start = min(@row.start, column)
  @row.end = max(@row.end, column + 1)
  @cursor.column += 1
  @last_printed = char
  if char != ' ' { @row.has_news = true }
}

fn Reader.erase_from(edit self, column: Int) {
  @rub_out_from(column)
  @row.cells.truncate(column)
}

// What's left on both sides is part of the line.
fn Reader.splice(edit self, column: Int, removed: Int, blanks: Int) {
  if column + removed >= @row.cells.size { return @erase_from(column) }

  // Each version of the row is a draft, so their limit is one on this work too.
  @keep_draft()
  if @printed.lacks_drafts { return }
  rest = @row.cells.split_off(column + removed)
  @row.cells.truncate(column)
  @row.cells.grow_by(min(blanks, removed + columns), ' ')
  @row.cells.append(rest)
  @row.start = min(@row.start, column)
  @row.end = @row.cells.size
  @row.has_news = true
  @row.is_spliced = true

  // A terminal loses what's pushed past its edge, and doesn't shift the rows of a line that
  // wrapped.
  if blanks != removed and @row.cells.size > columns { @row.garbled_at = @row.garbled_at else 0 }
}

fn Reader.garble(edit self) {
  if @row.cells.size <= @row.start { return }
  @keep_draft()
  @row.garbled_at = @cursor.column
}

fn Reader.rub_out_from(edit self, column: Int) {
  if column >= @row.end { return }
  @keep_draft()
  @row.end = column
}

fn Reader.keep_draft(edit self) {
  if not replace(edit @row.has_news, false) or @printed.lacks_drafts { return }
  @draft_room -= @row.cells.sum(cell => cell.utf8_size())
  if @draft_room < 0 {
    @printed.lacks_drafts = true
  } else {
    @add_drafts(@row.other_readings() + [@row.line()])
  }
}

fn Reader.add_drafts(edit self, texts: [Text]) {
  for text in texts {
    @printed.drafts.push(Draft { row: @printed.lines.size, text })
  }
}

fn Reader.begin_row(edit self, column: Int) {
  @end_line()
  @printed.has_left_row = true
  start = min(column, columns - 1)
  @row = Row.from(start)
  @cursor = Cursor { ..@cursor, column: start, row_number: none, is_saved_on_this_row: false }
}

fn Reader.end_line(edit self) {
  var line = @row.line()
  left_over = text_of(@row.cells[@row.end..])

  // With 2 written over 1.25, the figure could be 2 or 2.25. The mark keeps it from being either.
  if runs_into_figure(@row.cells[..@row.end], left_over) {
    @keep_draft()
    line.add("\u{fffd}{left_over.trim_end()}")
  } else if @row.has_news {
    @add_drafts(@row.other_readings())
  }

  if @row.garbled_at is not none { @printed.garbled.add(@printed.lines.size) }
  @printed.lines.push(line)
}

fn runs_into_figure(line: [Char], left_over: [u8]) -> Bool {
  line.last() is some('0'..='9' | '.')
    and left_over.get(left_over.skip(0, number_marks)) is some('0'..='9')
}

fn text_of(cells: [Char]) -> Text {
  var text = ""
  for char in cells { text.push_char(char) }
  text
}
