import ./pattern
import ./samples { decoded }

fn lines(output: [u8]) -> List<Text> { read(output).lines }

expect lines("A\r\n\r\n B? ") == ["A", "", " B?"]
expect lines("ENTER VCG\r\n") == ["ENTER VCG", ""]
expect lines("A\r\r\n10%\r20%\u{c}DONE\r") == ["A", "20%", "DONE"]
expect lines("\u{1b}[1;33mW\u{8}WEIGHT\u{1b}[0m\u{1b}(B?\u{7}\u{0}") == ["WEIGHT?"]
expect lines("A\u{1b}[5;1HB\u{1b}[2CC\tD\u{1b}[3") == ["A", "B  C    D"]
expect lines("\u{1b}]0;CHOICE?\u{7}A\u{1b}]0;title\u{1b}\\B") == ["AB"]
expect lines([0xc9, 'A', 0xc2, 0x9b]) == ["\u{fffd}A\u{fffd}"]

test "no line has a control character" (output: List<u8>) {
  texts = lines(output) + read(output).drafts.map(draft => draft.text)
  expect texts.all(line => line.bytes.all(byte => byte >= ' ' and byte != 127))
}

fn drafts(output: Str) -> List<Text> {
  read(decoded(output)).drafts.map(draft => "{draft.row}:{draft.text}")
}

test "a line is kept as it was before each rubbing out" {
  expect drafts("A\nBAD<<<OK") == ["1:BAD", "1:OKD"]
  expect drafts(each("A\nBAD< << << <", "A\nBAD<<<   <<<")) == ["1:BAD"]
  expect drafts("1%<<2%<<3%\n<") == ["0:1%", "0:2%"]
}

expect drafts("B<BO<OLD").is_empty() and lines("B\u{8}BO\u{8}OLD") == ["BOLD"]

test "a backspace rubs out a whole character" {
  expect lines("A{each("é", "€", "🚢")}\u{8}B") == ["AB"] and lines(['A', 0xb0, 8]) == ["A"]
}

test "drafts beyond the limit are known to be missing" {
  output = "ABC\u{8}D\u{8}"
  expect not read(output, draft_limit: 6).lacks_drafts and read(output, draft_limit: 5).lacks_drafts
}

test "a figure that's partly written over is marked, and its newest part is a draft" {
  (before, after) = each(("2", ".25"), ("1.", "5"), ("1.5", "E+02"))
  output = "\nGM {"9".repeat(before.size)}{after}\rGM {before}"
  expect lines(output) == ["", "GM {before}\u{fffd}{after}"]
  expect drafts(output).last() == "1:GM {before}"
}

test "what else is left of a longer line isn't read" {
  expect lines("\nWORKING ON IT, 90%\rGM 2") == ["", "GM 2"]
  expect lines("WEIGHT? 0.0\u{8}\u{8}\u{8}") == ["WEIGHT?"]
}

fn escaped(output: Str) -> List<Text> { lines(decoded(output)) }

test "going back along a row counts as backspacing does" {
  (save, back) = each(("^[s", "^[u"), ("^7", "^8"), ("", "^[4`"))
  after = each("", "2700 T", "27", "^[K")
  expect escaped("GM {save}2000 T{back}{after}") == escaped("GM 2000 T{"\u{8}".repeat(6)}{after}")
}

test "a move to another row begins a new line" {
  expect escaped("A{each("^E", "^D", "^M", "^[e", "^[L", "^[S")}B") == ["A", "B"]
  expect escaped("A^[s\nB^[uC^[uD") == ["A", "B", "D"]
}

test "what's erased, deleted, inserted or repeated is followed" {
  (output, line) = each(
    ("GM 2000 T\r^[40X", ""),
    ("GM 2000 T^[2J", ""),
    ("GM 2000 T^[?2K", ""),
    ("GM 2000 T^[M", ""),
    ("GM 2000 T^[6D^[4X2700", "GM 2700 T"),
    ("GM 12700 T^[7D^[P", "GM 2700 T"),
    ("GM 700 T^[5D^[@2", "GM 2700 T"),
    ("GM 700 T^[5D^[4h2^[4l", "GM 2700 T"),
    ("GM ^[4h2\u{8}2\r", "GM 22"),
    ("GM 270^[1b T", "GM 2700 T"),
    ("GM\t2000^[9`2700 T", "GM      2700 T"),
    ("^[5;11HGM 2000^[5;14H2700 T", "GM 2700 T"),
  )
  expect escaped(output).last() == line
}

test "a wild move of the cursor doesn't make a huge line" {
  move = "\u{1b}[{"9".repeat(each(3, 18, 19))}{each("C", "G")}"
  expect lines("A{move}{move}B")[0].size <= columns + 2
}

test "nor does a wild repeat or insertion, whose line is garbled" {
  printed = read("AB\u{8}\u{1b}[65535{each("b", "@")}")
  expect printed.lines[0].size <= columns + 2 and printed.garbled.has(0)
}

test "a reply goes on from where the last one left the cursor" {
  asked = read("WEIGHT? \u{1b}7\u{1b}[4h").cursor
  expect read("GM 1\u{8}2", asked).lines == ["GM 21"]
  expect read("GM 2000\u{1b}[12`\u{1b}[K", asked).lines == ["GM"]
  expect read("WAIT\u{1b}8\u{1b}[KGM 2", asked).lines == ["GM 2"]
}

// What a calculator can do within one line.
type Stroke =
  | print(Glyph)
  | backspace
  | carriage_return
  | left(Columns)
  | right(Columns)
  | to_column(Columns)
  | erase_to_end
  | erase_to_cursor
  | erase_line
  | save(is_dec: Bool)
  | restore(is_dec: Bool)
  | to_position(Columns)
  | tab
  | erase(Columns)
  | delete(Columns)
  | insert(Columns)
  | repeat(Glyph, Columns)
  | set_inserting(Bool)
  | color

table Glyph | char: Char {
  one       | '1'
  two       | '2'
  letter    | 'M'
  space     | ' '
}

type Columns = Int where 1 <= it <= 4
type Strokes = List<Stroke> where it.size <= 20

// A model of one row of a screen, and the output that has led to it.
type Screen {
  cells: List<Char> = List.filled(200, ' '),
  cursor: Int = 0,
  saved: Int = 0,
  is_inserting: Bool = false,
  output: Text = "\u{1b}7",
}

fn Screen.apply(edit self, stroke: Stroke) {
  (output, cursor) = match stroke {
    :print(glyph) => ("{glyph.char}", @cursor + 1)
    :backspace => ("\u{8}", @cursor - 1)
    :carriage_return => ("\r", 0)
    :left(count) => ("\u{1b}[{count}D", @cursor - count)
    :right(count) => ("\u{1b}[{count}C", @cursor + count)
    :to_column(column) => ("\u{1b}[{column}G", column - 1)
    :erase_to_end => ("\u{1b}[K", @cursor)
    :erase_to_cursor => ("\u{1b}[1K", @cursor)
    :erase_line => ("\u{1b}[2K", @cursor)
    :save(is_dec) => ("\u{1b}{if is_dec { "7" } else { "[s" }}", @cursor)
    :restore(is_dec) => ("\u{1b}{if is_dec { "8" } else { "[u" }}", @saved)
    :to_position(column) => ("\u{1b}[{column}`", column - 1)
    :tab => ("\t", (@cursor + 1).round_up(8))
    :erase(count) => ("\u{1b}[{count}X", @cursor)
    :delete(count) => ("\u{1b}[{count}P", @cursor)
    :insert(count) => ("\u{1b}[{count}@", @cursor)
    :repeat(glyph, count) => ("{glyph.char}\u{1b}[{count}b", @cursor + 1 + count)
    :set_inserting(is_on) => ("\u{1b}[4{if is_on { "h" } else { "l" }}", @cursor)
    :color => ("\u{1b}[1;31m", @cursor)
  }

  match stroke {
    :print(glyph) | :repeat(glyph, _) => for at in @cursor..cursor {
      if @is_inserting { @cells.insert(at, glyph.char) } else { @cells[at] = glyph.char }
    }
    :erase_to_end => for at in @cursor..@cells.size { @cells[at] = ' ' }
    :erase_to_cursor => for at in 0..=@cursor { @cells[at] = ' ' }
    :erase_line => for edit cell in @cells { cell = ' ' }
    :erase(count) => for at in @cursor..@cursor + count { @cells[at] = ' ' }
    :delete(count) => @cells.remove_range(@cursor, @cursor + count)
    :insert(count) => for _ in 0..count { @cells.insert(@cursor, ' ') }
    :save(_) => @saved = @cursor
    :set_inserting(is_on) => @is_inserting = is_on
    else => {}
  }

  @output.add(output)
  @cursor = max(cursor, 0)
}

fn Screen.text(self) -> Text { pattern.squeeze(@cells.map(cell => "{cell}").join("")) }

test "however a line is edited, what's read is on the screen, and no figure is cut short" (
  strokes: Strokes,
) {
  var screen = Screen {}
  for stroke in strokes { screen.apply(stroke) }
  shown = screen.text()
  line = pattern.squeeze(lines("{screen.output}{each("", "\r\n")}").join(" "))

  expect shown.starts_with(line.replace("\u{fffd}", ""))
  if line.bytes.last() is some('0'..='9') and shown.starts_with(line) {
    expect shown.get(line.size) is not some('0'..='9')
  }

  // All of it is read, unless the cursor has been left before some of it.
  if screen.cells[screen.cursor..].all(cell => cell == ' ') { expect line == shown }
}

test "however a line is edited, all that its last character left on the screen is searched" (
  strokes: Strokes,
  afterward: List<Columns>,
) {
  var screen = Screen {}
  for stroke in strokes + [:print(:letter)] { screen.apply(stroke) }
  printed = read("{screen.output}{"\u{8}".repeat(afterward.sum())}{each("", "\u{1b}[2K")}\r\n")
  texts = printed.lines + printed.drafts.map(draft => draft.text)
  expect texts.any(text => pattern.squeeze(text) == screen.text())
}
