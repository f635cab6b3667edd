// Turns a terminal's bytes into the lines that a person would read. The calculator is treated as
// a teletype, so a move of the cursor to another place just begins a new line.

const string_ends = ascii_set("\u{7}\u{1b}")

// Returns the lines, of which the last is the one that the cursor is on. None of them has a control
// character, so they're safe to show.
pub fn lines(output: [u8]) -> List<Text> {
  var done = List<Text>(), line = List<u8>(), at = 0
  while at < output.size {
    (effect, size) = effect_of(output[at..])
    at += size
    match effect {
      :print(byte) => line.push(byte)
      :erase => _ = line.pop()
      :new_line => done.push(readable(replace(edit line, [])))
      :nothing => {}
    }
  }

  done.push(readable(line))
  done
}

type Effect = print(u8) | erase | new_line | nothing

// Returns what the first character or escape sequence does, and its size.
fn effect_of(output: [u8]) -> (Effect, Size) {
  match output {
    ['\r', '\n', ..] => (:new_line, 2)
    ['\r' | '\n' | 11 | 12, ..] => (:new_line, 1)
    ['\t', ..] => (:print(' '), 1)
    [8, ..] => (:erase, 1)
    [27, '[', ..] => control_sequence(output)
    [27, ']', ..] => (:nothing, window_title_size(output))
    [27, '(' | ')', _, ..] => (:nothing, 3)
    [27, '0'..='~', ..] => (:nothing, 2)
    [byte, ..] if byte >= ' ' and byte != 127 => (:print(byte), 1)
    else => (:nothing, 1)
  }
}

fn control_sequence(output: [u8]) -> (Effect, Size) {
  last =
    2 + (output[2..].find_where(byte => byte is not ' '..='?') else return (:nothing, output.size))
  match output[last] {
    'A' | 'B' | 'D' | 'E' | 'F' | 'G' | 'H' | 'd' | 'f' => (:new_line, last + 1)
    'C' => (:print(' '), last + 1)
    '@'..='~' => (:nothing, last + 1)
    else => (:nothing, last)
  }
}

// A title ends with a bell, or with an escape sequence that's then dropped in its turn.
fn window_title_size(output: [u8]) -> Size {
  2 + (output[2..].find_in(string_ends) else return output.size)
}

// Bytes that aren't UTF-8, such as a DOS program's box corners, become U+FFFD.
fn readable(line: [u8]) -> Text {
  var text = ""
  for char in line.utf8_lossy().trim_end().chars {
    text.push_char(if char.is_unsafe_to_print() { '\u{fffd}' } else { char })
  }

  text
}

expect lines("A\r\n\r\n B? ") == ["A", "", " B?"]
expect lines("ENTER VCG\r\n") == ["ENTER VCG", ""]
expect lines("10%\r20%\u{c}DONE") == ["10%", "20%", "DONE"]
expect lines("\u{1b}[1;33mW\u{8}WEIGHT\u{1b}[0m\u{1b}(B?\u{7}\u{0}") == ["WEIGHT?"]
expect lines("A\u{1b}[5;1HB\u{1b}[2CC\tD\u{1b}[3") == ["A", "B C D"]
expect lines("\u{1b}]0;CHOICE?\u{7}A\u{1b}]0;title\u{1b}\\B") == ["AB"]
expect lines([0xc9, 'A', 0xc2, 0x9b]) == ["\u{fffd}A\u{fffd}"]

test "no line has a control character" (output: List<u8>) {
  expect lines(output).all(line => line.bytes.all(byte => byte >= ' ' and byte != 127))
}
