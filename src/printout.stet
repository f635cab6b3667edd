// Turns a terminal's bytes into the lines that a person would read. The calculator is treated as
// a teletype, so a move of the cursor to another place just begins a new line.

const string_ends = ascii_set("\u{7}\u{1b}")

// What the line at `row` said just before some of it was rubbed out.
pub data Draft { row: Size, text: Text }

// No text has a control character, so it's all safe to show.
pub data Printout {
  // The last is the one that the cursor is on.
  lines: List<Text> = [],
  drafts: List<Draft> = [],
  lacks_drafts: Bool = false,
}

// Two bytes can make a draft of a whole line, however long. If its lines fit the terminal's 80
// columns, not even the longest reply has more than this.
const max_draft_bytes = 40 << 20

pub fn read(output: [u8], draft_limit: Size = max_draft_bytes) -> Printout {
  var printed = Printout {}, line = List<u8>(), at = 0
  var has_news = false, draft_bytes = 0
  while at < output.size {
    (effect, size) = effect_of(output[at..])
    at += size
    match effect {
      :print(byte) => {
        line.push(byte)
        if byte != ' ' { has_news = true }
      }
      :erase => {
        if replace(edit has_news, false) {
          draft_bytes += line.size
          if draft_bytes > draft_limit {
            printed.lacks_drafts = true
          } else {
            printed.drafts.push(Draft { row: printed.lines.size, text: readable(line) })
          }
        }

        line.truncate(line.size - last_char_size(line))
      }
      :new_line => {
        printed.lines.push(readable(replace(edit line, [])))
        has_news = false
      }
      :nothing => {}
    }
  }

  printed.lines.push(readable(line))
  printed
}

// A byte that isn't part of a UTF-8 character is a character by itself.
fn last_char_size(line: [u8]) -> Size {
  for size in 1..=4 {
    if line.last_items(size).utf8() is some(char) { return char.size }
  }

  1
}

type Effect = print(u8) | erase | new_line | nothing

// Returns what the first character or escape sequence does, and its size.
fn effect_of(output: [u8]) -> (Effect, Size) {
  match output {
    ['\r', '\n', ..] => (:new_line, 2)
    ['\r' | '\n' | 11 | 12, ..] => (:new_line, 1)
    ['\t', ..] => (:print(' '), 1)
    [8, ..] => (:erase, 1)
    [27, '[', ..] => control_sequence(output)
    [27, ']', ..] => (:nothing, window_title_size(output))
    [27, '(' | ')', _, ..] => (:nothing, 3)
    [27, '0'..='~', ..] => (:nothing, 2)
    // Striking a character again makes it bold, and rubs nothing out.
    [byte, 8, again, ..] if byte == again and byte is '!'..='~' => (:nothing, 2)
    [byte, ..] if byte >= ' ' and byte != 127 => (:print(byte), 1)
    else => (:nothing, 1)
  }
}

fn control_sequence(output: [u8]) -> (Effect, Size) {
  last =
    2 + (output[2..].find_where(byte => byte is not ' '..='?') else return (:nothing, output.size))
  match output[last] {
    'A' | 'B' | 'D' | 'E' | 'F' | 'G' | 'H' | 'd' | 'f' => (:new_line, last + 1)
    'C' => (:print(' '), last + 1)
    '@'..='~' => (:nothing, last + 1)
    else => (:nothing, last)
  }
}

// A title ends with a bell, or with an escape sequence that's then dropped in its turn.
fn window_title_size(output: [u8]) -> Size {
  2 + (output[2..].find_in(string_ends) else return output.size)
}

// Bytes that aren't UTF-8, such as a DOS program's box corners, become U+FFFD.
fn readable(line: [u8]) -> Text {
  var text = ""
  for char in line.utf8_lossy().trim_end().chars {
    text.push_char(if char.is_unsafe_to_print() { '\u{fffd}' } else { char })
  }

  text
}
