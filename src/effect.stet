// What each character and escape sequence does to the row that the cursor is on. The sequences are
// those of ECMA-48 and xterm.

// Columns count from 0.
pub type Effect =
  | print(Char)
  // Prints a character and backspaces, just before printing it again.
  | underlay(Char)
  | repeat(count: Int)
  | backspace
  | tab
  | move_by(Int)
  // As after a carriage return, the text stands until it's written over.
  | move_to(column: Int)
  // As after backspaces, any text from that column on is rubbed out at once.
  | back_to(column: Int)
  | save
  | restore
  | erase_to_end
  | erase_to_cursor
  | erase_line
  | discard_line
  // Takes characters out at the cursor, and puts blanks in their place.
  | splice(removed: Int, blanks: Int)
  | set_inserting(Bool)
  | new_line
  // To another row, in the same column.
  | change_row
  | go_to(row: Int, column: Int)
  | nothing
  // It may have changed the row's text.
  | unknown

const string_ends = ascii_set("\u{7}\u{1b}")
const private_marks = ascii_set("<=>?")

// Returns what the first character or escape sequence does, and its size.
pub fn of(output: [u8]) -> (Effect, Size) {
  match output {
    ['\r', ..] => (:move_to(0), 1)
    ['\n' | 11 | 12, ..] => (:new_line, 1)
    ['\t', ..] => (:tab, 1)
    [8, ..] => (:backspace, 1)
    [27, '[', ..] => control_sequence(output)
    [27, ']', ..] => (:nothing, window_title_size(output))
    [27, '#', '8', ..] => (:unknown, 3)
    [27, '(' | ')' | '#', _, ..] => (:nothing, 3)
    [27, last, ..] if last is '0'..='~' => (of_escape(last), 2)
    [byte, 8, again, ..] if byte == again and byte is '!'..='~' => (:underlay(Char(byte)), 2)
    [byte, ..] if byte >= ' ' and byte != 127 => first_character(output)
    else => (:nothing, 1)
  }
}

fn of_escape(last: u8) -> Effect {
  match last {
    '7' => :save
    '8' => :restore
    'E' => :new_line
    'D' | 'M' => :change_row
    'c' => :discard_line
    // These choose a keypad or a character set, ask the terminal's name, or end a title.
    '<' | '=' | '>' | 'N' | 'O' | 'n' | 'o' | '|' | '}' | '~' | 'Z' | '\\' => :nothing
    else => :unknown
  }
}

// A byte that isn't UTF-8, such as a DOS program's box corner, becomes U+FFFD.
fn first_character(output: [u8]) -> (Effect, Size) {
  (char, size) = output.decode_char(0) else return (:print('\u{fffd}'), 1)
  (:print(if char.is_unsafe_to_print() { '\u{fffd}' } else { char }), size)
}

fn control_sequence(output: [u8]) -> (Effect, Size) {
  at = 2
    + (output[2..].find_where(byte => byte is not ' '..='?') else return (:nothing, output.size))
  last = output[at]
  if last is not '@'..='~' { return (:nothing, at) }

  start = output.skip(2, private_marks)
  parameters = output[start..at]

  // No terminal has more columns than a u16 holds.
  numbers = parameters.split(';').map(digits => min(digits.parse_digits(10) else 0, 1 << 16))
  effect: Effect = match last {
    // Colors, reports, tab stops, printing, lights and windows.
    'm' | 'c' | 'g' | 'i' | 'n' | 'p' | 'q' | 't' | ']' => :nothing
    _ if parameters.any(byte => byte < '0') => :unknown
    _ if start > 2 => of_private(last, numbers)
    else => of_standard(last, numbers)
  }

  (effect, at + 1)
}

fn of_standard(last: u8, numbers: [Int]) -> Effect {
  number = numbers.first() else 0
  count = max(number, 1)
  match last {
    'A' | 'B' | 'S' | 'T' | 'd' | 'e' | 'k' => :change_row
    'E' | 'F' | 'L' | 'r' => :new_line
    'H' | 'f' => :go_to(count, max(numbers.get(1) else 1, 1) - 1)
    'C' | 'a' => :move_by(count)
    'D' | 'j' => :move_by(-count)
    // A terminal treats these two alike. But G is what line editors use to put the cursor back in a
    // line that's still to be read. Going back by ` counts as backspacing, by a rule in NOTES.md.
    'G' => :move_to(count - 1)
    '`' => :back_to(count - 1)
    's' => :save
    'u' => :restore
    'J' | 'K' if number == 0 => :erase_to_end
    'J' | 'K' if number == 1 => :erase_to_cursor
    'J' if number == 3 => :nothing
    'J' | 'K' => :erase_line
    'M' => :discard_line
    'X' => :splice(count, count)
    'P' => :splice(count, 0)
    '@' => :splice(0, count)
    'b' => :repeat(count)
    'h' | 'l' => if numbers.has(4) { :set_inserting(last == 'h') } else { :nothing }
    else => :unknown
  }
}

fn of_private(last: u8, numbers: [Int]) -> Effect {
  match last {
    'J' | 'K' => of_standard(last, numbers)
    // These modes clear the screen, swap it for another or move the cursor.
    'h' | 'l' if numbers.any(mode => mode is 3 | 6 | 47 | 1047..=1049) => :unknown
    'h' | 'l' | 'r' | 's' | 'u' => :nothing
    else => :unknown
  }
}

// A title ends with a bell, or with an escape sequence that's then dropped in its turn.
fn window_title_size(output: [u8]) -> Size {
  2 + (output[2..].find_in(string_ends) else return output.size)
}
