// What is typed in answer to one question, such as "{cargo_t}<enter>" or "<ctrl-c>".
import ./template { Hole, Mistake, Part }

pub type Keys { parts: List<Part> }

// Linux drops whatever is typed on a terminal's line beyond this, without saying so.
const max_line_bytes = 4095

pub fn Keys.parse(source: Str) -> Keys {
  var parts = template.parse(source)
  if parts.is_empty() { fail Mistake { message: "there are no keys to type" } }
  last = parts.size - 1
  for at, edit part in parts {
    match edit part {
      :literal(text) => {
        text = decode_key_names(text)
        if text.bytes.find_where(is_enter) is some(enter) and (at < last or enter < text.size - 1) {
          fail Mistake { message: "keys after <enter> would answer a question before it's asked" }
        }
      }
      :hole(hole) => if hole.name.is_empty() {
        fail Mistake { message: "a hole needs the name of a column" }
      }
    }
  }

  Keys { parts }
}

fn is_enter(key: u8) -> Bool { key is '\r' | '\n' }
pub fn is_control(key: u8) -> Bool { key < 32 or key == 127 }

fn decode_key_names(source: Str) -> Text {
  var keys = "", rest = source
  loop {
    (plain, after_bracket) = rest.cut('<')
    keys.add(plain)
    inside = after_bracket else return keys
    (name, some(after_name)) = inside.cut('>') else fail Mistake { message: "a < isn't closed" }
    keys.push_char(Char(key_named(name) else fail Mistake { message: "<{name}> isn't a key" }))
    rest = after_name
  }
}

fn key_named(name: Str) -> u8? {
  match name {
    "enter" => '\r'
    "esc" => 27
    "tab" => '\t'
    "lt" => '<'
    else => {
      [letter] = (try name.strip_prefix("ctrl-")).bytes else return none
      if letter is 'a'..='z' { letter - 'a' + 1 } else { none }
    }
  }
}

// Writes keys as a description does.
pub fn show(keys: Str) -> Text {
  var shown = ""
  for key in keys.chars {
    code = Int(key)
    match code {
      9 => shown.add("<tab>")
      13 => shown.add("<enter>")
      27 => shown.add("<esc>")
      1..=26 => shown.add("<ctrl-{Char(u8(code + 96))}>")
      else => if key == '<' { shown.add("<lt>") } else { shown.push_char(key) }
    }
  }

  shown
}

// The size of the first key. An arrow or a function key is a whole escape sequence.
pub fn first_size(keys: Str) -> Size {
  if keys.bytes is [27, '[' | 'O', ..]
      and keys.bytes[2..].find_where(key => key is not '0'..='?') is some(at)
      and keys.bytes[2 + at] is '@'..='~' {
    return 3 + at
  }

  (first, _) = keys.bytes.decode_char(0) else return 0
  first.utf8_size()
}

pub fn Keys.columns(self) -> List<Text> { template.hole_names(@parts) }

// Puts a row's cells in the holes. Fails if one can't be typed just as it is.
pub fn Keys.fill(self, row: Map<Text, Text>) -> Text {
  var keys = ""
  for part in @parts {
    match part {
      :literal(text) => keys.add(text)
      :hole(hole) => keys.add(cell_for(hole, row))
    }
  }

  if keys.size > max_line_bytes {
    fail Mistake { message: "an answer is longer than a terminal's line can be" }
  }

  keys
}

fn cell_for(hole: Hole, row: Map<Text, Text>) -> Text {
  // A cell is never made up, changed or left blank, and can't press Enter or any other such key.
  claim if succeeds { row.get(hole.name) == result and result.size > 0 }
  claim if succeeds {
    every key in result.bytes { key >= 32 and key != 127 }
  }

  cell = row.get(hole.name) else fail Mistake { message: "there's no column {hole.name}" }
  if cell.is_empty() { fail Mistake { message: "{hole.name} is blank" } }
  if cell.bytes.any(is_control) {
    fail Mistake { message: "{hole.name} has a line break or another control character" }
  }

  // An old calculator may read 1,200 as 1, and 12O as 12.
  if hole.kind is :number and not template.is_number(cell) {
    fail Mistake { message: "{hole.name} isn't a number: {cell}" }
  }

  cell
}
