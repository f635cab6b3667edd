// Text with holes in it, such as "GM = {gm} M". A description uses it both for what the calculator
// prints and for what is typed.

pub type Kind = number | text

// `{name}` holds a number, and `{name:text}` holds any text. The name may be empty.
pub data Hole { name: Text, kind: Kind }
pub type Part = literal(Text) | hole(Hole)

// A mistake in one of the user's files, worded for her.
pub data Mistake { message: Text }

// Splits `source` into its parts. `{{` stands for a brace.
pub fn parse(source: Str) -> List<Part> {
  var parts = List<Part>(), literal = "", rest = source
  loop {
    (plain, after_brace) = rest.cut('{')
    literal.add(plain)
    inside = after_brace else break
    if inside.strip_prefix("\{") is some(after_both) {
      literal.add("\{")
      rest = after_both
      continue
    }

    (label, some(after_hole)) = inside.cut('}') else fail Mistake { message: "a \{ isn't closed" }
    if not literal.is_empty() { parts.push(:literal(replace(edit literal, ""))) }
    parts.push(:hole(parse_hole(label)))
    rest = after_hole
  }

  if not literal.is_empty() { parts.push(:literal(literal)) }
  parts
}

fn parse_hole(label: Str) -> Hole {
  if label.strip_suffix(":text") is some(name) { return Hole { name, kind: :text } }
  Hole { name: label, kind: :number }
}

pub fn Hole.written(self) -> Text {
  if @kind is :text { "\{{@name}:text}" } else { "\{{@name}}" }
}

pub fn hole_names(parts: [Part]) -> List<Text> {
  var names = List<Text>()
  for part in parts {
    if part is :hole(hole) and not hole.name.is_empty() { names.push(hole.name) }
  }

  names
}

const digits = ascii_set("0123456789")

// Returns the size of the number that `text` starts with, such as -12, .5 or Fortran's 0.15D+01.
pub fn number_size(text: [u8]) -> Size? {
  claim if result is some(size) { 0 < size <= text.size }

  start = skip_sign(text, 0)
  var end = text.skip(start, digits)
  var has_digits = end > start
  if text.get(end) is some('.') {
    fraction = end + 1
    end = text.skip(fraction, digits)
    if end > fraction { has_digits = true }
  }

  if not has_digits { return none }
  end = skip_exponent(text, end)

  // Columns that have run together, as in 12.3456.78, can't be told apart.
  if text.get(end) is some('.') and text.get(end + 1) is some('0'..='9') { return none }
  end
}

// Returns the size of the whole number that `text` starts with, if the full stop after it could be
// a sentence's, as in "2. NEXT". That in 2.5 or 2.E+03 couldn't.
pub fn size_before_full_stop(text: [u8]) -> Size? {
  start = skip_sign(text, 0)
  stop = text.skip(start, digits)
  if stop == start or text.get(stop) is not some('.') { return none }
  if skip_exponent(text, text.skip(stop + 1, digits)) == stop + 1 { stop } else { none }
}

fn skip_exponent(text: [u8], at: Size) -> Size {
  if text.get(at) is not some('e' | 'E' | 'd' | 'D') { return at }
  start = skip_sign(text, at + 1)
  end = text.skip(start, digits)
  if end > start { end } else { at }
}

fn skip_sign(text: [u8], at: Size) -> Size {
  if text.get(at) is some('+' | '-') { at + 1 } else { at }
}

pub fn is_number(text: Str) -> Bool { number_size(text) == text.size }

test "holes and braces" {
  expect parse("a \{\{b} \{c}\{:text}") == [
    Part.literal("a \{b} "),
    :hole(Hole { name: "c", kind: :number }),
    :hole(Hole { name: "", kind: :text }),
  ]
  expect parse("a \{b") fails Mistake { .. }
}

expect is_number(each("0", "-12", "+.5", "5.", "0.15D+01", "1e3"))
expect not is_number(each("", "-", ".", "1,200", "12O", "1 2", "1e", "1.2.3", "*****"))
