// Patterns for the lines that the calculator prints. A pattern always has to match a whole line.
// Prompts and results are read strictly, here. Complaints are read in complaint.stet.
import ./template { Mistake, Part }

pub type Pattern { pub readonly source: Text, pub readonly parts: List<Part> }

// What a named hole matched.
pub data Value { name: Text, text: Text }

// Trims a line and reduces each run of spaces to one, since old programs pad their columns.
pub fn squeeze(line: Str) -> Text { line.words().list().join(" ") }

pub fn Pattern.parse(source: Str) -> Pattern {
  parts = template.parse(squeeze(source))
  if parts.is_empty() { fail Mistake { message: "a pattern can't be blank" } }
  for at in 1..parts.size {
    if parts[at - 1] is :hole(_) and parts[at] is :hole(_) {
      fail Mistake { message: "two holes need something between them" }
    }
  }

  Pattern { source, parts }
}

pub fn Pattern.names(self) -> List<Text> { template.hole_names(@parts) }

// Whether it has more than holes and spaces. One that doesn't would match almost any question.
pub fn Pattern.has_words(self) -> Bool {
  @parts.any(part => part is :literal(words) and not words.is_blank())
}

pub fn Pattern.matches(self, line: Str) -> Bool { @read(line) is not none }

// Returns the values of the named holes, or none unless the whole of a squeezed line matches.
pub fn Pattern.read(self, line: Str) -> List<Value>? {
  var values = List<Value>(), rest = line
  for at, part in @parts {
    match part {
      :literal(words) => rest = try rest.strip_prefix(words)
      :hole(hole) => {
        (text, after) = try match hole.kind {
          :number => cut_number(rest)
          :text => cut_before(rest, @parts[at + 1..])
        }

        if not hole.name.is_empty() { values.push(Value { name: hole.name, text }) }
        rest = after
      }
    }
  }

  if rest.is_empty() { values } else { none }
}

// A number may have padding before it, so "GM ={gm}" reads both "GM = 1.20" and "GM =-11.20".
fn cut_number(text: Str) -> (Str, Str)? {
  unpadded = text.trim_start()
  size = try template.number_size(unpadded)
  (unpadded[..size], unpadded[size..])
}

// A text hole ends where the words after it first appear, or else at the end of the line.
fn cut_before(text: Str, following: [Part]) -> (Str, Str)? {
  size = if following is [:literal(words), ..] { try text.find_bytes(words) } else { text.size }
  if size == 0 { return none }
  (text[..size].trim(), text[size..])
}
