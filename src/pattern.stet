// Patterns for the lines that the calculator prints. A pattern always has to match a whole line.
// Prompts and results are read strictly, here. Complaints are read in generous.stet.
import ./template { Hole, Mistake, Part }

pub type Pattern { pub readonly source: Text, pub readonly parts: List<Part> }

// What a hole matched.
pub data Value { name: Text, text: Text }

// Trims a line and reduces each run of spaces to one, since old programs pad their columns.
pub fn squeeze(line: Str) -> Text { line.words().list().join(" ") }

pub fn Pattern.parse(source: Str) -> Pattern {
  parts = template.parse(squeeze(source))
  if parts.is_empty() { fail Mistake { message: "a pattern can't be blank" } }
  for part in parts {
    if part is :hole(hole) and hole.name.has(':') {
      fail Mistake { message: "{hole.written()} has a colon that isn't that of a final :text" }
    }
  }

  for at in 1..parts.size {
    if parts[at - 1] is :hole(_) and parts[at] is :hole(_) {
      fail Mistake { message: "two holes need something between them" }
    }
  }

  Pattern { source, parts }
}

pub fn Pattern.names(self) -> List<Text> { template.hole_names(@parts) }

// Whether it has more than holes and spaces. One that doesn't would match almost any question.
pub fn Pattern.has_words(self) -> Bool {
  @parts.any(part => part is :literal(words) and not words.is_blank())
}

pub fn Pattern.has_text_hole(self) -> Bool {
  @parts.any(part => part is :hole(hole) and hole.kind is :text)
}

pub fn Pattern.matches(self, line: Str) -> Bool { @read(line) is not none }

// One way to read the start of a line.
data Progress { values: List<Value>, rest: Str }

// Returns the values of the named holes, or none unless the whole of a squeezed line matches.
pub fn Pattern.read(self, line: Str) -> List<Value>? {
  @read_holes(line, hole => not hole.name.is_empty())
}

// The same, for the number holes, with or without a name.
pub fn Pattern.read_numbers(self, line: Str) -> List<Value>? {
  @read_holes(line, hole => hole.kind is :number)
}

fn Pattern.read_holes(self, line: Str, is_wanted: fn(Hole) -> Bool) -> List<Value>? {
  // The best comes first. To keep them few, one is dropped if a better one reached the same place.
  var ways: List<Progress> = [Progress { values: [], rest: line }]
  for at, part in @parts {
    for way in replace(edit ways, []) {
      for (text, rest) in cuts(way.rest, part, @parts[at + 1..]) {
        if ways.any(better => better.rest.size == rest.size) { continue }
        var values = way.values
        if part is :hole(hole) and is_wanted(hole) { values.push(Value { name: hole.name, text }) }

        ways.push(Progress { values, rest })
      }
    }
  }

  ways.first_where(way => way.rest.is_empty())?.values
}

// Returns each start of `text` that a part may take, the best first, along with what's left.
fn cuts(text: Str, part: Part, following: [Part]) -> List<(Str, Str)> {
  match part {
    :literal(words) => if text.strip_prefix(words) is some(rest) { [(words, rest)] } else { [] }
    :hole(hole) => match hole.kind {
      :number => number_cuts(text)
      :text => [cut_before(text, following) else return []]
    }
  }
}

// A number may have padding before it, so "GM ={gm}" reads both "GM = 1.20" and "GM =-11.20".
fn number_cuts(text: Str) -> List<(Str, Str)> {
  unpadded = text.trim_start()
  sizes = [template.number_size(unpadded), template.size_before_full_stop(unpadded)]
  sizes.filter_map(found => found.map(size => (unpadded[..size], unpadded[size..])))
}

// A text hole ends where the words after it first appear, or else at the end of the line.
fn cut_before(text: Str, following: [Part]) -> (Str, Str)? {
  size = if following is [:literal(words), ..] { try text.find_bytes(words) } else { text.size }
  if size == 0 { return none }
  (text[..size].trim(), text[size..])
}
