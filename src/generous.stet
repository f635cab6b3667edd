// The generous way to read a pattern. It's for complaints, where the harm is in missing a line.
//
// Trying one way after another to fill the holes could take hours on a long line. So all of them
// are followed at once, in a few passes over the line for each part of the pattern.
import ./pattern { Pattern }
import ./template { Hole, Part }

// Whether the parts can be filled in to give the line up to `to`.
pub spec fn can_fill(parts: [Part], line: [u8], to: Int, is_before_field: Bool) -> Bool {
  last = parts.last() else return to == 0
  earlier = parts[..parts.size - 1]
  fields = Fields {
    before: earlier.last() is some(:hole(Hole { kind: :number, .. })),
    after: is_before_field,
  }

  any from in 0..=to {
    can_fill(earlier, line, from, last is :hole(Hole { kind: :number, .. }))
      and fills(last, fields, line, from, to)
  }
}

// Which sides of a part have a number hole. A figure that fills its field leaves no space there.
data Fields { before: Bool, after: Bool }

spec fn fills(part: Part, fields: Fields, line: [u8], from: Int, to: Int) -> Bool {
  0 <= from <= to <= line.size and match part {
    :literal(words) => spells_between(words.bytes, fields, line, from, to)
    :hole(hole) => hole.kind is :text or is_number(line, from, to) or is_overflow(line, from, to)
  }
}

spec fn spells_between(words: [u8], fields: Fields, line: [u8], from: Int, to: Int) -> Bool {
  spells_before(words, fields.after, line, from, to)
    or (fields.before
      and words.first() is some(' ')
      and spells_before(words[1..], fields.after, line, from, to))
}

spec fn spells_before(words: [u8], is_before_field: Bool, line: [u8], from: Int, to: Int) -> Bool {
  spells(words, line, from, to)
    or (is_before_field
      and words.last() is some(' ')
      and spells(words[..words.size - 1], line, from, to))
}

// Beside an empty hole, a space is squeezed out if it's last on the line, first, or after another.
spec fn spells(words: [u8], line: [u8], from: Int, to: Int) -> Bool {
  spells_to_end(words, line, from, to)
    or (to == line.size
      and words.last() is some(' ')
      and spells_to_end(words[..words.size - 1], line, from, to))
}

spec fn spells_to_end(words: [u8], line: [u8], from: Int, to: Int) -> Bool {
  0 <= from <= to <= line.size
    and (line[from..to] == words
      or (words.first() is some(' ')
        and (from == 0 or line[from - 1] == ' ')
        and line[from..to] == words[1..]))
}

// A space, a sign, a decimal and an exponent, of which only the decimal has to be there.
spec fn is_number(line: [u8], from: Int, to: Int) -> Bool {
  any start in from..=to {
    is_lead(line, from, start) and any end in start..=to {
      is_decimal(line, start, end) and (end == to or is_exponent(line, end, to))
    }
  }
}

// Fortran prints asterisks for a figure that's too wide for its field.
spec fn is_overflow(line: [u8], from: Int, to: Int) -> Bool {
  any start in from..to {
    is_lead(line, from, start) and every at in start..to { line.get(at) is some('*') }
  }
}

spec fn is_lead(line: [u8], from: Int, to: Int) -> Bool {
  to == from
    or (to == from + 1 and line.get(from) is some(' ' | '+' | '-'))
    or (to == from + 2 and line.get(from) is some(' ') and line.get(from + 1) is some('+' | '-'))
}

// As in 12, 12., .5 or 12.5.
spec fn is_decimal(line: [u8], from: Int, to: Int) -> Bool {
  (from < to and are_digits(line, from, to))
    or (to - from >= 2 and any stop in from..to {
      line.get(stop) is some('.')
        and are_digits(line, from, stop)
        and are_digits(line, stop + 1, to)
    })
}

spec fn is_exponent(line: [u8], from: Int, to: Int) -> Bool {
  start = if line.get(from + 1) is some('+' | '-') { from + 2 } else { from + 1 }
  line.get(from) is some('e' | 'E' | 'd' | 'D') and start < to and are_digits(line, start, to)
}

spec fn are_digits(line: [u8], from: Int, to: Int) -> Bool {
  every at in from..to { line.get(at) is some('0'..='9') }
}

// For each position in a line, including its end, whether the pattern so far can end there.
type Ends = List<Bool>

const digits = ascii_set("0123456789")
const signs = ascii_set("+-")
const exponent_letters = ascii_set("eEdD")

// Whether there's any way to fill the pattern's holes that gives the whole of a squeezed line.
pub fn fits(complaint: Pattern, line: [u8]) -> Bool {
  claim result == can_fill(complaint.parts, line, line.size, false)

  parts = complaint.parts
  var ends = List.filled_by(line.size + 1, at => at == 0)
  for done, part in parts {
    invariant every to in 0..=line.size {
      ends[to] == can_fill(parts[..done], line, to, is_field(parts, done))
    }

    if not ends.has(true) {
      proof stays_unfilled(parts, done, parts.size, line)
      return false
    }

    fields = Fields { before: is_field(parts, done - 1), after: is_field(parts, done + 1) }
    ends = after_part(ends, line, part, fields)
  }

  ends[line.size]
}

fn is_field(parts: [Part], at: Int) -> Bool {
  parts.get(at) is some(:hole(Hole { kind: :number, .. }))
}

proof fn stays_unfilled(parts: [Part], done: Int, count: Int, line: [u8]) {
  require 0 <= done <= count <= parts.size
  require every to in 0..=line.size {
    not can_fill(
      parts[..done],
      line,
      to,
      parts.get(done) is some(:hole(Hole { kind: :number, .. })),
    )
  }

  claim every to in 0..=line.size {
    not can_fill(
      parts[..count],
      line,
      to,
      parts.get(count) is some(:hole(Hole { kind: :number, .. })),
    )
  }

  if done < count { stays_unfilled(parts, done, count - 1, line) }
}

fn after_part(starts: Ends, line: [u8], part: Part, fields: Fields) -> Ends {
  require starts.size == line.size + 1
  claim result.size == starts.size
  claim every to in 0..=line.size {
    result[to] == any from in 0..=to { starts[from] and fills(part, fields, line, from, to) }
  }

  match part {
    :literal(words) => after_words_between(starts, line, words, fields)
    :hole(hole) => match hole.kind {
      :number => either(after_number(starts, line), after_overflow(starts, line))
      :text => after_text(starts)
    }
  }
}

fn after_words_between(starts: Ends, line: [u8], words: [u8], fields: Fields) -> Ends {
  require starts.size == line.size + 1
  claim result.size == starts.size
  claim every to in 0..=line.size {
    result[to] == any from in 0..=to {
      starts[from] and spells_between(words, fields, line, from, to)
    }
  }

  ends = after_words_before(starts, line, words, fields.after)
  if not fields.before or words.first() is not some(' ') { return ends }
  either(ends, after_words_before(starts, line, words[1..], fields.after))
}

fn after_words_before(starts: Ends, line: [u8], words: [u8], is_before_field: Bool) -> Ends {
  require starts.size == line.size + 1
  claim result.size == starts.size
  claim every to in 0..=line.size {
    result[to] == any from in 0..=to {
      starts[from] and spells_before(words, is_before_field, line, from, to)
    }
  }

  ends = after_words(starts, line, words)
  if not is_before_field or words.last() is not some(' ') { return ends }
  either(ends, after_words(starts, line, words[..words.size - 1]))
}

fn after_words(starts: Ends, line: [u8], words: [u8]) -> Ends {
  require starts.size == line.size + 1
  claim result.size == starts.size
  claim every to in 0..=line.size {
    result[to] == any from in 0..=to { starts[from] and spells(words, line, from, to) }
  }

  var ends = List.filled_by(starts.size, to => words_reach(starts, line, words, to))
  if words.last() is some(' ') and words_reach(starts, line, words[..words.size - 1], line.size) {
    ends[line.size] = true
  }

  ends
}

fn words_reach(starts: Ends, line: [u8], words: [u8], to: Size) -> Bool {
  require starts.size == line.size + 1 and to <= line.size
  claim result == any from in 0..=to { starts[from] and spells_to_end(words, line, from, to) }

  from = to - words.size
  if from >= 0 and starts[from] and line[from..to] == words { return true }

  // The first space may be one that the line has already had, or its start.
  words.first() is some(' ')
    and from >= -1
    and starts[from + 1]
    and (from == -1 or line[from] == ' ')
    and line[from + 1..to] == words[1..]
}

fn after_text(starts: Ends) -> Ends {
  claim result.size == starts.size
  claim every to in 0..starts.size {
    result[to] == any from in 0..=to { starts[from] }
  }

  first = starts.find(true) else starts.size
  List.filled_by(starts.size, at => at >= first)
}

// The numbers are those of `template.is_number`, with or without a space before them.
fn after_number(starts: Ends, line: [u8]) -> Ends {
  require starts.size == line.size + 1
  claim result.size == starts.size
  claim every to in 0..=line.size {
    result[to] == any from in 0..=to { starts[from] and is_number(line, from, to) }
  }

  decimal = after_decimal(after_lead(starts, line), line)
  either(decimal, after_exponent(decimal, line))
}

fn after_overflow(starts: Ends, line: [u8]) -> Ends {
  require starts.size == line.size + 1
  claim result.size == starts.size
  claim every to in 0..=line.size {
    result[to] == any from in 0..=to { starts[from] and is_overflow(line, from, to) }
  }

  after_run(after_lead(starts, line), line, "*")
}

fn after_lead(starts: Ends, line: [u8]) -> Ends {
  require starts.size == line.size + 1
  claim result.size == starts.size
  claim every to in 0..=line.size {
    result[to] == any from in 0..=to { starts[from] and is_lead(line, from, to) }
  }

  after_optional(after_optional(starts, line, " "), line, signs)
}

fn after_decimal(starts: Ends, line: [u8]) -> Ends {
  require starts.size == line.size + 1
  claim result.size == starts.size
  claim every to in 0..=line.size {
    result[to] == any from in 0..=to { starts[from] and is_decimal(line, from, to) }
  }

  whole = after_digits(starts, line)
  fraction = after_digits(after_one(either(starts, whole), line, "."), line)
  prove every to in 0..=line.size {
    if fraction[to] {
      any from in 0..=to { starts[from] and is_decimal(line, from, to) }
    }
  }

  either(after_optional(whole, line, "."), fraction)
}

fn after_exponent(starts: Ends, line: [u8]) -> Ends {
  require starts.size == line.size + 1
  claim result.size == starts.size
  claim every to in 0..=line.size {
    result[to] == any from in 0..=to { starts[from] and is_exponent(line, from, to) }
  }

  after_digits(after_optional(after_one(starts, line, exponent_letters), line, signs), line)
}

fn after_one(starts: Ends, line: [u8], set: AsciiSet) -> Ends {
  List.filled_by(starts.size, at => at > 0 and starts[at - 1] and set.has(line[at - 1]))
}

fn after_optional(starts: Ends, line: [u8], set: AsciiSet) -> Ends {
  either(starts, after_one(starts, line, set))
}

fn after_digits(starts: Ends, line: [u8]) -> Ends {
  require starts.size == line.size + 1
  claim result.size == starts.size
  claim every to in 0..=line.size {
    result[to] == any from in 0..to { starts[from] and are_digits(line, from, to) }
  }

  after_run(starts, line, digits)
}

fn after_run(starts: Ends, line: [u8], set: AsciiSet) -> Ends {
  require starts.size == line.size + 1
  claim result.size == starts.size
  claim every to in 0..=line.size {
    result[to] == any from in 0..to {
      starts[from] and every at in from..to { set.has(line[at]) }
    }
  }

  var ends = List.filled(starts.size, false)
  for at, byte in line { ends[at + 1] = set.has(byte) and (starts[at] or ends[at]) }

  ends
}

fn either(some_ends: Ends, other_ends: Ends) -> Ends {
  List.filled_by(some_ends.size, at => some_ends[at] or other_ends[at])
}
