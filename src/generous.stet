// The generous way to read a pattern. It's for complaints, where the harm is in missing a line.
//
// Trying one way after another to fill the holes could take hours on a long line. So all of them
// are followed at once, in a few passes over the line for each part of the pattern.
import ./pattern { Pattern }
import ./template { Part }

// Whether the parts can be filled in to give the line up to `to`.
pub spec fn can_fill(parts: [Part], line: [u8], to: Int) -> Bool {
  last = parts.last() else return to == 0
  any from in 0..=to {
    can_fill(parts[..parts.size - 1], line, from) and fills(last, line, from, to)
  }
}

spec fn fills(part: Part, line: [u8], from: Int, to: Int) -> Bool {
  0 <= from <= to <= line.size and match part {
    :literal(words) => spells(words.bytes, line, from, to)
    :hole(hole) => hole.kind is :text or is_number(line, from, to)
  }
}

// Beside an empty hole, a space is squeezed out if it's last on the line, first, or after another.
spec fn spells(words: [u8], line: [u8], from: Int, to: Int) -> Bool {
  spells_to_end(words, line, from, to)
    or (to == line.size
      and words.last() is some(' ')
      and spells_to_end(words[..words.size - 1], line, from, to))
}

spec fn spells_to_end(words: [u8], line: [u8], from: Int, to: Int) -> Bool {
  0 <= from <= to <= line.size
    and (line[from..to] == words
      or (words.first() is some(' ')
        and (from == 0 or line[from - 1] == ' ')
        and line[from..to] == words[1..]))
}

// A space, a sign, a decimal and an exponent, of which only the decimal has to be there.
spec fn is_number(line: [u8], from: Int, to: Int) -> Bool {
  any start in from..=to {
    is_lead(line, from, start) and any end in start..=to {
      is_decimal(line, start, end) and (end == to or is_exponent(line, end, to))
    }
  }
}

spec fn is_lead(line: [u8], from: Int, to: Int) -> Bool {
  to == from
    or (to == from + 1 and line.get(from) is some(' ' | '+' | '-'))
    or (to == from + 2 and line.get(from) is some(' ') and line.get(from + 1) is some('+' | '-'))
}

// As in 12, 12., .5 or 12.5.
spec fn is_decimal(line: [u8], from: Int, to: Int) -> Bool {
  (from < to and are_digits(line, from, to))
    or (to - from >= 2 and any stop in from..to {
      line.get(stop) is some('.')
        and are_digits(line, from, stop)
        and are_digits(line, stop + 1, to)
    })
}

spec fn is_exponent(line: [u8], from: Int, to: Int) -> Bool {
  start = if line.get(from + 1) is some('+' | '-') { from + 2 } else { from + 1 }
  line.get(from) is some('e' | 'E' | 'd' | 'D') and start < to and are_digits(line, start, to)
}

spec fn are_digits(line: [u8], from: Int, to: Int) -> Bool {
  every at in from..to { line.get(at) is some('0'..='9') }
}

// For each position in a line, including its end, whether the pattern so far can end there.
type Ends = List<Bool>

const digits = ascii_set("0123456789")
const signs = ascii_set("+-")
const exponent_letters = ascii_set("eEdD")

// Whether there's any way to fill the pattern's holes that gives the whole of a squeezed line.
pub fn fits(complaint: Pattern, line: [u8]) -> Bool {
  claim result == can_fill(complaint.parts, line, line.size)

  var ends = List.filled_by(line.size + 1, at => at == 0)
  for done, part in complaint.parts {
    invariant every to in 0..=line.size { ends[to] == can_fill(complaint.parts[..done], line, to) }

    if not ends.has(true) {
      proof stays_unfilled(complaint.parts, done, line)
      return false
    }

    ends = after_part(ends, line, part)
  }

  ends[line.size]
}

proof fn stays_unfilled(parts: [Part], done: Int, line: [u8]) {
  require 0 <= done <= parts.size
  require every to in 0..=line.size { not can_fill(parts[..done], line, to) }
  claim every to in 0..=line.size { not can_fill(parts, line, to) }

  if done < parts.size { stays_unfilled(parts[..parts.size - 1], done, line) }
}

fn after_part(starts: Ends, line: [u8], part: Part) -> Ends {
  require starts.size == line.size + 1
  claim result.size == starts.size
  claim every to in 0..=line.size {
    result[to] == any from in 0..=to { starts[from] and fills(part, line, from, to) }
  }

  match part {
    :literal(words) => after_words(starts, line, words)
    :hole(hole) => match hole.kind {
      :number => after_number(starts, line)
      :text => after_text(starts)
    }
  }
}

fn after_words(starts: Ends, line: [u8], words: [u8]) -> Ends {
  require starts.size == line.size + 1
  claim result.size == starts.size
  claim every to in 0..=line.size {
    result[to] == any from in 0..=to { starts[from] and spells(words, line, from, to) }
  }

  var ends = List.filled_by(starts.size, to => words_reach(starts, line, words, to))
  if words.last() is some(' ') and words_reach(starts, line, words[..words.size - 1], line.size) {
    ends[line.size] = true
  }

  ends
}

fn words_reach(starts: Ends, line: [u8], words: [u8], to: Size) -> Bool {
  require starts.size == line.size + 1 and to <= line.size
  claim result == any from in 0..=to { starts[from] and spells_to_end(words, line, from, to) }

  from = to - words.size
  if from >= 0 and starts[from] and line[from..to] == words { return true }

  // The first space may be one that the line has already had, or its start.
  words.first() is some(' ')
    and from >= -1
    and starts[from + 1]
    and (from == -1 or line[from] == ' ')
    and line[from + 1..to] == words[1..]
}

fn after_text(starts: Ends) -> Ends {
  claim result.size == starts.size
  claim every to in 0..starts.size {
    result[to] == any from in 0..=to { starts[from] }
  }

  first = starts.find(true) else starts.size
  List.filled_by(starts.size, at => at >= first)
}

// The numbers are those of `template.is_number`, with or without a space before them.
fn after_number(starts: Ends, line: [u8]) -> Ends {
  require starts.size == line.size + 1
  claim result.size == starts.size
  claim every to in 0..=line.size {
    result[to] == any from in 0..=to { starts[from] and is_number(line, from, to) }
  }

  decimal = after_decimal(after_lead(starts, line), line)
  either(decimal, after_exponent(decimal, line))
}

fn after_lead(starts: Ends, line: [u8]) -> Ends {
  require starts.size == line.size + 1
  claim result.size == starts.size
  claim every to in 0..=line.size {
    result[to] == any from in 0..=to { starts[from] and is_lead(line, from, to) }
  }

  after_optional(after_optional(starts, line, " "), line, signs)
}

fn after_decimal(starts: Ends, line: [u8]) -> Ends {
  require starts.size == line.size + 1
  claim result.size == starts.size
  claim every to in 0..=line.size {
    result[to] == any from in 0..=to { starts[from] and is_decimal(line, from, to) }
  }

  whole = after_digits(starts, line)
  fraction = after_digits(after_one(either(starts, whole), line, "."), line)
  either(after_optional(whole, line, "."), fraction)
}

fn after_exponent(starts: Ends, line: [u8]) -> Ends {
  require starts.size == line.size + 1
  claim result.size == starts.size
  claim every to in 0..=line.size {
    result[to] == any from in 0..=to { starts[from] and is_exponent(line, from, to) }
  }

  after_digits(after_optional(after_one(starts, line, exponent_letters), line, signs), line)
}

fn after_one(starts: Ends, line: [u8], set: AsciiSet) -> Ends {
  List.filled_by(starts.size, at => at > 0 and starts[at - 1] and set.has(line[at - 1]))
}

fn after_optional(starts: Ends, line: [u8], set: AsciiSet) -> Ends {
  either(starts, after_one(starts, line, set))
}

fn after_digits(starts: Ends, line: [u8]) -> Ends {
  require starts.size == line.size + 1
  claim result.size == starts.size
  claim every to in 0..=line.size {
    result[to] == any from in 0..to { starts[from] and are_digits(line, from, to) }
  }

  var ends = List.filled(starts.size, false)
  for at, byte in line { ends[at + 1] = digits.has(byte) and (starts[at] or ends[at]) }

  ends
}

fn either(some_ends: Ends, other_ends: Ends) -> Ends {
  List.filled_by(some_ends.size, at => some_ends[at] or other_ends[at])
}
