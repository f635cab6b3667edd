// The generous way to read a pattern. It's for complaints, where the harm is in missing a line.
//
// Trying one way after another to fill the holes could take hours on a long line. So all of them
// are followed at once, in a few passes over the line for each part of the pattern.
import ./pattern { Pattern }

// For each position in a line, including its end, whether the pattern so far can end there.
type Ends = List<Bool>

const digits = ascii_set("0123456789")
const signs = ascii_set("+-")
const exponent_letters = ascii_set("eEdD")

// Whether there's any way to fill the pattern's holes that gives the whole of a squeezed line.
pub fn fits(complaint: Pattern, line: [u8]) -> Bool {
  var ends = List.filled_by(line.size + 1, at => at == 0)
  for part in complaint.parts {
    ends = match part {
      :literal(words) => after_words(ends, line, words)
      :hole(hole) => match hole.kind {
        :number => after_number(ends, line)
        :text => after_text(ends)
      }
    }

    if not ends.has(true) { return false }
  }

  ends[line.size]
}

fn after_words(starts: Ends, line: [u8], words: [u8]) -> Ends {
  List.filled_by(
    starts.size,
    at => at >= words.size and starts[at - words.size] and line[..at].ends_with(words),
  )
}

fn after_text(starts: Ends) -> Ends {
  first = starts.find(true) else starts.size
  List.filled_by(starts.size, at => at > first)
}

// The numbers are those of `template.is_number`, with or without a space before them.
fn after_number(starts: Ends, line: [u8]) -> Ends {
  signed = after_optional(after_optional(starts, line, " "), line, signs)
  whole = after_digits(signed, line)
  fraction = after_digits(after_one(either(signed, whole), line, "."), line)
  decimal = either(after_optional(whole, line, "."), fraction)
  exponent = after_optional(after_one(decimal, line, exponent_letters), line, signs)
  either(decimal, after_digits(exponent, line))
}

fn after_one(starts: Ends, line: [u8], set: AsciiSet) -> Ends {
  List.filled_by(starts.size, at => at > 0 and starts[at - 1] and set.has(line[at - 1]))
}

fn after_optional(starts: Ends, line: [u8], set: AsciiSet) -> Ends {
  either(starts, after_one(starts, line, set))
}

fn after_digits(starts: Ends, line: [u8]) -> Ends {
  var ends = List.filled(starts.size, false)
  for at, byte in line { ends[at + 1] = digits.has(byte) and (starts[at] or ends[at]) }
  ends
}

fn either(some_ends: Ends, other_ends: Ends) -> Ends {
  List.filled_by(some_ends.size, at => some_ends[at] or other_ends[at])
}
