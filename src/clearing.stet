// Judges the reply to a clearing step. That it has the expected lines isn't enough: `ITEMS {}` is
// matched by any count, and `ITEMS 0` may be followed by `ITEMS 1`.
import ./pattern { Pattern }
import ./reply { Line }

// Every count is zero, and a line that's like an expected one is expected too.
pub spec fn leaves_no_doubt(lines: [Line], shows: [Pattern]) -> Bool {
  every line in lines {
    if line.echo_size < line.text.size {
      has_only_zeros(line.text, shows)
        and (is_expected(line.text, shows) or not has_twin(line.text, lines, shows))
    }
  }
}

spec fn has_only_zeros(text: Str, shows: [Pattern]) -> Bool {
  every expected in shows {
    if expected.read_numbers(text) is some(numbers) {
      every number in numbers { is_zero(number.text) }
    }
  }
}

spec fn has_twin(text: Str, lines: [Line], shows: [Pattern]) -> Bool {
  any other in lines {
    other.echo_size < other.text.size
      and is_expected(other.text, shows)
      and outline(other.text) == outline(text)
  }
}

// Returns a line that suggests that something is still on board.
pub fn find_doubt(lines: [Line], shows: [Pattern]) -> Text? {
  claim (result is none) == leaves_no_doubt(lines, shows)

  var confirming = Set<List<u8>>()
  for done, line in lines {
    invariant every key: List<u8> {
      confirming.has(key) == any other in lines[..done] {
        other.echo_size < other.text.size
          and is_expected(other.text, shows)
          and outline(other.text) == key
      }
    }

    if not line.is_bare_echo() and is_expected(line.text, shows) {
      confirming.add(outline(line.text))
    }
  }

  // A line that only may be an echo could be the calculator's own.
  for line in lines {
    if line.is_bare_echo() { continue }
    if shows.any(expected => counts_something(expected, line.text)) { return line.text }
    if not is_expected(line.text, shows) and confirming.has(outline(line.text)) { return line.text }
  }

  none
}

fn is_expected(text: Str, shows: [Pattern]) -> Bool {
  shows.any(expected => expected.matches(text))
}

fn counts_something(expected: Pattern, text: Str) -> Bool {
  expected.read_numbers(text) is some(numbers) and numbers.any(number => not is_zero(number.text))
}

const exponent_letters = ascii_set("eEdD")

fn is_zero(number: [u8]) -> Bool {
  mantissa = number[..number.find_in(exponent_letters) else number.size]
  not mantissa.any(byte => byte is '1'..='9')
}

// A line with a 0 for each of its figures, however they're signed, padded or written.
fn outline(line: [u8]) -> List<u8> {
  var kept = List<u8>()
  for byte in line {
    if byte is ' ' | '+' | '-' | '.' | ',' { continue }
    if kept.last() == '0' and (byte.is_digit() or exponent_letters.has(byte)) { continue }
    kept.push(if byte.is_digit() { '0' } else { byte })
  }

  kept
}
