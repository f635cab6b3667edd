// Judges the reply to a clearing step. That it has the expected lines isn't enough: `ITEMS {}` is
// matched by any count, and `ITEMS 0` may be followed by `ITEMS 1`.
import ./description { Step }
import ./pattern { Pattern }
import ./reply { Line }

// Whether these steps can tell that a calculator that has been used is clear. A text hole could
// hold anything, such as a count or the word NOT.
pub fn can_confirm(steps: [Step]) -> Bool {
  not steps.is_empty() and not steps.any(step => step.shows.any(line => line.has_text_hole()))
}

// Returns a line that suggests that something is still on board.
pub fn find_doubt(lines: [Line], shows: [Pattern]) -> Text? {
  // A line that only may be an echo could be the calculator's own.
  texts = lines.filter(line => not line.is_bare_echo()).map(line => copy line.text)
  confirming = Set.of(texts.filter(text => is_expected(text, shows)).map(text => outline(text)))
  for text in texts {
    if shows.any(expected => counts_something(expected, text)) { return text }
    if not is_expected(text, shows) and confirming.has(outline(text)) { return text }
  }

  none
}

fn is_expected(text: Str, shows: [Pattern]) -> Bool {
  shows.any(expected => expected.matches(text))
}

fn counts_something(expected: Pattern, text: Str) -> Bool {
  expected.read_numbers(text) is some(numbers) and numbers.any(number => not is_zero(number.text))
}

const exponent_letters = ascii_set("eEdD")

fn is_zero(number: [u8]) -> Bool {
  mantissa = number[..number.find_in(exponent_letters) else number.size]
  not mantissa.any(byte => byte is '1'..='9')
}

// A line with a 0 for each of its figures, however they're signed, padded or written.
fn outline(line: [u8]) -> List<u8> {
  var kept = List<u8>()
  for byte in line {
    if byte is ' ' | '+' | '-' | '.' | ',' { continue }
    if kept.last() == '0' and (byte.is_digit() or exponent_letters.has(byte)) { continue }
    kept.push(if byte.is_digit() { '0' } else { byte })
  }

  kept
}
