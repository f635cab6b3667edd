fn read_values(pattern: Str, line: Str) -> Text? {
  values = try Pattern.parse(pattern).read(squeeze(line))
  values.map(value => "{value.name}={value.text}").join(" ")
}

expect read_values("WEIGHT (T)?", "  WEIGHT   (T)? ") == ""
expect read_values(`GM ={gm} M`, "GM =    1.20 M") == "gm=1.20"
expect read_values(`GM ={gm} M`, "GM =-11.20 M") == "gm=-11.20"
expect read_values(`DRAFTS {fwd} {} {aft}`, "DRAFTS 4.1 4.3 .45E+01") == "fwd=4.1 aft=.45E+01"
expect read_values(`{what:text} IS {how:text}`, "THE SHIP IS NOT OK") == "what=THE SHIP how=NOT OK"
expect read_values(`{name:text}!`, "Åland!") == "name=Åland"

// Only a whole line matches.
expect read_values("WEIGHT?", each("WEIGHT", "TOTAL WEIGHT?", "WEIGHT? (Y/N)", "")) is none

// No hole is empty.
expect read_values(`NAME: {name:text}`, "NAME:") is none
expect read_values(`TANK {:text} LEVEL?`, "TANK LEVEL?") is none

// A field that overflowed, or ran into the next, has no value.
expect read_values(`GM = {gm}`, each("GM = *****", "GM = 1.2.3", "GM = 1,2", "GM = NaN")) is none
expect read_values(`GM - {gm}`, "GM -1.2") is none
expect read_values(`{a}.{b}`, "12.3456.78") is none

expect Pattern.parse(each("", "  ", `{a}{b}`, `{a`)) fails Mistake { .. }

test "no line that's cut short matches" {
  line = "LEVEL OF TANK 12 (%)?"
  pattern = Pattern.parse(`LEVEL OF TANK {} (%)?`)
  expect pattern.matches(line) and not pattern.matches(line[..each(0..21)])
}

test "any number is read back as it was printed" (whole: Int, fraction: u16) {
  expect read_values(`GM ={gm} M`, "GM = {whole}.{fraction} M") == "gm={whole}.{fraction}"
}

test "any line can be tried" (line: Text) {
  _ = read_values(`{a:text} = {b} {c:text}`, line)
  _ = read_values(`{a}é{b:text}`, line)
}

test "a full stop after a whole number may be the pattern's own" {
  expect read_values(`WEIGHT FOR HOLD {}.`, "WEIGHT FOR HOLD 2.") == ""
  expect read_values(`TONNES ON BOARD: {d}.`, "TONNES ON BOARD: 2900.") == "d=2900"
  expect read_values(`TRIM {cm}. {how:text}`, "TRIM -12. BY THE STERN") == "cm=-12 how=BY THE STERN"
  expect read_values(`LEVEL ({low}..{high})?`, "LEVEL (0..100)?") == "low=0 high=100"
}

test "a number isn't cut short otherwise" {
  expect read_values(`GM {gm}.{:text}`, each("GM 1.25 M", "GM 1.E-2 M")) is none
  expect read_values(`GM {gm}5 M`, "GM 1.25 M") is none
}

test "a number keeps its full stop if the line matches that way" {
  expect read_values(`TONNES {d}`, "TONNES 2900.") == "d=2900."
  expect read_values(`TONNES {d}.`, "TONNES 2900..") == "d=2900."
  expect read_values(`{d}.{rest:text}`, "2900..T") == "d=2900. rest=T"
}

// A text hole ends where the words after it first appear.
expect read_values(`WEIGHT {:text}?`, "WEIGHT (T)? WITH LASHINGS (Y/N)?") is none

// A slow model of the strict reading. It tries every size for each hole, the longest first.
fn model_read(parts: [Part], line: Str) -> List<Text>? {
  first = parts.first() else return if line.is_empty() { List<Text>() } else { none }
  for size in reverse 1..=line.size {
    if not may_take(parts, line, size) { continue }
    later = model_read(parts[1..], line[size..]) else continue
    return if first is :hole(_) { [copy line[..size].trim()] + later } else { later }
  }

  none
}

fn may_take(parts: [Part], line: Str, size: Size) -> Bool {
  match parts {
    [:literal(words), ..] => line[..size] == words
    [:hole(Hole { kind: :number, .. }), ..] =>
      is_uncut_number(line[..size].trim_start(), line[size..])
    [_, :literal(words), ..] => line.find_bytes(words) == size
    else => size == line.size
  }
}

// All that a number may leave behind is a bare full stop. Nor may it run into another number.
fn is_uncut_number(number: Str, after: Str) -> Bool {
  for more in 1..=after.size {
    if after[..more] != "." and template.is_number("{number}{after[..more]}") { return false }
  }

  template.is_number(number) and after.bytes is not ['.', '0'..='9', ..]
}

test "a short line is read just as a slow model reads it" {
  source = each(
    `{a}`,
    `{a}.`,
    `{a}..`,
    `{a}.{b}`,
    `{a}..{b}`,
    `{a}. {b}`,
    `{a}.{b:text}`,
    `{a}.{b:text}E`,
    `{a}.E{b}`,
    `{a}1`,
    `{a:text} {b}.`,
  )
  pattern = Pattern.parse(source)
  var lines: List<Text> = [""]
  for _ in 0..6 {
    lines = lines.flat_map(line => ["1", ".", "E", "-", " "].map(mark => "{line}{mark}"))
    for line in lines.filter(line => line == squeeze(line)) {
      texts = pattern.read(line).map(values => values.map(value => value.text))
      expect (line, texts) == (line, model_read(pattern.parts, line))
    }
  }
}
