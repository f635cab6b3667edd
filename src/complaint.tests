import ./samples { decoded, demo, lines_of }
import ./template { Hole, Part }

fn marked(output: Str, typed: [Text], banner: [Pattern] = []) -> List<MarkedLine> {
  reply.mark(lines_of(output, typed), 0, banner)
}

test "a complaint is found anywhere in a reply, unless it was just typed" {
  complaints = demo().complaints
  expect find(marked("*** BAD\nCHOICE?", []), complaints) == "*** BAD"
  expect find(marked("*** worst\nCHOICE?", ["*** worst\r"]), complaints) is none
}

fn complaint_in(output: Str, complaint: Str, typed: [Text] = []) -> Text? {
  find(marked(output, typed), description.parse_complaint(complaint))
}

test "a complaint's hole may hold the words that come after it" {
  (complaint, line) = each(
    (`ERROR: {:text}.`, "ERROR: 1650.0 T IS OVER THE LIMIT."),
    (`NO ROOM IN HOLD {}.`, "NO ROOM IN HOLD 2."),
    (`*** {:text} ***`, "*** WEIGHT ****** REJECTED ***"),
    (`{:text} {} IS FULL`, "HOLD NO 2 IS FULL"),
  )
  expect complaint_in("{line}\nMENU?", complaint) == line
}

test "a complaint is found when its figure fills or overflows its field" {
  line = each("WEIGHT 700 T", "WEIGHT1650 T", "WEIGHT**** T", "WEIGHT ***** T", "WEIGHT 1650T")
  expect complaint_in("{line} IGNORED\nMENU?", `WEIGHT {} T IGNORED`) == "{line} IGNORED"
}

test "a prompt, a result or a banner is still read strictly" {
  line = each("WEIGHT1650 T", "WEIGHT **** T", "WEIGHT 1650T")
  expect not Pattern.parse(`WEIGHT {} T`).matches(line)
}

test "a complaint has to give the whole line" {
  line = each("NO ERROR: ALL IS WELL.", "ERROR: 0.0 T LOST. NONE")
  expect complaint_in(line, `ERROR: {:text}.`) is none
}

test "a complaint's text hole may be empty" {
  (complaint, line) = each(
    (`ERROR: {:text}`, "ERROR:"),
    (`ERROR: {:text}.`, "ERROR: ."),
    (`TANK {:text} IS FULL`, "TANK     IS FULL"),
    (`*** {:text}`, "***"),
    (`{:text} {} IS FULL`, "2 IS FULL"),
  )
  expect complaint_in("{line}\nMENU?", complaint) == pattern.squeeze(line)
}

test "its spaces still count, and a number hole still needs a number" {
  (complaint, line) = each(
    (`*** {:text}`, "*****"),
    (`TANK {:text} IS FULL`, "TANKIS FULL"),
    (`ERROR: {:text}.`, "ERROR:."),
    (`HOLD {} IS FULL`, "HOLD IS FULL"),
    (`HOLD {} IS FULL`, "HOLD2 ISFULL"),
    (`HOLD {} IS FULL`, "HOLD 2* IS FULL"),
  )
  expect complaint_in("{line}\nMENU?", complaint) is none
}

// There are few, so that a hole often holds the words around it.
table Mark | written: Str {
  digit    | "1"
  stop     | "."
  exponent | "E"
  minus    | "-"
  space    | " "
  star     | "*"
  accented | "é"
}

type Marks = List<Mark> where 1 <= it.size <= 4
data Filled { hole: Marks?, is_number: Bool, words_after: Marks }

fn spell(marks: [Mark]) -> Text { marks.map(mark => mark.written).join("") }

test "however a complaint's holes are filled, the line is a complaint" (
  opening: Marks?,
  holes: List<Filled>,
  ends_in_hole: Bool,
) {
  var complaint = if opening is some(marks) { spell(marks) } else { "" }
  var line = copy complaint
  for at, filled in holes {
    text = if filled.hole is some(marks) { spell(marks) } else { "" }
    is_number = filled.is_number and template.is_number(text.trim_start())
    words = if ends_in_hole and at == holes.size - 1 { "" } else { spell(filled.words_after) }
    complaint.add(if is_number { `{}` } else { `{:text}` })
    complaint.add(words)
    line.add("{text}{words}")
  }

  if not line.is_blank() {
    expect complaint_in(line, complaint) == pattern.squeeze(line)
  }
}

// A figure as an old program prints it, in columns that take in the spaces around it.
data Field { figure: i16, places: Places, width: Width, is_left_aligned: Bool, has_stars: Bool }
type Places = Int where 0 <= it <= 2
type Width = Int where 1 <= it <= 8

fn Field.printed(self) -> Text {
  figure = F64(@figure).to_fixed(u8(@places))
  if @has_stars and figure.size > @width { return "*".repeat(@width) }
  if @is_left_aligned { figure.pad_end(@width) } else { figure.pad_start(@width) }
}

test "a complaint is found however its figures fill their fields" (first: Field, second: Field) {
  (before, between, after) = (each("", "HOLD"), each("", "TAKES"), each("", "T"))
  line = "{before}{first.printed()}{between}{second.printed()}{after}"
  expect complaint_in(line, "{before} \{} {between} \{} {after}") == pattern.squeeze(line)
}

// A slow model, which fills the holes in every way, and only then counts the spaces.
fn can_fill(parts: [Part], line: Str, filled: Str = "") -> Bool {
  rest = line.strip_prefix(pattern.squeeze(filled)) else return false
  first = parts.first() else return rest.is_empty()
  if first is :literal(words) {
    // A figure may take the place of the space before it.
    return can_fill(parts[1..], line, "{filled}{words}")
      or (parts.get(1) is some(:hole(Hole { kind: :number, .. }))
        and can_fill(parts[1..], line, "{filled}{words.trim_end()}"))
  }

  for size in 0..=rest.size {
    piece = rest.bytes[..size].utf8() else continue
    is_number = first is :hole(Hole { kind: :number, .. })
    if is_number and not is_figure(piece.trim_start()) { continue }
    if can_fill(parts[1..], line, "{filled}{piece}") { return true }

    // And of the space after it.
    if is_number and parts.get(1) is some(:literal(words)) and words.starts_with(" ") {
      closer = [Part.literal(words.trim_start())] + parts[2..]
      if can_fill(closer, line, "{filled}{piece}") { return true }
    }
  }

  false
}

fn is_figure(text: Str) -> Bool {
  stars = text.trim_prefix("-")
  template.is_number(text) or (not stars.is_empty() and stars.bytes.all(byte => byte == '*'))
}

test "a short line is a complaint just if there's a way to fill the holes" {
  source = each(
    `{}`,
    `{}.`,
    `-{}1`,
    `{}.{}`,
    `{} {}`,
    `é {} é`,
    `{}E{:text}`,
    `{:text}.{:text}`,
    `{:text}1{}é`,
    `- {:text}`,
    `- {:text} .`,
    `-{:text} .`,
    `- {:text}.`,
    `{:text} {} {:text}`,
    `- {:text} {:text} .`,
  )
  (parts, complaints) = (template.parse(source), description.parse_complaint(source))
  var lines: List<Text> = [""]
  for _ in 0..5 {
    lines = lines.flat_map(line => Mark.all.map(mark => "{line}{mark.written}"))
    for line in lines.filter(line => line == pattern.squeeze(line)) {
      found = find(marked(line, []), complaints)
      expect found == if can_fill(parts, line) { line } else { none }
    }
  }
}

test "a complaint's number may have any form that a result's may" {
  number = each("-12", "+.5", "5.", "0.15D+01", "1.e-30", "2d2", "1E+", "+-1", "1.2.3", "1E2.5")
  expect (complaint_in("OVER BY {number} T", `OVER BY{} T`) is not none)
    == template.is_number(number)
}

test "a complaint isn't hidden by its likeness to an answer" {
  // With echoes turned off, it begins as the answer does.
  expect complaint_in("1650 T IS TOO MUCH\n", `{} T IS TOO MUCH`, ["1650\r"])
    == "1650 T IS TOO MUCH"

  // It follows the echo of a key that was pressed without Enter.
  expect complaint_in("YNO ROOM\n", "NO ROOM", ["Y"]) == "NO ROOM"

  // The case has the same name.
  expect complaint_in("1650\nOVERLOAD\n", "OVERLOAD", ["Overload\r", "1650\r"]) == "OVERLOAD"
}

type Terminal = echoes_line | echoes_key | echoes_nothing

test "whatever was typed, a complaint is found and the echo of an answer isn't" (
  earlier: List<Marks>,
  latest: Marks,
  said: Marks,
  terminal: Terminal,
) {
  (answer, complaint) = (pattern.squeeze(spell(latest)), pattern.squeeze(spell(said)))
  if complaint.is_empty() { return }
  (keys, echo) = match terminal {
    :echoes_line => ("{answer}\r", "{answer}\r\n")
    :echoes_key => (copy answer, copy answer)
    :echoes_nothing => ("{answer}\r", "")
  }

  typed = earlier.map(marks => "{spell(marks)}\r") + [keys]
  expect complaint_in(echo, `{:text}`, typed) is none

  // A reply that's just the answer over again is what an echo is.
  if terminal is :echoes_nothing and complaint == answer { return }
  expect complaint_in("{echo}{complaint}\r\n", complaint, typed) == complaint
}

test "a complaint may be written over several lines, as a prompt may" {
  output = each("ERROR\nTOO HEAVY", "ERROR\nERROR\r\n\r\n  TOO HEAVY\nMENU?", "ERROR TOO HEAVY")
  expect complaint_in(output, "ERROR\nTOO HEAVY") == "ERROR TOO HEAVY"
  expect complaint_in("YERROR 7\nHOLD 2.\nIS FULL", "ERROR \{}\nHOLD \{}.\n\{:text} FULL", ["Y"])
    == "ERROR 7 HOLD 2. IS FULL"
}

table Row | written: Str | printed: Str {
  error   | "ERROR"      | "ERROR"
  bare    | `IN {:text}` | "IN"
  filled  | `{:text}`    | "HOLD 2"
  blank   | `{:text}`    | ""
}

test "however the holes in its lines are filled, it's found, though a line is left blank" (
  rows: List<Row>,
) {
  output = rows.map(row => row.printed).join("\n")
  if output.is_blank() { return }
  expect complaint_in(output, rows.map(row => row.written).join("\n")) is not none
}

test "a line that may be blank is quoted if it's there" {
  (output, complaint) = each(
    ("ERROR\nTOO HEAVY", "ERROR\n\{:text}"),
    ("ERROR", "ERROR\n\{:text}"),
    ("HOLD 2\nIS FULL", "\{:text}\nIS FULL"),
    ("ERROR\nIN\nHOLD 2\nSTOP", "ERROR\nIN\n\{:text}\n\{:text}\nSTOP"),
  )
  expect complaint_in(output, complaint) == output.replace("\n", " ")
}

test "all of its lines have to come, one after another" {
  output = each("ERROR", "TOO HEAVY", "TOO HEAVY\nERROR", "ERROR\nNONE\nTOO HEAVY")
  expect complaint_in(output, "ERROR\nTOO HEAVY") is none
}

test "of several complaints, the one that's printed first is reported" {
  complaints = ["B", "A", "C"].flat_map(source => description.parse_complaint(source))
  expect find(marked("OK\nA\nB\nC", []), complaints) == "A"
}

test "a complaint counts though it's rubbed out" {
  rubbing = each("<<<", "< << << <", "<<<   <<<", "<<<OK", "<<<<<<", "\rOK", "\u{1b}[2K")
  opening = each("", "Y", "Y\n", "Y\nWAIT<<<<", "YWAIT<<<<")
  expect complaint_in(decoded("{opening}BAD{rubbing}\nMENU?"), "BAD", ["Y"]) == "BAD"
}

test "so does one of several lines, and what's rubbed out can't split it" {
  output = each("NO<<\nROOM", "NO\nROOM<<<<", "NO<<ROOM", "NO\n/<-<\nROOM", "NO\nWAIT<<<<ROOM")
  expect complaint_in(decoded(output), "NO\nROOM") == "NO ROOM"
}

test "so does one that's pieced together, or has an unknown sequence before, in or after it" {
  output = each("ROOM\r^[3@NO", "XX ROOM^[1`NO", "WAIT^[ZNO ROOM", "NO ^[ZROOM", "NO ROOM^[ZOK")
  expect complaint_in(decoded("{output}\nMENU?"), "NO ROOM") == "NO ROOM"
}

test "rubbing out doesn't make a complaint of a longer line, or of an echo" {
  expect complaint_in(decoded(each("BADGE< << << << << <", "B<BA<AD<DG<GE<E")), "BAD") is none
  expect complaint_in(decoded("BAD<<<\nMENU?"), "BAD", ["BAD"]) is none
}

test "a banner may follow a key's echo, but doesn't excuse a line that only ends like it" {
  (complaints, banner) =
    (description.parse_complaint(`{} FILES LOST`), Pattern.parse("0 FILES LOST"))
  (key, line, expected) = each<(Text, Str, Text?)>(
    ("Y", "Y0 FILES LOST", none),
    ("Y", "Y2 FILES LOST", "2 FILES LOST"),
    ("1", "10 FILES LOST", "10 FILES LOST"),
  )
  expect find(marked(line, [key], [banner]), complaints) == expected
}
