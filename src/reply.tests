import ./printout
import ./samples { demo }
import ./template { Part }

fn lines_of(output: Str, typed: [Text]) -> List<Line> { mark_echoes(printout.lines(output), typed) }

fn prompt_in(output: Str, typed: [Text] = []) -> Text? {
  prompts = demo().prompts
  prompts[try recognize(lines_of(output, typed), prompts)].name
}

test "a prompt has to be the last thing printed" {
  expect prompt_in("2\r\nWEIGHT (T)? ", ["2\r"]) == "weight"
  expect prompt_in("ENTER VCG ABOVE KEEL (M)\r\n") == "height"
  expect prompt_in(each("WEIGHT (T)?\r\nSURE?", "WEIGHT (T)? WITH", "WEIGHT (T", "")) is none
}

test "menus that end alike are told apart by the line before" {
  expect prompt_in("4 COMPUTE   5 CLEAR   9 EXIT\r\nCHOICE? ") == "main"
  expect prompt_in("1 FUEL  2 FRESH WATER  3 BALLAST  0 BACK\r\n\r\nCHOICE? ") == "tanks"
  expect prompt_in(each("CHOICE? ", "1 DELETE ALL\r\nCHOICE? ")) is none
}

test "an echo isn't a prompt" {
  expect prompt_in("WEIGHT (T)?\r\n", ["WEIGHT (T)?\r"]) is none
  expect prompt_in("weight (t)?\r\nWEIGHT (T)?\r\n", ["weight  (t)?\r"]) is none
  expect prompt_in("4\r\nWEIGHT (T)?\r\n", ["WEIGHT (T)?\r", "4\r"]) is none
  expect prompt_in("WEIGHT (T)?", ["W"]) is none
  expect prompt_in("W\r\nWEIGHT (T)?", ["W"]) == "weight"
}

test "the echo of a control key doesn't hide the prompt after it" {
  expect prompt_in("^CWEIGHT (T)?", ["\u{3}"]) == "weight"
  expect prompt_in("^CWEIGHT (T)?", ["\u{1b}"]) is none
}

test "a reply that fits two prompts is neither" {
  prompts = demo().prompts + [Prompt { name: "any", lines: [Pattern.parse("CHOICE?")] }]
  expect recognize(lines_of("4 COMPUTE 5 CLEAR 9 EXIT\nCHOICE?", []), prompts) is none
}

test "a result has to be printed by the calculator, with one value" {
  gm = Pattern.parse(`GM {gm} M`)
  once = Reading.values([Value { name: "gm", text: "1.5" }])
  expect read_line(lines_of("GM 1.5 M\nGM  1.5 M", []), gm) == once
  expect read_line(lines_of("GM 1.5 M\nGM 1.6 M", []), gm) == :conflicting
  expect read_line(lines_of("GM 9 M\nGM 1.5 M", ["GM 9 M\r", "4\r"]), gm) == once
  expect read_line(lines_of("GM 9 M\nGM **** M", ["GM 9 M\r", "4\r"]), gm) == :missing
}

test "a complaint is found anywhere in a reply, unless it was just typed" {
  complaints = demo().complaints
  expect find_complaint(lines_of("*** BAD\nCHOICE?", []), complaints) == "*** BAD"
  expect find_complaint(lines_of("*** worst\nCHOICE?", ["*** worst\r"]), complaints) is none
}

fn complaint_in(output: Str, complaint: Str, typed: [Text] = []) -> Text? {
  find_complaint(lines_of(output, typed), [Pattern.parse(complaint)])
}

test "a complaint's hole may hold the words that come after it" {
  (complaint, line) = each(
    (`ERROR: {:text}.`, "ERROR: 1650.0 T IS OVER THE LIMIT."),
    (`NO ROOM IN HOLD {}.`, "NO ROOM IN HOLD 2."),
    (`*** {:text} ***`, "*** WEIGHT ****** REJECTED ***"),
    (`{:text} {} IS FULL`, "HOLD NO 2 IS FULL"),
  )
  expect complaint_in("{line}\nMENU?", complaint) == line
}

test "a complaint has to give the whole line" {
  line = each("NO ERROR: ALL IS WELL.", "ERROR: 0.0 T LOST. NONE", "ERROR: .")
  expect complaint_in(line, `ERROR: {:text}.`) is none
}

// There are few, so that a hole often holds the words around it.
table Mark | written: Str {
  digit    | "1"
  stop     | "."
  exponent | "E"
  minus    | "-"
  space    | " "
  accented | "é"
}

type Marks = List<Mark> where 1 <= it.size <= 4
data Filled { hole: Marks, is_number: Bool, words_after: Marks }

fn spell(marks: [Mark]) -> Text { marks.map(mark => mark.written).join("") }

test "however a complaint's holes are filled, the line is a complaint" (
  opening: Marks?,
  holes: List<Filled>,
  ends_in_hole: Bool,
) {
  var complaint = if opening is some(marks) { spell(marks) } else { "" }
  var line = copy complaint
  for at, filled in holes {
    text = spell(filled.hole)
    if text.is_blank() { continue }
    is_number = filled.is_number and template.is_number(text.trim_start())
    words = if ends_in_hole and at == holes.size - 1 { "" } else { spell(filled.words_after) }
    complaint.add(if is_number { `{}` } else { `{:text}` })
    complaint.add(words)
    line.add("{text}{words}")
  }

  if not line.is_blank() {
    expect complaint_in(line, complaint) == pattern.squeeze(line)
  }
}

// A slow model, which tries every way to share out the line among the parts.
fn can_fill(parts: [Part], line: [u8]) -> Bool {
  first = parts.first() else return line.is_empty()
  for size in 1..=line.size {
    piece = line[..size].utf8() else continue
    fills = match first {
      :literal(words) => piece == words
      :hole(hole) => hole.kind is :text or template.is_number(piece.trim_start())
    }

    if fills and can_fill(parts[1..], line[size..]) { return true }
  }

  false
}

test "a short line is a complaint just if there's a way to fill the holes" {
  source =
    each(`{}`, `{}.`, `-{}1`, `{}.{}`, `{} {}`, `{}E{:text}`, `{:text}.{:text}`, `{:text}1{}é`)
  (parts, complaints) = (template.parse(source), [Pattern.parse(source)])
  var lines: List<Text> = [""]
  for _ in 0..5 {
    lines = lines.flat_map(line => Mark.all.map(mark => "{line}{mark.written}"))
    for line in lines.filter(line => line == pattern.squeeze(line)) {
      found = find_complaint(lines_of(line, []), complaints)
      expect found == if can_fill(parts, line) { line } else { none }
    }
  }
}

test "a complaint's number may have any form that a result's may" {
  number = each("-12", "+.5", "5.", "0.15D+01", "1.e-30", "2d2", "1E+", "+-1", "1.2.3", "1E2.5")
  expect (complaint_in("OVER BY {number} T", `OVER BY{} T`) is not none)
    == template.is_number(number)
}

test "a complaint isn't hidden by its likeness to an answer" {
  // With echoes turned off, it begins as the answer does.
  expect complaint_in("1650 T IS TOO MUCH\n", `{} T IS TOO MUCH`, ["1650\r"])
    == "1650 T IS TOO MUCH"

  // It follows the echo of a key that was pressed without Enter.
  expect complaint_in("YNO ROOM\n", "NO ROOM", ["Y"]) == "NO ROOM"

  // The case has the same name.
  expect complaint_in("1650\nOVERLOAD\n", "OVERLOAD", ["Overload\r", "1650\r"]) == "OVERLOAD"
}

type Terminal = echoes_line | echoes_key | echoes_nothing

test "whatever was typed, a complaint is found and the echo of an answer isn't" (
  earlier: List<Marks>,
  latest: Marks,
  said: Marks,
  terminal: Terminal,
) {
  (answer, complaint) = (pattern.squeeze(spell(latest)), pattern.squeeze(spell(said)))
  if complaint.is_empty() { return }
  (keys, echo) = match terminal {
    :echoes_line => ("{answer}\r", "{answer}\r\n")
    :echoes_key => (copy answer, copy answer)
    :echoes_nothing => ("{answer}\r", "")
  }

  typed = earlier.map(marks => "{spell(marks)}\r") + [keys]
  expect complaint_in(echo, `{:text}`, typed) is none

  // A reply that's just the answer over again is what an echo is.
  if terminal is :echoes_nothing and complaint == answer { return }
  expect complaint_in("{echo}{complaint}\r\n", complaint, typed) == complaint
}
