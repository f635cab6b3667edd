import ./samples { demo, lines_of }

fn prompt_in(output: Str, typed: [Text] = []) -> Text? {
  prompts = demo().prompts
  prompts[try recognize(lines_of(output, typed), prompts)].name
}

test "a prompt has to be the last thing printed" {
  expect prompt_in("2\r\nWEIGHT (T)? ", ["2\r"]) == "weight"
  expect prompt_in("ENTER VCG ABOVE KEEL (M)\r\n") == "height"
  expect prompt_in(each("WEIGHT (T)?\r\nSURE?", "WEIGHT (T)? WITH", "WEIGHT (T", "")) is none
}

test "menus that end alike are told apart by the line before" {
  expect prompt_in("4 COMPUTE   5 CLEAR   9 EXIT\r\nCHOICE? ") == "main"
  expect prompt_in("1 FUEL  2 FRESH WATER  3 BALLAST  0 BACK\r\n\r\nCHOICE? ") == "tanks"
  expect prompt_in(each("CHOICE? ", "1 DELETE ALL\r\nCHOICE? ")) is none
}

test "an echo isn't a prompt" {
  expect prompt_in("WEIGHT (T)?\r\n", ["WEIGHT (T)?\r"]) is none
  expect prompt_in("weight (t)?\r\nWEIGHT (T)?\r\n", ["weight  (t)?\r"]) is none
  expect prompt_in("4\r\nWEIGHT (T)?\r\n", ["WEIGHT (T)?\r", "4\r"]) is none
  expect prompt_in("WEIGHT (T)?", ["W"]) is none
  expect prompt_in("W\r\nWEIGHT (T)?", ["W"]) == "weight"
}

test "a prompt that's written over a key's echo is the calculator's own" {
  expect prompt_in("W{each("\r", "\r\u{1b}[K")}WEIGHT (T)?", ["W"]) == "weight"
}

test "the echo of a control key doesn't hide the prompt after it" {
  expect prompt_in("^CWEIGHT (T)?", ["\u{3}"]) == "weight"
  expect prompt_in("^CWEIGHT (T)?", ["\u{1b}"]) is none
}

test "a reply that fits two prompts is neither" {
  prompts = demo().prompts + [Prompt { name: "any", lines: [Pattern.parse("CHOICE?")] }]
  expect recognize(lines_of("4 COMPUTE 5 CLEAR 9 EXIT\nCHOICE?", []), prompts) is none
}

test "a result has to be printed by the calculator, with one value" {
  gm = Pattern.parse(`GM {gm} M`)
  once = Reading.values([Value { name: "gm", text: "1.5" }])
  expect read_line(lines_of("GM 1.5 M\nGM  1.5 M", []), gm) == once
  expect read_line(lines_of("GM 1.5 M\nGM 1.6 M", []), gm) == :conflicting
  expect read_line(lines_of("GM 9 M\nGM 1.5 M", ["GM 9 M\r", "4\r"]), gm) == once
  expect read_line(lines_of("GM 9 M\nGM **** M", ["GM 9 M\r", "4\r"]), gm) == :missing
}

// Escape sequences of each form, with every last character.
fn sequences() -> List<Text> {
  finals = List.filled_by(63, at => Char(u8(64 + at)))
  openings = ["[2", "[?2", "[2 ", "[2'", "[1;1;24;80$", "[?1049", ""]
  openings.flat_map(opening => finals.map(last => "\u{1b}{opening}{last}"))
}

test "whatever sequence follows a figure, it only stands if that can't have changed the row" {
  // By ECMA-48 and xterm's manual, these can erase, shift or repeat it from inside or beside it.
  changing = [
    "[2@",
    "[2J",
    "[2K",
    "[2M",
    "[2N",
    "[2O",
    "[2P",
    "[2X",
    "[2b",
    "[?2J",
    "[?2K",
    "[2 @",
    "[2 A",
    "[2'}",
    "[2'~",
    "[1;1;24;80$x",
    "[1;1;24;80$z",
    "[1;1;24;80$\{",
    "[?1049h",
    "[?1049l",
    "c",
  ]
  harmless = ["[2m", "[?2h", "[?2l", "[2n", "[2 q", "[2t"]
  for sequence in sequences() {
    seen = lines_of("GM 2345\u{1b}[2D{sequence}", [])
    lines = left_standing(seen)
    stands = read_line(lines, Pattern.parse("GM 2345")) is :values(_)
    is_prompt = ends_with(lines, Prompt { name: "gm", lines: [Pattern.parse("GM 2345")] })
    if changing.has(sequence[1..]) { expect not stands and not is_prompt }
    if harmless.has(sequence[1..]) { expect stands and is_prompt }
    expect seen.any(line => line.text == "GM 2345")
  }
}

test "a garbled line still hides an earlier prompt, and contradicts an earlier result" {
  expect prompt_in("WEIGHT (T)?\nIN POUNDS?\u{1b}[Z") is none
  expect read_line(lines_of("GM 1\nGM 2\u{1b}[Z", []), Pattern.parse(`GM {gm}`)) == :conflicting
}

test "the echo of two figures with a tab between them isn't a result" {
  pair = Pattern.parse(`{gm} {kg}`)
  expect read_line(lines_of("900\t3.5\r\nNO SOLUTION", ["900\t3.5\r"]), pair) == :missing
  expect read_line(lines_of("900\t3.5\r\n1.2 4.4", ["900\t3.5\r"]), pair)
    == :values([Value { name: "gm", text: "1.2" }, Value { name: "kg", text: "4.4" }])
}

// Each kind of key, and how Linux echoes it.
table Key        | typed: Str | echoed: Str {
  letter         | "A"        | "A"
  digit          | "1"        | "1"
  space          | " "        | " "
  accented       | "é"        | "é"
  direction_mark | "\u{200e}" | "\u{200e}"
  tab            | "\t"       | "\t"
  escape         | "\u{1b}"   | "^["
  control        | "\u{1}"    | "^A"
}

test "whatever the keys, their echo is marked, and the next line isn't" (pressed: List<Key>) {
  answer = "{pressed.map(key => key.typed).join("")}\r"

  // A calculator that does its own echoing may leave out the special keys.
  hidden = each<List<Key>>([], [:escape, :control], [:escape, :control, :tab])
  echo = pressed.filter(key => not hidden.has(key)).map(key => key.echoed).join("")
  for line in lines_of("{echo}\r\nMENU?", [answer]) {
    is_echo = line.text != "MENU?"
    expect line.may_be_echo == is_echo and line.is_bare_echo() == is_echo
  }
}
