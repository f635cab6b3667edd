import ./samples { demo_source }

// Returns what's wrong with the demo's description after one edit.
fn mistake_after(original: Str, edited: Str) -> Text {
  source = demo_source.utf8_lossy()
  expect source.contains(original)
  _ = parse(source.replace(original, edited)) catch e { return e.message }
  ""
}

test "the demo's description" {
  description = parse(demo_source)
  expect description.result_names() == ["displacement_t", "draft_m", "kg_m", "gm_m", "criteria"]
  expect description.escape_keys == ["Q\r", "\u{1b}\r"] and description.menus["tanks"] == "0\r"
  expect description.prompts[1].lines.size == 2
}

test "each mistake is explained" {
  expect mistake_after("escape_keys", "escapes")
    == "line 16: the name at column 3 isn't allowed here"
  expect mistake_after(`"at": "level"`, `"at": "levl"`) == `there's no prompt called "levl"`
  expect mistake_after("Q<enter>", "Q<entr>") == `escape_keys: "Q<entr>": <entr> isn't a key`
  expect mistake_after("Q<enter>", `{a}`)
    == `escape_keys: only the steps of "case" can type a column`
  expect mistake_after("-- MORE --", `{:text}`) == "more: a prompt needs some words of its own"
  expect mistake_after(`{kg_m}`, each(`{gm_m}`, `{status}`)).contains("two columns")
  expect mistake_after(`"home": "main"`, `"home": "tanks"`).contains("begin at the home menu")
  expect mistake_after(`"more": "<enter>"`, `"level": "0"`).contains("has a standing answer")
  expect mistake_after(`"ON BOARD: 0 WEIGHTS, 0 TANKS"`, "").contains("to confirm it")
  expect mistake_after(`"home"`, `"banner": ["A\nB"], "home"`)
    == `banner: "A\nB": each line needs a pattern of its own`
  expect mistake_after(`"5<enter>"`, `"5", "if": "a"`).contains(`have "if"`)
}

test "no clearing step may show a text hole, even one that isn't the last" {
  (original, edited) = each(
    (`"ON BOARD: 0 WEIGHTS, 0 TANKS"`, `"CLEARED", "ITEMS {n:text}"`),
    (`"5<enter>"`, `"5<enter>", "shows": ["ITEMS {n:text}"]`),
  )
  expect mistake_after(original, edited)
    == `clear: "ITEMS {n:text}": a text hole can't confirm that it's clear. Use a number hole or `
      + `write the line out, or else move the steps to "start" and leave out "clear"`
}

test "a misspelled hole is refused" {
  expect mistake_after(`*** {:text}`, `ERROR: {:txt}`)
    == `complaints: "ERROR: {:txt}": {:txt} has a colon that isn't that of a final :text`
}

table Piece | written: Str {
  name      | "a"
  colon     | ":"
  text      | "text"
  kind      | ":text"
  capitals  | ":TEXT"
  space     | " "
}

// Each place for a pattern, as an edit to the demo's description.
const pattern_places: List<(Text, Text)> = [
  ("-- MORE --", `MORE\nX HOLE`),
  (`*** {:text}`, "X HOLE"),
  (`"home"`, `"banner": ["X HOLE"], "home"`),
  (`"at": "welcome"`, `"at": "welcome", "shows": ["X HOLE"]`),
  (`GM {gm_m} M`, "X HOLE"),
]

test "in any pattern, a hole is refused and quoted just if it has a stray colon" (
  pieces: [Piece?; 3],
) {
  hole = pattern.squeeze("\{{pieces.filter_map(piece => piece?.written).join("")}}")
  is_sound = hole.count(":") == if hole.ends_with(":text}") { 1 } else { 0 }
  for (original, edited) in pattern_places {
    mistake = mistake_after(original, edited.replace("HOLE", hole))
    expect if is_sound { mistake == "" } else { mistake.contains(": {hole} has a colon") }
  }
}

test "a damaged description is read or refused" (position: u16, new_byte: u8) {
  var source = copy demo_source
  source[Int(position) % demo_source.size] = new_byte
  _ = parse(source) catch _ { return }
}
