import ./samples { demo_source, loads_source }

// Returns what's wrong with the demo's description after one edit.
fn mistake_after(original: Str, edited: Str) -> Text {
  source = demo_source.utf8_lossy()
  expect source.contains(original)
  _ = parse(source.replace(original, edited)) catch e { return e.message }
  ""
}

test "the demo's description" {
  description = parse(demo_source)
  expect description.result_names() == ["displacement_t", "draft_m", "kg_m", "gm_m", "criteria"]
  expect description.escape_keys == ["Q\r", "\u{1b}\r"] and description.menus["tanks"] == "0\r"
  expect description.prompts[1].lines.size == 2
}

test "each mistake is explained" {
  expect mistake_after("escape_keys", "escapes")
    == "line 16: the name at column 3 isn't allowed here"
  expect mistake_after(`"at": "level"`, `"at": "levl"`) == `there's no prompt called "levl"`
  expect mistake_after("Q<enter>", "Q<entr>") == `escape_keys: "Q<entr>": <entr> isn't a key`
  expect mistake_after("Q<enter>", `{a}`)
    == `escape_keys: only the steps of "case" can type a column`
  expect mistake_after("-- MORE --", `{:text}`) == "more: a prompt needs some words of its own"
  expect mistake_after(`{kg_m}`, each(`{gm_m}`, `{status}`)).contains("two columns")
  expect mistake_after(`"home": "main"`, `"home": "tanks"`).contains("begin at the home menu")
  expect mistake_after(`"more": "<enter>"`, `"level": "0"`).contains("has a standing answer")
  expect mistake_after(`"ON BOARD: 0 WEIGHTS, 0 TANKS"`, "").contains("to confirm it")
  expect mistake_after(`"home"`, `"banner": ["A\nB"], "home"`)
    == `banner: "A\nB": each line needs a pattern of its own`
  expect mistake_after(`"5<enter>"`, `"5", "if": "a"`).contains(`have "if"`)
}

test "a block's results are its items', and kinds may share them" {
  description = parse(loads_source)
  expect description.kinds().keys() == ["tank", "weight"]
  expect description.item_result_names() == ["running_t", "running_gm_m"]
  expect description.result_names() == parse(demo_source).result_names()
}

const plain_step = `{"at": "main", "type": "0"}`

fn block(steps: Str, kind: Str = "tank") -> Text { "\{\"each\": \"{kind}\", \"steps\": [{steps}]}" }

// Returns what's wrong once `entries` are put first in one of the demo's lists of steps.
fn mistake_with(entries: Str, list: Str = "case") -> Text {
  mistake_after("\"{list}\": [", "\"{list}\": [{entries},")
}

test "a block is refused if it's empty, nested, out of place or partly a step" {
  expect mistake_with(block(plain_step)) == ""
  expect mistake_with(each(block(""), `{"each": "tank"}`))
    == `case: each tank: a block's "steps" can't be empty`
  expect mistake_with(block("{plain_step}, {block(plain_step, "weight")}"))
    == "case: each tank: a block can't be nested in another"
  expect mistake_with(each(block(plain_step, " "), `{"steps": []}`))
    == `case: a block needs a kind of item in "each"`
  expect mistake_with(block(plain_step.replace("main", "mian")))
    == `there's no prompt called "mian"`
  expect mistake_with(block(plain_step.replace("main", "tanks"))).contains("begin at the home menu")

  for list in ["start", "clear"] {
    expect mistake_with(block(plain_step), list)
      .starts_with("{list}: only \"case\" can have a block")
  }

  for field in [`"at": "main"`, `"type": "0"`, `"if": "t"`, `"shows": ["A"]`] {
    expect mistake_with(block(plain_step).replace(`"each"`, "{field}, \"each\""))
      == `case: each tank: a block only has "each" and "steps"`
  }
}

test "a step that lacks a field is refused, by its place" {
  list = each("start", "clear", "case")
  (step, field) = each((`{"type": "0"}`, "at"), (`{"at": "main"}`, "type"))
  expect mistake_with(step, list) == "\"{list}[0].{field}\": is needed"
  expect mistake_with(block("{plain_step}, {step}")) == "\"case[0].steps[1].{field}\": is needed"
}

fn showing(name: Str, kind: Str = "tank") -> Text {
  block(`{"at": "main", "type": "0", "shows": ["HOLDS {NAME}"]}`.replace("NAME", name), kind)
}

test "no kind has two columns of one name" {
  name = each("case", "load", "kind", "item")
  expect mistake_with(showing(name)).ends_with("each tank would have two columns called {name}")
  expect mistake_with("{showing("t")}, {showing("t")}").ends_with("two columns called t")
  expect mistake_with("{showing("t")}, {showing("t", "weight")}") == ""
  expect mistake_with("{showing("status")}, {showing("gm_m")}") == ""
}

test "no clearing step may show a text hole, even one that isn't the last" {
  (original, edited) = each(
    (`"ON BOARD: 0 WEIGHTS, 0 TANKS"`, `"CLEARED", "ITEMS {n:text}"`),
    (`"5<enter>"`, `"5<enter>", "shows": ["ITEMS {n:text}"]`),
  )
  expect mistake_after(original, edited)
    == `clear: "ITEMS {n:text}": a text hole can't confirm that it's clear. Use a number hole or `
      + `write the line out, or else move the steps to "start" and leave out "clear"`
}

test "a misspelled hole is refused" {
  expect mistake_after(`*** {:text}`, `ERROR: {:txt}`)
    == `complaints: "ERROR: {:txt}": {:txt} has a colon that isn't that of a final :text`
}

table Piece | written: Str {
  name      | "a"
  colon     | ":"
  text      | "text"
  kind      | ":text"
  capitals  | ":TEXT"
  space     | " "
}

// Each place for a pattern, as an edit to the demo's description.
const pattern_places: List<(Text, Text)> = [
  ("-- MORE --", `MORE\nX HOLE`),
  (`*** {:text}`, "X HOLE"),
  (`"home"`, `"banner": ["X HOLE"], "home"`),
  (`"at": "welcome"`, `"at": "welcome", "shows": ["X HOLE"]`),
  (`GM {gm_m} M`, "X HOLE"),
]

test "in any pattern, a hole is refused and quoted just if it has a stray colon" (
  pieces: [Piece?; 3],
) {
  hole = pattern.squeeze("\{{pieces.filter_map(piece => piece?.written).join("")}}")
  is_sound = hole.count(":") == if hole.ends_with(":text}") { 1 } else { 0 }
  for (original, edited) in pattern_places {
    mistake = mistake_after(original, edited.replace("HOLE", hole))
    expect if is_sound { mistake == "" } else { mistake.contains(": {hole} has a colon") }
  }
}

test "a damaged description is read or refused" (position: u16, new_byte: u8) {
  for sound in [demo_source, loads_source] {
    var source = copy sound
    source[Int(position) % sound.size] = new_byte
    _ = parse(source) catch _ { continue }
  }
}
