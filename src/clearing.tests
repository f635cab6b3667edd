import ./samples { lines_of }

fn doubt_in(output: Str, shows: [Text], typed: [Text] = []) -> Text? {
  find_doubt(lines_of(output, typed), shows.map(source => Pattern.parse(source)))
}

test "a count has to be zero" {
  shows: List<Text> = ["CLEARED", each(`ITEMS {}`, `ITEMS {count}`)]
  expect doubt_in("CLEARED\nITEMS {each("0", "00", "-.0", "0.00D+01")}", shows) is none
  count = each("1", "10", "-1", "0.01", "1E-30")
  expect doubt_in("CLEARED\nITEMS {count}", shows) == "ITEMS {count}"
}

test "every count has to be, on every line" {
  shows: List<Text> = [`{} WEIGHTS, {} TANKS`]
  expect doubt_in("0 WEIGHTS, 0 TANKS\n0 WEIGHTS, 2 TANKS", shows) == "0 WEIGHTS, 2 TANKS"
}

test "a line with other figures contradicts a confirmation, before it or after it" {
  (confirmation, other) = each(
    ("ITEMS 0", "ITEMS 1"),
    ("ITEMS 0", "ITEMS 1,200"),
    ("LOAD = 0.0 T", "LOAD =-.12E+02 T"),
    ("DISPLACEMENT 2000 T", "DISPLACEMENT 2012 T"),
  )
  output = each("{confirmation}\n{other}\nMENU?", "{other}\nOK\n{confirmation}")
  expect doubt_in(output, [copy confirmation]) == other
}

test "other lines don't" {
  expect doubt_in("ITEMS\n-----\nITEMS 0\nITEMS  0\n3 ITEMS REMOVED", ["ITEMS 0"]) is none
  expect doubt_in("TANK 1: 0\nTANK 2: 0", ["TANK 1: 0", `TANK 2: {}`]) is none
  expect doubt_in("5\n0", [`{}`], ["5\r"]) is none
}

test "a contradiction isn't hidden by its likeness to an answer" {
  expect doubt_in("C\nITEMS 0\nITEMS 1", ["ITEMS 0"], ["items 1\r", "C\r"]) == "ITEMS 1"
}
