import ./echo
import ./samples { demo, demo_source, header, items_header, loads_source }

// Returns all that would be typed for one row, or why nothing would be.
fn typed_for(row: Str) -> Text {
  [case] = parse("{header}{row}", demo()) else panic("there's one row")
  match case.plan {
    :steps(steps) => steps.map(step => echo.visible(step.keys)).join("|")
    :untypable(reason) => reason
  }
}

fn mistake_in(table: Str) -> Text {
  _ = parse(table, demo()) catch e { return e.message }
  ""
}

test "a row's cells are typed in the description's order" {
  expect typed_for("Full load, 800 ,3.5,120,9,95,10")
    == "1|Full load|2|800|3.5|2|120|9|3|1|95|3|10|0|4"
}

test "a blank cell skips the steps that depend on it" {
  expect typed_for("Light,,,,,10,") == "1|Light|3|1|10|0|4"
}

test "a row that can't be typed as it stands has no steps" {
  expect typed_for("A,,,,,,") == "fuel_pct is blank"
  expect typed_for("A,800,,,,10,") == "hold_vcg is blank"
  expect typed_for(`A,"1,200",3,,,10,`) == "hold_t isn't a number: 1,200"
  expect typed_for("A,,3.5,,,10,").starts_with("hold_vcg is filled in")
  expect typed_for("\"A\n9\",,,,,10,").starts_with("case has a line break")
}

test "a weight isn't left out because it's also the condition of another step" {
  source = demo_source
    .replace(`"{hold_t}<enter>", "if": "hold_t"`, `"{hold_t}<enter>", "if": "hold_vcg"`)
    .replace(`"{hold_vcg}<enter>", "if": "hold_t"`, `"{hold_vcg}<enter>", "if": "hold_vcg"`)
  [case] = parse("{header}A,800,,,,10,", description.parse(source)) else panic("there's one row")
  expect case.plan
    is :untypable("hold_t is filled in, but a blank cell skips the step that types it")
}

test "keys and conditions may name a column with a colon" {
  source = demo_source.replace("hold_t", "hold:1")
  [case] = parse("{header.replace("hold_t", "hold:1")}A,800,3,,,10,", description.parse(source))
    else panic("there's one row")
  expect case.plan is :steps(steps) and steps.any(step => step.keys == "800\r")
}

test "a table that doesn't fit the description is refused" {
  expect mistake_in(header.replace("deck_t", "deck")) == "the table needs one column called deck_t"
  expect mistake_in(header.replace("\n", ", deck_t\n"))
    == "the table needs one column called deck_t"
  expect mistake_in(header.replace("\n", ",ice_t\n"))
    .starts_with(`no step types the column "ice_t"`)
  expect mistake_in("{header}A,,,,,1,\nA,,,,,2,\n") == "two cases are called A"
  expect mistake_in("{header},,,,,1,\n") == "row 2 has no case name"
  expect mistake_in("{header}A,1\n").contains("line 2")
  expect mistake_in("") == "the table needs one column called case"
}

test "a spreadsheet's export is accepted" {
  table = "\u{feff}{header.replace("\n", ",notes\r\n")}A,,,,,1,,draft\r\n,,,,,,,\r\n"
  expect parse(table, demo()).map(case => case.name) == ["A"]
}

const item_rows = """
  Grain,weight,Hold 2,700,4,,
  Departure,tank,Fuel,,,1,98
  Grain,weight,Hold 1,650,3,,
  Departure,weight,Stores,20,7,,
  """

fn with_items(
  table: Str,
  listed: Str = items_header + item_rows,
  source: [u8] = loads_source,
) -> List<Case> {
  described = description.parse(source)
  parse(table, described, items.parse(listed, described))
}

// Returns the names of a case's items, or why it can't be typed.
fn items_for(loads: Str) -> Text {
  case = with_items("case,loads\nA,{loads}\nB,Grain;Departure")[0]
  if case.plan is :untypable(reason) { return reason }
  case.items.map(item => item.label.name).join("|")
}

test "a case has its loads' items, load by load and then in the table's order" {
  expect items_for("Grain;Departure") == "Hold 2|Hold 1|Fuel|Stores"
  expect items_for("; Departure ;; Grain;") == "Fuel|Stores|Hold 2|Hold 1"
  expect items_for(each("", " ; ")) == ""
}

test "a case isn't typed if it names a load that has no rows, or names one twice" {
  expect items_for("Departure; grain") == "the load grain has no items"
  expect items_for("Grain; Grain")
    == "weight Hold 2 of load Grain: the case already has it from load Grain"
}

test "tables that don't fit each other are refused" {
  (table, message) = each(
    ("case,loads\nA,Grain", "no case names the load Departure, which has Fuel"),
    ("case,loads", "no case names the load Grain, which has Hold 2"),
    ("case", "the table needs one column called loads"),
    ("case,loads,vcg", "a step uses vcg, and both tables have that column"),
  )
  expect with_items(table) fails Mistake { message }
  expect with_items("case,loads", "load,kind,item,t,vcg,pct") fails Mistake {
    message: "a block uses tank_no, and neither table has that column",
  }
}

test "a block may name either table's columns, and other steps only the cases'" {
  [case] = with_items(
    "case,loads,vcg,notes\nA,L,3.5,x",
    "load,kind,item,t,tank_no,pct,notes\nL,weight,H,700,,,y",
  ) else panic("there's one row")
  expect case.plan is :steps(steps)
    and steps.map(step => echo.visible(step.keys)).join("|") == "1|A|2|700|3.5|4|4"

  source = loads_source.replace(`{case:text}`, `{t}`)
  expect with_items("case,loads", items_header, source) fails Mistake {
    message: "the table needs one column called t",
  }

  expect with_items("case,loads,t", items_header, source) fails Mistake {
    message: "a step uses t, and both tables have that column",
  }
}

test "without blocks, the columns that items bring are like any others" {
  column = each("loads", "load", "kind", "item")
  described = description.parse(demo_source.replace("hold_vcg", column))
  table = parse("{header.replace("hold_vcg", column)}A,800,3,,,10,\nB,,3,,,10,", described)
  expect table[0].plan is :steps(_) and table[1].plan is :untypable(_)
}
