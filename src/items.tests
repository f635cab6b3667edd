import ./samples { items_header, loads_demo }

fn mistake_in(table: Str) -> Text {
  _ = parse(table, loads_demo()) catch e { return e.message }
  ""
}

test "a spreadsheet's export is accepted, and its cells are trimmed" {
  table =
    "\u{feff}item, kind,load,t,notes\r\n,,,,\r\n\"Hold 1, aft\", weight ,Grain , 700,draft\r\n"
  [item] = parse(table, loads_demo()).items else panic("there's one item")
  expect item.label == Label { load: "Grain", kind: "weight", name: "Hold 1, aft" }
  expect item.cells["t"] == "700" and not item.cells.has("notes")
}

test "every item needs a load, a name and a kind that has a block" {
  (column, row) = each(("load", " ,tank,FO1"), ("kind", "Full,,FO1"), ("item", "Full,tank,"))
  expect mistake_in("{items_header}{row},,,1,98") == "row 2 has no {column}"
  expect mistake_in(items_header.replace(column, "notes"))
    == "the table needs one column called {column}"
  expect mistake_in("{items_header}Full,Tank,FO1,,,1,98")
    == "Tank FO1 of load Full: no block has the kind Tank"
}

test "a column is refused if it comes twice, or no block uses it" {
  expect mistake_in(items_header.replace("\n", ", t\n")) == "the table needs one column called t"

  column = each("lcg", "case")
  expect mistake_in(items_header.replace("\n", ",{column}\n"))
    == "no block uses the column \"{column}\", and ignore_columns lacks it"
}

test "an ignored column is only kept for the kinds that use it" {
  described = Description { ..loads_demo(), ignore_columns: ["t", "item"] }
  table = parse("load,kind,item,t\nA,weight,Hold,700\nA,tank,FO1,294\n", described)
  expect table.items.map(item => item.cells.values().join(","))
    == ["A,weight,Hold,700", "A,tank,FO1"]
}
