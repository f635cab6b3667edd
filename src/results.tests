import ./pattern { Value }
import ./samples { case_of }

// The cells as a CSV reader gets them, with | between them.
fn row_for(outcome: Outcome?) -> Text {
  entry = Entry { case: case_of("A,,,,,0,"), key: Key("a"), outcome }
  table = to_csv([entry], ["gm", "kg", "km"])
  var reader = csv.named_reader(table, ',')
  expect reader.next()
  reader.row.join("|")
}

test "each result goes in its own column, and one whose step was skipped is blank" {
  values: List<Value> = [Value { name: "gm", text: "-0.10" }, Value { name: "km", text: ".5D+01" }]
  expect row_for(:finished(values)) == "A|finished|-0.10||.5D+01||transcripts/a.txt"
}

test "what the calculator printed can't add a column or run as a formula" {
  expect row_for(:finished([Value { name: "kg", text: "=1+1" }]))
    == "A|finished||'=1+1|||transcripts/a.txt"
  expect row_for(:set_aside(`NO, "A"`)) == `A|set aside||||NO, "A"|transcripts/a.txt`
}

expect row_for(none) == "A|pending|||||"
