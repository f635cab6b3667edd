import ./samples { case_of, case_with }
import ./steps { Finding }

// The cells as a CSV reader gets them, with | between them.
fn rows_in(table: Str) -> List<Text> {
  var reader = csv.reader(table, ',')
  reader.read_all().map(row => row.join("|"))
}

fn row_for(outcome: Outcome?) -> Text {
  entry = Entry { case: case_of("A,,,,,0,"), key: Key("a"), outcome }
  rows_in(to_csv([entry], ["gm", "kg", "km"]))[1]
}

test "each result goes in its own column, and one whose step was skipped is blank" {
  values: List<Finding> = [
    Finding { name: "gm", text: "-0.10" },
    Finding { name: "km", text: ".5D+01" },
  ]
  expect row_for(:finished(values)) == "A|finished|-0.10||.5D+01||transcripts/a.txt"
}

test "what the calculator printed can't add a column or run as a formula" {
  expect row_for(:finished([Finding { name: "kg", text: "=1+1" }]))
    == "A|finished||'=1+1|||transcripts/a.txt"
  expect row_for(:set_aside(`NO, "A"`)) == `A|set aside||||NO, "A"|transcripts/a.txt`
}

expect row_for(none) == "A|pending|||||"

test "each item of a finished case has its own results, and the case has none of theirs" {
  case = case_with("L,tank,No 1,,,1,98\nL,weight,No 1,7,4,,\nL,weight,\"=A,B\",7,4,,")
  (tank, weight) = (case.items[0].label, case.items[1].label)
  findings: List<Finding> = [
    Finding { name: "t", text: "7", item: weight },
    Finding { name: "m", text: "=28", item: weight },
    Finding { name: "t", text: "294", item: tank },
    Finding { name: "m", text: "-1" },
  ]
  outcomes: List<Outcome?> = [:finished(findings), :set_aside("hung"), none]
  entries = outcomes.map(outcome => Entry { case: copy case, key: Key("a"), outcome })

  expect rows_in(to_csv(entries, ["t", "m"]))[1] == "A|finished||-1||transcripts/a.txt"
  expect rows_in(items_to_csv(entries, ["t", "m"])) == [
    "case|load|kind|item|t|m",
    "A|L|tank|No 1|294|",
    "A|L|weight|No 1|7|'=28",
    "A|L|weight|'=A,B||",
  ]
}
