// results.csv, which has a row for every case, in the table's order.
import csv
import ./archive { Key }
import ./cases { Case }
import ./operator { Outcome }

// A case with no outcome is still pending.
pub data Entry { case: Case, key: Key, outcome: Outcome? }

pub fn to_csv(entries: [Entry], result_names: [Text]) -> Text {
  var writer = csv.Writer.for_people(',', line_ending: :lf)
  writer.write_row(["case", "status"] + result_names + ["reason", "transcript"])
  for entry in entries {
    writer.write_cell(entry.case.name)
    writer.write_cell(status(entry.outcome))
    for name in result_names { writer.write_cell(value_of(entry.outcome, name) else "") }
    writer.write_cell(if entry.outcome is some(:set_aside(reason)) { reason } else { "" })
    writer.write_cell(if entry.outcome is none { "" } else { archive.transcript_name(entry.key) })
    writer.end_row()
  }

  writer.take_text()
}

pub fn status(outcome: Outcome?) -> Str {
  match outcome {
    some(:finished(_)) => "finished"
    some(:set_aside(_)) => "set aside"
    none => "pending"
  }
}

// A finished case lacks a value only if a blank cell skipped the step that shows it.
fn value_of(outcome: Outcome?, name: Str) -> Text? {
  some(:finished(values)) = outcome else return none
  values.first_where(value => value.name == name)?.text
}
