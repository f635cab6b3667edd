// results.csv, which has a row for every case, in the table's order, and item-results.csv, which
// has one for each item of those that finished.
import csv
import ./archive { Key }
import ./cases { Case }
import ./description { label_columns }
import ./operator { Outcome }

// A case with no outcome is still pending.
pub data Entry { case: Case, key: Key, outcome: Outcome? }

pub fn to_csv(entries: [Entry], result_names: [Text]) -> Text {
  var writer = csv.Writer.for_people(',', line_ending: :lf)
  writer.write_row(["case", "status"] + result_names + ["reason", "transcript"])
  for entry in entries {
    writer.write_cell(entry.case.name)
    writer.write_cell(status(entry.outcome))
    for name in result_names { writer.write_cell(value_of(entry.outcome, name) else "") }
    writer.write_cell(if entry.outcome is some(:set_aside(reason)) { reason } else { "" })
    writer.write_cell(if entry.outcome is none { "" } else { archive.transcript_name(entry.key) })
    writer.end_row()
  }

  writer.take_text()
}

pub fn items_to_csv(entries: [Entry], result_names: [Text]) -> Text {
  var writer = csv.Writer.for_people(',', line_ending: :lf)
  writer.write_row(["case"] + label_columns + result_names)
  for entry in entries {
    some(:finished(findings)) = entry.outcome else continue
    texts = Map.of(findings, found => ((found.item, found.name), found.text))
    for item in entry.case.items {
      label = item.label
      for cell in [entry.case.name, label.load, label.kind, label.name] { writer.write_cell(cell) }
      for name in result_names { writer.write_cell(texts.get((label, name)) else "") }
      writer.end_row()
    }
  }

  writer.take_text()
}

pub fn status(outcome: Outcome?) -> Str {
  match outcome {
    some(:finished(_)) => "finished"
    some(:set_aside(_)) => "set aside"
    none => "pending"
  }
}

// A finished case lacks a value only if a blank cell skipped the step that shows it.
fn value_of(outcome: Outcome?, name: Str) -> Text? {
  some(:finished(values)) = outcome else return none
  values.first_where(value => value.item is none and value.name == name)?.text
}
