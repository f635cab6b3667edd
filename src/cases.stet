// The table of loading cases. Each row is turned into its steps before anything is typed, so a bad
// cell never leaves a case half entered.
import csv
import ./description { CaseStep, Description, Step }
import ./template { Mistake }

pub type Plan = steps(List<Step>) | untypable(reason: Text)

// `row` has the cells that the description uses.
pub data Case { name: Text, row: Map<Text, Text>, plan: Plan }

const name_column = "case"

pub fn parse(table: Str, description: Description) -> List<Case> {
  read_cases(table, description) catch csv.ParseError(e) { fail Mistake { message: "{e}" } }
}

fn read_cases(table: Str, description: Description) -> List<Case> {
  var reader = csv.named_reader(table, ',')
  header = reader.names.map(name => copy name.trim())
  used = used_columns(description.case)
  check_header(header, used, description.ignore_columns)

  var cases = List<Case>(), names = Set<Text>()
  while reader.next() {
    // A spreadsheet may export rows that only have commas.
    if reader.row.all(cell => cell.is_blank()) { continue }

    var row = Map<Text, Text>()
    for at, column in header {
      if used.has(column) { row[column] = reader.row[at].trim() }
    }

    name = row[name_column]
    if name.is_empty() {
      fail Mistake { message: "row {reader.row_number} has no case name" }
    }

    if not names.add(name) { fail Mistake { message: "two cases are called {name}" } }
    plan = Plan.steps(steps_for(row, description.case)) catch e { Plan.untypable(e.message) }
    cases.push(Case { name, row, plan })
  }

  cases
}

fn used_columns(steps: [CaseStep]) -> Set<Text> {
  var used = Set<Text>()
  used.add(name_column)
  for step in steps {
    used.extend(step.keys.columns())
    if step.only_if is some(column) { used.add(column) }
  }

  used
}

fn check_header(header: [Text], used: Set<Text>, ignored: [Text]) {
  for column in used {
    if header.count(name => name == column) != 1 {
      fail Mistake { message: "the table needs one column called {column}" }
    }
  }

  // A column that's never typed could be a weight that's missing from every result.
  if header.first_where(column => not used.has(column) and not ignored.has(column))
      is some(column) {
    fail Mistake { message: "no step types the column \"{column}\", and ignore_columns lacks it" }
  }
}

fn steps_for(row: Map<Text, Text>, case_steps: [CaseStep]) -> List<Step> {
  var steps = List<Step>(), typed = Set<Text>(), skipped = List<Text>()
  for step in case_steps {
    if step.only_if is some(column) and row[column].is_empty() {
      skipped.append(step.keys.columns())
    } else {
      typed.extend(step.keys.columns())
      steps.push(Step { at: step.at, keys: step.keys.fill(row), shows: step.shows })
    }
  }

  for column in skipped {
    if column != name_column and not row[column].is_empty() and not typed.has(column) {
      fail Mistake {
        message: "{column} is filled in, but a blank cell skips the step that types it",
      }
    }
  }

  steps
}
