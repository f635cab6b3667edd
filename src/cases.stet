// The table of loading cases.
import ./description { Description, Step, columns_of, name_column }
import ./plan { steps_for }
import ./sheet { Sheet }
import ./template { Mistake }

pub type Plan = steps(List<Step>) | untypable(reason: Text)

// `row` has the cells that the description uses.
pub data Case { name: Text, row: Map<Text, Text>, plan: Plan }

pub fn parse(table: Str, description: Description) -> List<Case> {
  var rows = Sheet.open(table)
  used = Set.of(description.case_columns()).union(columns_of(description.case_steps()))
  for column in used { rows.expect_column(column) }
  if rows.find_unused(used, description.ignore_columns) is some(column) {
    fail Mistake { message: "no step types the column \"{column}\", and ignore_columns lacks it" }
  }

  var cases = List<Case>(), names = Set<Text>()
  while rows.next_row(used) is some(row) {
    name = row[name_column]
    if name.is_empty() {
      fail Mistake { message: "row {rows.row_number()} has no case name" }
    }

    if not names.add(name) { fail Mistake { message: "two cases are called {name}" } }
    plan = Plan.steps(steps_for(row, [], description)) catch e { Plan.untypable(e.message) }

    cases.push(Case { name, row, plan })
  }

  cases
}
