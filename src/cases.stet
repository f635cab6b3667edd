// The table of loading cases.
import ./description { Description, Step, columns_of, loads_column, name_column }
import ./items { Item, ItemTable }
import ./plan { steps_for, visits, wanted }
import ./sheet { Sheet }
import ./template { Mistake }

pub type Plan = steps(List<Step>) | untypable(reason: Text)

// `row` has the cells that the description uses, and `ignored` the others that are filled in.
pub data Case {
  name: Text,
  row: Map<Text, Text>,
  ignored: Map<Text, Text>,
  loads: List<Text>,
  items: List<Item>,
  plan: Plan,
}

// Its items are the rows of the loads that it names, and any steps are those for just these items.
spec fn is_built_from(case: Case, listed: [Item], description: Description) -> Bool {
  identical(case.items, case.loads.flat_map(load => listed.filter(item => item.label.load == load)))
    and if case.plan is :steps(steps) {
      visits(steps) == wanted(description.case, case.row, case.items)
    }
}

pub fn parse(table: Str, description: Description, listed: ItemTable = ItemTable {}) -> List<Case> {
  claim if succeeds {
    every case in result { is_built_from(case, listed.items, description) }
  }

  var rows = Sheet.open(table)
  used = check_header(rows, listed.header, description)
  loads = listed.items.group_by(item => item.label.load)
  prove every load: Text {
    identical(loads.get(load) else [], listed.items.filter(item => item.label.load == load))
  }

  var cases = List<Case>(), names = Set<Text>()
  while rows.next_row(used) is some(row) {
    invariant every case in cases { is_built_from(case, listed.items, description) }

    name = row[name_column]
    if name.is_empty() {
      fail Mistake { message: "row {rows.row_number()} has no case name" }
    }

    if not names.add(name) { fail Mistake { message: "two cases are called {name}" } }
    cases.push(case_for(row, rows.cells_besides(row), loads, description))
  }

  // A misspelled load would drop its weight from every case that should have it.
  named = Set.of(cases.flat_map(case => case.loads))
  if listed.items.first_where(item => not named.has(item.label.load)) is some(item) {
    fail Mistake {
      message: "no case names the load {item.label.load}, which has {item.label.name}",
    }
  }

  cases
}

// Returns the columns that are used.
fn check_header(rows: Sheet, items_header: [Text], description: Description) -> Set<Text> {
  var used = Set.of(description.case_columns()).union(columns_of(description.steps_of(none)))
  for column in columns_of(description.case_steps()) {
    match (rows.header.has(column), items_header.has(column)) {
      (true, true) => fail Mistake {
        message: "a step uses {column}, and both tables have that column",
      }
      (true, false) => _ = used.add(column)
      (false, true) => {}
      (false, false) => if not used.has(column) {
        fail Mistake { message: "a block uses {column}, and neither table has that column" }
      }
    }
  }

  for column in used { rows.expect_column(column) }
  if rows.find_unused(used, description.ignore_columns) is some(column) {
    fail Mistake { message: "no step types the column \"{column}\", and ignore_columns lacks it" }
  }

  used
}

// Without blocks, `loads` is a column like any other.
fn load_names(row: Map<Text, Text>, description: Description) -> List<Text> {
  if not description.has_blocks() { return [] }
  row[loads_column].split(';').map(name => copy name.trim()).filter(name => not name.is_empty())
}

fn case_for(
  row: Map<Text, Text>,
  ignored: Map<Text, Text>,
  loads: Map<Text, List<Item>>,
  description: Description,
) -> Case {
  claim identical(result.items, result.loads.flat_map(load => loads.get(load) else []))
  claim if result.plan is :steps(steps) {
    visits(steps) == wanted(description.case, result.row, result.items)
  }

  named = load_names(row, description)
  items = named.flat_map(load => loads.get(load) else [])
  plan = if named.first_where(load => not loads.has(load)) is some(load) {
    Plan.untypable("the load {load} has no items")
  } else {
    Plan.steps(steps_for(row, items, description)) catch e { Plan.untypable(e.message) }
  }

  Case { name: row[name_column], row, ignored, loads: named, items, plan }
}
