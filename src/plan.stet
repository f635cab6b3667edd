// Turns a case into its steps before anything is typed, so a bad cell never leaves it half entered.
import ./description { CaseStep, Description, Label, Stage, Step, columns_of, label_columns }
import ./items { Item }
import ./template { Mistake }

pub fn steps_for(row: Map<Text, Text>, items: [Item], description: Description) -> List<Step> {
  expect_no_twins(items)

  var typed = typed_columns(description.steps_of(none), row)
  for item in items {
    own_steps = description.steps_of(item.label.kind)
    cells = joined(row, item)
    check_item(item, own_steps, cells) catch e { fail about(item, e) }
    typed.add_all(typed_columns(own_steps, cells))
  }

  var steps = List<Step>()
  for stage in description.case { steps.append(stage_steps(stage, row, items)) }

  // These say which case it is, so nothing is lost if they aren't typed.
  typed.extend(description.case_columns())
  for stage in description.case {
    column = find_left_out(stage.steps, row, typed) else continue
    if stage.each is some(kind) and not items.any(item => item.label.kind == kind) {
      fail Mistake { message: "{column} is filled in, but there's no {kind} to type it for" }
    }

    fail left_out(column)
  }

  steps
}

fn stage_steps(stage: Stage, row: Map<Text, Text>, items: [Item]) -> List<Step> {
  kind = stage.each else return fill(stage.steps, row, none)
  var steps = List<Step>()
  for item in items {
    if item.label.kind != kind { continue }
    filled = fill(stage.steps, joined(row, item), item.label) catch e { fail about(item, e) }
    steps.append(filled)
  }

  steps
}

fn fill(case_steps: [CaseStep], cells: Map<Text, Text>, item: Label?) -> List<Step> {
  var steps = List<Step>()
  for step in case_steps {
    if is_skipped(step, cells) { continue }
    steps.push(Step { at: step.at, keys: step.keys.fill(cells), shows: step.shows, item })
  }

  steps
}

// The cells that a block may name.
fn joined(row: Map<Text, Text>, item: Item) -> Map<Text, Text> {
  var cells = row
  for column, cell in item.cells { cells[column] = cell }
  cells
}

fn is_skipped(step: CaseStep, cells: Map<Text, Text>) -> Bool {
  step.only_if is some(column) and cells[column].is_empty()
}

fn typed_columns(steps: [CaseStep], cells: Map<Text, Text>) -> Set<Text> {
  var typed = Set<Text>()
  for step in steps {
    if not is_skipped(step, cells) { typed.extend(step.keys.columns()) }
  }

  typed
}

fn expect_no_twins(items: [Item]) {
  var loads = Map<(Text, Text), Text>()
  for item in items {
    if loads.put((item.label.kind, item.label.name), item.label.load) is some(earlier) {
      fail about(item, Mistake { message: "the case already has it from load {earlier}" })
    }
  }
}

// `steps` are those of all the blocks of its kind.
fn check_item(item: Item, steps: [CaseStep], cells: Map<Text, Text>) {
  used = columns_of(steps)
  for column, cell in item.cells {
    if not cell.is_empty() and not used.has(column) and not label_columns.has(column) {
      fail Mistake { message: "{column} is filled in, but no block of its kind uses it" }
    }
  }

  typed = typed_columns(steps, cells).union(Set.of(label_columns))
  if find_left_out(steps, item.cells, typed) is some(column) { fail left_out(column) }
  if steps.all(step => is_skipped(step, cells)) {
    fail Mistake { message: "blank cells skip all of its steps" }
  }
}

// Returns a column of `row` that's filled in, and that one of the steps should have typed.
fn find_left_out(steps: [CaseStep], row: Map<Text, Text>, typed: Set<Text>) -> Text? {
  columns = steps.flat_map(step => step.keys.columns())
  columns.first_where(
    column => row.get(column) is some(cell) and not cell.is_empty() and not typed.has(column)
  )
}

fn left_out(column: Str) -> Mistake {
  Mistake { message: "{column} is filled in, but a blank cell skips the step that types it" }
}

fn about(item: Item, mistake: Mistake) -> Mistake {
  Mistake { message: "{item.label.describe()}: {mistake.message}" }
}
