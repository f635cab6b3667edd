// Turns a case into its steps before anything is typed, so a bad cell never leaves it half entered.
import ./description { CaseStep, Description, Label, Stage, Step, columns_of, label_columns }
import ./items { Item }
import ./template { Mistake }

// A step's prompt, and the item that it's for.
pub spec data Visit { at: Text, item: Label? }

pub spec fn visits(steps: [Step]) -> [Visit] {
  steps.map(step => Visit { at: step.at, item: step.item })
}

// A case goes through the stages in order. In a block, each item of its kind has one turn.
pub spec fn wanted(stages: [Stage], row: Map<Text, Text>, items: [Item]) -> [Visit] {
  stages.flat_map(stage => wanted_in(stage, row, items))
}

spec fn wanted_in(stage: Stage, row: Map<Text, Text>, items: [Item]) -> [Visit] {
  kind = stage.each else return turn(stage.steps, row, Map(), none)
  items.flat_map(item => if item.label.kind == kind {
    turn(stage.steps, row, item.cells, item.label)
  } else {
    []
  })
}

// A turn has all the steps, except those whose condition is blank.
spec fn turn(
  steps: [CaseStep],
  row: Map<Text, Text>,
  own: Map<Text, Text>,
  item: Label?,
) -> [Visit] {
  steps.flat_map(step => if is_due(step, row, own) { [Visit { at: step.at, item }] } else { [] })
}

spec fn is_due(step: CaseStep, row: Map<Text, Text>, own: Map<Text, Text>) -> Bool {
  step.only_if is not some(column) or (own.get(column) else row.get(column)) != ""
}

spec fn has_a_step_for(stage: Stage, row: Map<Text, Text>, item: Item) -> Bool {
  stage.each == item.label.kind and any step in stage.steps { is_due(step, row, item.cells) }
}

spec fn is_typed(item: Item, steps: [Step]) -> Bool {
  any step in steps { step.item == item.label }
}

spec fn has_no_strays(steps: [Step], items: [Item]) -> Bool {
  every step in steps {
    step.item is none or any item in items { step.item == item.label }
  }
}

pub fn steps_for(row: Map<Text, Text>, items: [Item], description: Description) -> List<Step> {
  claim if succeeds { visits(result) == wanted(description.case, row, items) }

  // No weight is left ashore, or loaded twice, and nothing comes aboard that the case doesn't list.
  claim if succeeds {
    every item in items { is_typed(item, result) }
  }

  claim if succeeds { has_no_twins(items) and has_no_strays(result, items) }

  expect_no_twins(items)

  var typed = typed_columns(description.steps_of(none), row)
  for at, item in items {
    invariant every checked in items[..at] {
      any stage in description.case { has_a_step_for(stage, row, checked) }
    }

    own_steps = description.steps_of(item.label.kind)
    cells = joined(row, item.cells)
    check_item(item, own_steps, cells) catch e { fail about(item, e) }
    prove any step in own_steps { is_due(step, row, item.cells) }
    prove any stage in description.case { has_a_step_for(stage, row, item) }
    typed.add_all(typed_columns(own_steps, cells))
  }

  var steps = List<Step>()
  for at, stage in description.case {
    invariant has_no_strays(steps, items)
    invariant every item in items {
      every done in description.case[..at] {
        if has_a_step_for(done, row, item) { is_typed(item, steps) }
      }
    }

    steps.append(stage_steps(stage, row, items))
  }

  // These say which case it is, so nothing is lost if they aren't typed.
  typed.extend(description.case_columns())
  for stage in description.case {
    column = find_left_out(stage.steps, row, typed) else continue
    if stage.each is some(kind) and not items.any(item => item.label.kind == kind) {
      fail Mistake { message: "{column} is filled in, but there's no {kind} to type it for" }
    }

    fail left_out(column)
  }

  steps
}

fn stage_steps(stage: Stage, row: Map<Text, Text>, items: [Item]) -> List<Step> {
  claim if succeeds { visits(result) == wanted_in(stage, row, items) }
  claim if succeeds { has_no_strays(result, items) }
  claim if succeeds {
    every item in items {
      if has_a_step_for(stage, row, item) { is_typed(item, result) }
    }
  }

  kind = stage.each else return fill(stage.steps, row, Map(), none)
  var steps = List<Step>()
  for item in items {
    if item.label.kind != kind { continue }
    filled = fill(stage.steps, row, item.cells, item.label) catch e { fail about(item, e) }
    steps.append(filled)
  }

  steps
}

// `own` has the cells of `item`.
fn fill(
  case_steps: [CaseStep],
  row: Map<Text, Text>,
  own: Map<Text, Text>,
  item: Label?,
) -> List<Step> {
  claim if succeeds { visits(result) == turn(case_steps, row, own, item) }
  claim if succeeds {
    every step in result { step.item == item }
  }

  claim if succeeds and any step in case_steps { is_due(step, row, own) } { result.size > 0 }

  cells = joined(row, own)
  var steps = List<Step>()
  for step in case_steps {
    if is_skipped(step, cells) { continue }
    steps.push(Step { at: step.at, keys: step.keys.fill(cells), shows: step.shows, item })
  }

  steps
}

// The cells that a block may name.
fn joined(row: Map<Text, Text>, own: Map<Text, Text>) -> Map<Text, Text> {
  claim every column: Text { result.get(column) == (own.get(column) else row.get(column)) }

  var cells = row
  for column, cell in own { cells[column] = cell }
  cells
}

fn is_skipped(step: CaseStep, cells: Map<Text, Text>) -> Bool {
  step.only_if is some(column) and cells[column].is_empty()
}

fn typed_columns(steps: [CaseStep], cells: Map<Text, Text>) -> Set<Text> {
  var typed = Set<Text>()
  for step in steps {
    if not is_skipped(step, cells) { typed.extend(step.keys.columns()) }
  }

  typed
}

spec fn has_no_twins(items: [Item]) -> Bool {
  every at, item in items {
    every earlier in items[..at] {
      earlier.label.kind != item.label.kind or earlier.label.name != item.label.name
    }
  }
}

fn expect_no_twins(items: [Item]) {
  claim if succeeds { has_no_twins(items) }

  var loads = Map<(Text, Text), Text>()
  for item in items {
    if loads.put((item.label.kind, item.label.name), item.label.load) is some(earlier) {
      fail about(item, Mistake { message: "the case already has it from load {earlier}" })
    }
  }
}

// `steps` are those of all the blocks of its kind.
fn check_item(item: Item, steps: [CaseStep], cells: Map<Text, Text>) {
  used = columns_of(steps)
  for column, cell in item.cells {
    if not cell.is_empty() and not used.has(column) and not label_columns.has(column) {
      fail Mistake { message: "{column} is filled in, but no block of its kind uses it" }
    }
  }

  typed = typed_columns(steps, cells).union(Set.of(label_columns))
  if find_left_out(steps, item.cells, typed) is some(column) { fail left_out(column) }
  if steps.all(step => is_skipped(step, cells)) {
    fail Mistake { message: "blank cells skip all of its steps" }
  }
}

// Returns a column of `row` that's filled in, and that one of the steps should have typed.
fn find_left_out(steps: [CaseStep], row: Map<Text, Text>, typed: Set<Text>) -> Text? {
  columns = steps.flat_map(step => step.keys.columns())
  columns.first_where(
    column => row.get(column) is some(cell) and not cell.is_empty() and not typed.has(column)
  )
}

fn left_out(column: Str) -> Mistake {
  Mistake { message: "{column} is filled in, but a blank cell skips the step that types it" }
}

fn about(item: Item, mistake: Mistake) -> Mistake {
  Mistake { message: "{item.label.describe()}: {mistake.message}" }
}
