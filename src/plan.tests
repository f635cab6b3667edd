import ./keys { Keys }

type Column = hold | deck | ice
data DrawnStep { types: Column?, only_if: Column? }

fn DrawnStep.step(self) -> CaseStep {
  source = if @types is some(column) { "\{{column.name}:text}" } else { "Y" }
  only_if = @only_if.map(column => copy column.name)
  CaseStep { at: "menu", keys: Keys.parse(source), shows: [], only_if }
}

test "whatever the steps, a row is only typed if no cell that's meant to be is left out" (
  drawn: List<DrawnStep>,
  filled: List<Column>,
) {
  var row = Map<Text, Text>()
  for column in Column.all {
    if drawn.any(step => step.types == column or step.only_if == column) {
      row[column.name] = if filled.has(column) { column.name } else { "" }
    }
  }

  steps = steps_for(row, drawn.map(step => step.step())) catch _ {
    expect row.any((_, cell) => cell.is_empty())
    return
  }

  for column in filled {
    if drawn.any(step => step.types == column) {
      expect steps.any(step => step.keys == column.name)
    }
  }
}
