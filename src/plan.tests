import ./keys { Keys }
import ./samples { demo }

type Column = hold | deck | ice
data DrawnStep { types: Column?, only_if: Column? }

fn DrawnStep.step(self) -> CaseStep {
  source = if @types is some(column) { "\{{column.name}:text}" } else { "Y" }
  only_if = @only_if.map(column => copy column.name)
  CaseStep { at: "menu", keys: Keys.parse(source), shows: [], only_if }
}

test "whatever the steps, a row is only typed if no cell that's meant to be is left out" (
  drawn: List<DrawnStep>,
  filled: List<Column>,
) {
  var row = Map<Text, Text>()
  for column in Column.all {
    if drawn.any(step => step.types == column or step.only_if == column) {
      row[column.name] = if filled.has(column) { column.name } else { "" }
    }
  }

  case = drawn.map(step => Stage { each: none, steps: [step.step()] })
  steps = steps_for(row, [], Description { ..demo(), case }) catch _ {
    expect row.any((_, cell) => cell.is_empty())
    return
  }

  for column in filled {
    if drawn.any(step => step.types == column) {
      expect steps.any(step => step.keys == column.name)
    }
  }
}

// Each step is its keys, or "KEYS if COLUMN".
fn stage_of(each: Text?, steps: [Str]) -> Stage {
  Stage {
    each,
    steps: steps.map(step => {
      (typed, only_if) = step.cut_text(" if ")
      CaseStep { at: "menu", keys: Keys.parse(typed), shows: [], only_if }
    }),
  }
}

fn cells_of(header: Str, row: Str) -> Map<Text, Text> {
  var cells = Map<Text, Text>()
  for at, column in header.split(',').list() { cells[column] = row.split(',').get(at) else "" }
  cells
}

fn item_of(cells: Map<Text, Text>) -> Item {
  Item { label: Label { load: cells["load"], kind: cells["kind"], name: cells["item"] }, cells }
}

// Returns all that would be typed for a case with these items, or why nothing would be.
fn typed_for(rows: [Str], density: Str = "") -> Text {
  case: List<Stage> = [
    stage_of("weight", [`W{t} if t`, `V{vcg} if t`]),
    stage_of(none, ["T"]),
    stage_of("tank", [`{item:text}={pct} if pct`]),
    stage_of("tank", [
      `{item:text}@{density} if sea`,
      `{case:text}/{loads:text}/{load:text} if sea`,
    ]),
  ]
  row = cells_of("case,loads,density", "A,L,{density}")
  listed = rows.map(cells => item_of(cells_of("load,kind,item,t,vcg,pct,sea", cells)))
  steps = steps_for(row, listed, Description { ..demo(), case }) catch e { return e.message }
  steps.map(step => step.keys).join(" ")
}

test "each item goes through a whole block before the next one begins" {
  expect typed_for(
    ["L,tank,FO,,,98", "L,weight,Hold,700,4", "M,tank,WB,,,50,y", "M,weight,Deck,9,8"],
    "1.025",
  ) == "W700 V4 W9 V8 T FO=98 WB=50 WB@1.025 A/L/M"
  expect typed_for([]) == "T"
}

test "a case can't have two items of one kind and name" {
  expect typed_for(["L,tank,FO,,,98", "L,tank,FW,,,5", "M,tank,FO,,,10"])
    == "tank FO of load M: the case already has it from load L"
  expect typed_for(["L,tank,No 1,,,98", "L,weight,No 1,7,4"]) == "W7 V4 T No 1=98"
}

test "an item that can't be typed as it stands is named, with its load" {
  (cells, reason) = each(
    ("7O0,4", "t isn't a number: 7O0"),
    ("700", "vcg is blank"),
    ("700,4\t5", "vcg has a line break or another control character"),
    (",4", "vcg is filled in, but a blank cell skips the step that types it"),
    ("", "blank cells skip all of its steps"),
    ("700,4,98", "pct is filled in, but no block of its kind uses it"),
    ("700,4,,y", "sea is filled in, but no block of its kind uses it"),
  )
  expect typed_for(["L,weight,Deck,9,8", "M,weight,Hold,{cells}"])
    == "weight Hold of load M: {reason}"
}

test "an item may skip the whole of one block, if it has steps in another" {
  expect typed_for(["L,tank,WB,,,,y"], "1") == "T WB@1 A/L/L"
}

test "a case's cell that only a block types has to be typed for some item" {
  expect typed_for(["L,weight,Hold,7,4"], "1")
    == "density is filled in, but there's no tank to type it for"
  expect typed_for(["L,tank,FO,,,98"], "1").starts_with("density is filled in, but a blank cell")
  expect typed_for(["L,tank,WB,,,98,y"]) == "tank WB of load L: density is blank"
}

type Kind = weight | tank
data DrawnStage { each: Kind?, steps: [DrawnStep; 2] }
data DrawnItem { kind: Kind, has_hold: Bool, has_deck: Bool }

// The column `ice` is the case's, and the other two are the items'.
fn DrawnStage.stage(self) -> Stage {
  kind = @each else return stage_of(none, ["Y if ice"])
  Stage { each: kind.name, steps: @steps.map(step => step.step()) }
}

test "whatever the blocks, a case is only typed if no item is left out, nor a cell that's meant to be typed" (
  stages: [DrawnStage; 3],
  drawn: [DrawnItem?; 3],
  has_ice: Bool,
) {
  var listed = List<Item>()
  for at, maybe in drawn {
    item = maybe else continue
    hold = if item.has_hold { "hold{at}" } else { "" }
    deck = if item.has_deck { "deck{at}" } else { "" }
    listed.push(
      item_of(cells_of("load,kind,item,hold,deck", "L,{item.kind.name},{at},{hold},{deck}"))
    )
  }

  row = cells_of("ice", if has_ice { "ice" } else { "" })
  described = Description { ..demo(), case: stages.map(stage => stage.stage()) }
  steps = steps_for(row, listed, described) catch _ { return }

  blocks = stages.filter(stage => stage.each is not none)
  if has_ice and blocks.any(block => block.steps.any(step => step.types == :ice)) {
    expect steps.any(step => step.keys == "ice")
  }

  for item in listed {
    own = blocks
      .filter(block => block.each?.name == item.label.kind)
      .flat_map(block => copy block.steps[..])
    expect steps.any(step => step.item == item.label)
    for column in [Column.hold, :deck] {
      cell = item.cells[column.name]
      is_only_a_condition =
        own.any(step => step.only_if == column) and own.all(step => step.types != column)
      expect cell.is_empty()
        or is_only_a_condition
        or steps.any(step => step.item == item.label and step.keys == cell)
    }
  }
}
