import ./calculator { Calculator }
import ./fake_calculator { FakeCalculator }
import ./items
import ./operator
import ./samples { loads_source, new_session }

with Calculator = FakeCalculator.new()

const item_table = "load,kind,item,t,vcg,tank_no,pct,notes\nL,weight,Hold,700,4,,,dry"

// One case, which has a weight and no tank. The description also has a standing answer that's never
// needed.
data Inputs {
  source: Text = loads_source.utf8_lossy()
    .replace(`"prompts": {`, `"prompts": { "sure": "SURE?",`)
    .replace(`"standing_answers": {`, `"standing_answers": { "sure": "Y<enter>",`),
  cases: Text = "case,loads,notes\nA,L,yes",
  items: Text = item_table,
}

fn Inputs.edited(self, from: Str, to: Str) -> Inputs {
  expect @source.contains(from)
  Inputs { ..self, source: @source.replace(from, to) }
}

fn Inputs.parsed(self) -> (Case, Description) {
  described = description.parse(@source)
  (cases.parse(@cases, described, items.parse(@items, described))[0], described)
}

fn is_kept(before: Inputs, after: Inputs) -> Bool {
  (case, described) = before.parsed()
  var talk = new_session(described)
  expect operator.run_case(edit talk, case, 1) is :finished(_)
  talk.stop()

  (edited_case, edited) = after.parsed()
  Grounds.of(case, described, talk.recorder.evidence).results_for(edited_case, edited) is not none
}

test "a standing answer can be added, but not changed or removed, even if the case never met it" {
  without = Inputs {}.edited(`"sure": "Y<enter>",`, "")
  expect is_kept(without, Inputs {}) and not is_kept(Inputs {}, without)
  expect not is_kept(Inputs {}, Inputs {}.edited(`"sure": "Y`, `"sure": "N`))
}

test "a standing answer's prompt can be renamed or reworded, but not both" {
  renamed = Inputs {}.edited(`"sure"`, `"certain"`)
  expect is_kept(Inputs {}, renamed)
    and is_kept(Inputs {}, Inputs {}.edited("SURE?", `SURE{:text}`))
  expect not is_kept(Inputs {}, renamed.edited("SURE?", "QUITE SURE?"))
}

// Adds the column `sea` to the table of cases, or else to that of items.
fn Inputs.with_sea(self, cell: Str, is_in_cases: Bool) -> Inputs {
  var wider = copy self
  edit table = if is_in_cases { wider.cases } else { wider.items }
  table = "sea,{table.replace("\n", "\n{cell},")}"
  wider
}

// With a cell in `sea`, this types the same keys as the usual description.
fn only_at_sea() -> Inputs {
  Inputs {}.edited(`"{vcg}<enter>"`, `"{vcg}<enter>", "if": "sea"`)
}

test "a column can come or go in either table, just if the case's cell in it is blank" {
  is_in_cases = each(true, false)
  skipped = `{ "at": "height", "type": "{sea}<enter>", "if": "sea" }, { "at": "height"`
  blank = Inputs {}.edited(`{ "at": "height"`, skipped).with_sea("", is_in_cases)
  expect is_kept(Inputs {}, blank) and is_kept(blank, Inputs {})

  filled = only_at_sea().with_sea("yes", is_in_cases)
  expect not is_kept(Inputs {}, filled) and not is_kept(filled, Inputs {})
}

test "a filled column can come into use or go out of it, just if its cell stays the same" {
  is_in_cases = each(true, false)
  cell = each("yes", "no")
  ignored = Inputs {}.edited(`["notes"]`, `["notes", "sea"]`).with_sea("yes", is_in_cases)
  used = only_at_sea().with_sea(cell, is_in_cases)
  expect is_kept(ignored, used) == (cell == "yes") and is_kept(used, ignored) == (cell == "yes")
}

test "a row that's changed isn't kept, though it has the same keys" {
  changed = each(
    Inputs { cases: "case,loads\nA,L;" },
    Inputs { items: item_table.replace("Hold", "Hatch") },
    Inputs { cases: "case,loads\nA,M", items: item_table.replace("L,", "M,") },
  )
  expect not is_kept(Inputs {}, changed)
}

test "an ignored cell can change" {
  expect is_kept(
    Inputs {},
    Inputs { cases: "case,loads\nA,L", items: item_table.replace("dry", "wet") },
  )
}

test "a case that can no longer be typed isn't kept" {
  expect not is_kept(Inputs {}, Inputs {}.edited(`{case:text}`, `{case}`))
}
