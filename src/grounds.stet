// Decides whether a finished case can be kept after an edit to the description.
import bytes { Bytes }
import ./cases { Case }
import ./description { Description }
import ./evidence { Evidence }
import ./pattern
import ./recheck
import ./steps { Finding }

// All that a finished case's results rest on, apart from the command and the working folder.
pub data Grounds {
  // The case's row, and then its items'.
  rows: List<Row>,
  standing_answers: List<StandingAnswer>,
  evidence: Evidence,
}

Grounds is Bytes { is_saved = true }

// Blank cells are left out, so a new column that's blank changes nothing.
pub data Row { used: Map<Text, Text>, ignored: Map<Text, Text> }

pub data StandingAnswer { prompt: Text, patterns: List<Text>, keys: Text }

pub fn Grounds.of(case: Case, description: Description, take evidence: Evidence) -> Grounds {
  Grounds { rows: rows_of(case), standing_answers: standing_answers_of(description), evidence }
}

// Returns the case's results as they're now described, or none if it has to be run again.
pub fn Grounds.results_for(self, case: Case, description: Description) -> List<Finding>? {
  // A case is never kept if its steps would now type other keys, or if it drew a complaint.
  claim if result is not none {
    case.plan is :steps(own)
      and recheck.has_same_keys(@evidence, own, description)
      and recheck.drew_no_complaint(@evidence, description)
  }

  :steps(planned) = case.plan else return none
  if not are_unchanged(@rows, rows_of(case)) { return none }

  standing = standing_answers_of(description)
  if not @standing_answers.all(was => standing.any(now => now.stands_for(was))) { return none }
  recheck.results(@evidence, planned, description)
}

fn rows_of(case: Case) -> List<Row> {
  [row_of(case.row, case.ignored)] + case.items.map(item => row_of(item.cells, item.ignored))
}

fn row_of(used: Map<Text, Text>, ignored: Map<Text, Text>) -> Row {
  Row { used: used.filter((_, cell) => not cell.is_empty()), ignored }
}

// A column counts if either description uses it.
fn are_unchanged(were: [Row], rows: [Row]) -> Bool {
  if were.size != rows.size { return false }
  for at, row in rows {
    if not (row.has_all(were[at].used) and were[at].has_all(row.used)) { return false }
  }

  true
}

fn Row.has_all(self, cells: Map<Text, Text>) -> Bool {
  cells.all((column, cell) => (@used.get(column) else @ignored.get(column)) == cell)
}

fn standing_answers_of(description: Description) -> List<StandingAnswer> {
  description.prompts.filter_map(prompt => StandingAnswer {
    prompt: prompt.name,
    patterns: prompt.lines.map(line => pattern.squeeze(line.source)),
    keys: try description.standing_answers.get(prompt.name),
  })
}

// Its prompt may have been renamed or reworded, but not both.
fn StandingAnswer.stands_for(self, was: StandingAnswer) -> Bool {
  @keys == was.keys and (@prompt == was.prompt or @patterns == was.patterns)
}
