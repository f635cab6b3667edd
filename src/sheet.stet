// One of the user's CSV tables, read a row at a time.
import csv
import ./template { Mistake }

pub type Sheet { pub readonly header: List<Text>, reader: csv.Reader }

pub fn Sheet.open(table: Str) -> Sheet {
  reader = csv.named_reader(table, ',') catch e { fail Mistake { message: "{e}" } }
  Sheet { header: reader.names.map(name => copy name.trim()), reader }
}

pub fn Sheet.expect_column(self, column: Str) {
  if @header.count(name => name == column) != 1 {
    fail Mistake { message: "the table needs one column called {column}" }
  }
}

// A column that's never typed could be a weight that's missing from every result.
pub fn Sheet.find_unused(self, used: Set<Text>, ignored: [Text]) -> Text? {
  @header.first_where(column => not used.has(column) and not ignored.has(column))
}

// Returns the next row's cells in the columns that are used, trimmed.
pub fn Sheet.next_row(edit self, used: Set<Text>) -> Map<Text, Text>? {
  loop {
    has_row = @reader.next() catch e { fail Mistake { message: "{e}" } }
    if not has_row { return none }

    // A spreadsheet may export rows that only have commas.
    if @reader.row.all(cell => cell.is_blank()) { continue }

    var row = Map<Text, Text>()
    for at, column in @header {
      if used.has(column) { row[column] = @reader.row[at].trim() }
    }

    return row
  }
}

// Returns the latest row's other cells, trimmed, without the blank ones.
pub fn Sheet.cells_besides(self, used: Map<Text, Text>) -> Map<Text, Text> {
  var others = Map<Text, Text>()
  for at, column in @header {
    cell = @reader.row[at].trim()
    if not cell.is_empty() and not used.has(column) { others[column] = cell }
  }

  others
}

// The number that a spreadsheet shows beside the latest row.
pub fn Sheet.row_number(self) -> Size { @reader.row_number }
