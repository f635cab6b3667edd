// The table of items, which lists the weights and tanks of each load.
import ./description { Description, Label, columns_of, label_columns }
import ./sheet { Sheet }
import ./template { Mistake }

// A cell of `ignore_columns` is in `ignored`, unless it's blank or a block of this kind uses it.
pub data Item { label: Label, cells: Map<Text, Text>, ignored: Map<Text, Text> = Map() }

// A batch without --items has an empty one.
pub data ItemTable { header: List<Text> = [], items: List<Item> = [] }

pub fn parse(table: Str, description: Description) -> ItemTable {
  var rows = Sheet.open(table), used = Set.of(label_columns)

  // A block's other columns have to be the cases'.
  used.add_all(columns_of(description.item_steps()).intersection(Set.of(rows.header)))
  for column in used { rows.expect_column(column) }
  if rows.find_unused(used, description.ignore_columns) is some(column) {
    fail Mistake { message: "no block uses the column \"{column}\", and ignore_columns lacks it" }
  }

  ignored = Map.of(description.kinds().keys(), kind => (kind, ignored_by(kind, description)))
  var items = List<Item>()
  while rows.next_row(used) is some(row) {
    if label_columns.first_where(column => row[column].is_empty()) is some(column) {
      fail Mistake { message: "row {rows.row_number()} has no {column}" }
    }

    label = Label { load: row["load"], kind: row["kind"], name: row["item"] }
    unread = ignored.get(label.kind)
      else fail Mistake { message: "{label.describe()}: no block has the kind {label.kind}" }
    cells = row.filter((column, _) => not unread.has(column))
    items.push(Item { label, cells, ignored: rows.cells_besides(cells) })
  }

  ItemTable { header: rows.header, items }
}

fn ignored_by(kind: Text, description: Description) -> List<Text> {
  used = columns_of(description.steps_of(kind))
  description.ignore_columns.filter(
    column => not used.has(column) and not label_columns.has(column)
  )
}
