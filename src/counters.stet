// Finds the fields that only count the records. Unless it's named like an identifier, such a field
// is a row number, which says where a record is and not which one it is.
import ./fields { Cell, Field, Kind, Table }

// Maps each name to the fields that count its records under every parent, in both exports. Ids that
// happen to start at 1 in one section are no counter if they go on in another.
pub fn counters(
  old_tables: Map<Kind, Table>,
  new_tables: Map<Kind, Table>,
) -> Map<Text, Set<Field>> {
  var by_name = Map<Text, Set<Field>>()
  narrow(edit by_name, old_tables)
  narrow(edit by_name, new_tables)
  by_name
}

fn narrow(edit by_name: Map<Text, Set<Field>>, tables: Map<Kind, Table>) {
  for kind, table in tables {
    if table.records.is_empty() { continue }
    edit fields = by_name.get_or_insert_by(kind.name, () => Set.of(table.columns.keys()))
    fields.retain(field => counts_records(table, field))
  }
}

fn counts_records(table: Table, field: Field) -> Bool {
  cells = table.column(field)
  cells.size == table.records.size
    and cells.chunks_by(cell => cell.parent).all(run => counts_from(0, run) or counts_from(1, run))
}

fn counts_from(start: Int, cells: [Cell]) -> Bool {
  for at, cell in cells {
    digits = cell.value else return false
    if digits.trim().parse_digits(10) != start + at { return false }
  }

  true
}
