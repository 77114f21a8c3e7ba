// A row number is a field that counts its records, and isn't named like an identifier. It says
// where a record is and not which one it is, so it may name records but never matches them.
import ./document { Document, Id }
import ./fields { Cell, Field, Kind, Table }
import ./labels { Label }
import ./named_fields { is_named, is_named_field }

// Maps each name to the fields that count its records under every parent, in both exports. Ids that
// happen to start at 1 in one section don't count records if they go on in another.
pub fn counting_fields(
  old_tables: Map<Kind, Table>,
  new_tables: Map<Kind, Table>,
) -> Map<Text, Set<Field>> {
  var by_record_name = Map<Text, Set<Field>>()
  narrow(edit by_record_name, old_tables)
  narrow(edit by_record_name, new_tables)
  by_record_name
}

fn narrow(edit by_record_name: Map<Text, Set<Field>>, tables: Map<Kind, Table>) {
  for kind, table in tables {
    if table.records.is_empty() { continue }
    edit fields = by_record_name.get_or_insert_by(kind.name, () => Set.of(table.columns.keys()))
    fields.retain(field => counts_records(table, field))
  }
}

fn counts_records(table: Table, field: Field) -> Bool {
  cells = table.column(field)
  cells.size == table.records.size
    and cells.chunks_by(cell => cell.parent).all(run => counts_from(0, run) or counts_from(1, run))
}

fn counts_from(start: Int, cells: [Cell]) -> Bool {
  for at, cell in cells {
    digits = cell.value else return false
    if digits.trim().parse_digits(10) != start + at { return false }
  }

  true
}

// Just the row numbers are gone, apart from those that name a named field.
pub spec fn are_trusted(tree: Document, labels: [Label?], trusted: [Label?]) -> Bool {
  trusted.size == labels.size and every id: Id {
    if id < labels.size {
      is_row_number = labels[id] is some(label) and label.is_row_number()
      trusted[id]
        == if is_row_number and not is_named(tree, labels, id) { none } else { labels[id] }
    }
  }
}

// A named field keeps its name even if that's a row number, since rule 7 comes first.
pub fn trusted_labels(tree: Document, labels: [Label?]) -> List<Label?> {
  claim are_trusted(tree, labels, result)

  List.filled_by(labels.size, id => {
    is_row_number = labels[id] is some(label) and label.is_row_number()
    if is_row_number and not is_named_field(tree, labels, id) { none } else { labels[id] }
  })
}
