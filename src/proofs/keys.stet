part of keys

// Labeling one more kind by a column with no clash keeps the labels true.
proof fn one_more_key(
  tree: Document,
  kind: Kind,
  table: Table,
  field: Field,
  named: Named,
  old_keys: Map<Kind, Field>,
  keys: Map<Kind, Field>,
  was: [Label?],
  now: [Label?],
) {
  require is_table_of(table, tree, kind, named), has_no_clash(table.column(field))
  require not old_keys.has(kind), keys.get(kind) == field
  require every other: Kind { other == kind or keys.get(other) == old_keys.get(other) }
  require are_labels_of(tree, was, old_keys, named),
    are_relabeled(was, now, table.column(field), field)
  claim is_key_in(tree, kind, field, named)
  claim are_labels_of(tree, now, keys, named)

  prove every id in 0..tree.size() {
    if is_of_kind(tree, id, kind) { was[id] is none } else { now[id] == was[id] }
  }

  prove every id in 0..tree.size() {
    if is_of_kind(tree, id, kind) and now[id] is some(label) {
      label.field == field and holds(tree, id, field, label.value, named)
    }
  }

  prove every id in 0..tree.size() {
    if is_of_kind(tree, id, kind) and now[id] is none {
      every value: Str { not holds(tree, id, field, value, named) }
    }
  }
}

proof fn labels_differ(tree: Document, labels: [Label?], keys: Map<Kind, Field>, named: Named) {
  require are_labels_of(tree, labels, keys, named)
  require every kind, field in keys { is_key_in(tree, kind, field, named) }
  claim tell_siblings_apart(tree, labels)
}

proof fn names_differ(
  tree: Document,
  kind: Kind,
  by: Text,
  table: Table,
  named: Named,
  cells: [Cell],
) {
  require is_table_of(table, tree, kind, named), cells.all_distinct(cell => cell.value)
  require every cell in table.column(:attribute(by)) {
    if cell.record < tree.size() and tree.children(cell.record).is_empty() { cells.has(cell) }
  }

  claim not name_comes_back(tree, kind, by)

  prove every id in 0..tree.size() {
    if is_of_kind(tree, id, kind)
        and tree.children(id).is_empty()
        and tree.content(id).attributes.get(by) is some(name) {
      holds(tree, id, :attribute(by), name, named)
        and any cell in cells { cell.record == id and cell.value == name }
    }
  }
}
