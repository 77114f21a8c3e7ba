part of keys

// Labeling one more kind by a column with no clash keeps the labels true.
proof fn one_more_key(
  tree: Document,
  kind: Kind,
  table: Table,
  field: Field,
  layout: Layout,
  old_keys: Map<Kind, Field>,
  keys: Map<Kind, Field>,
  was: [Label?],
  now: [Label?],
) {
  require is_table_of(table, tree, kind, layout), has_no_clash(table.column(field))
  require not old_keys.has(kind), keys.get(kind) == field
  require every other: Kind { other == kind or keys.get(other) == old_keys.get(other) }
  require are_labels_of(tree, was, old_keys, layout),
    are_relabeled(was, now, table.column(field), field)
  claim is_key_in(tree, kind, field, layout)
  claim are_labels_of(tree, now, keys, layout)

  prove every id in 0..tree.size() {
    if is_of_kind(tree, id, kind, layout.covers) { was[id] is none } else { now[id] == was[id] }
  }

  prove every id in 0..tree.size() {
    if is_of_kind(tree, id, kind, layout.covers) and now[id] is none {
      every value: Str { not holds(tree, id, field, value, layout) }
    }
  }
}

proof fn labels_differ(tree: Document, labels: [Label?], keys: Map<Kind, Field>, layout: Layout) {
  require are_labels_of(tree, labels, keys, layout)
  require every kind, field in keys { is_key_in(tree, kind, field, layout) }
  require are_distinct(tree, layout.covers)
  claim tell_siblings_apart(tree, labels)
}
