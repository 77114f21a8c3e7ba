// Discovers which field identifies each kind of repeated element, where no given key does.
part proofs/keys

import ./candidates { Candidate, Namesakes, choose, namesakes_in }
import ./coverage { Covers, Given, are_distinct }
import ./document { Document, Id }
import ./fields {
  Cell, Field, Kind, Layout, NamedBy, Table, add_kinds, has_no_clash, holds, is_of_kind,
  is_table_of, table_in, tables_of,
}
import ./labels { DiscoveredKey, Label, Origin, given_label, given_labels, tell_siblings_apart }
import ./named_fields { are_columns, by_name, is_value_attribute, named_by_discovered_key }
import ./renames { Tables }
import ./row_numbers { are_trusted, trusted_labels }
import ./survey { KindView, Survey }

// The labels are indexed by Id.
pub data Discovery {
  repeated: Set<Kind>,
  named_by: NamedBy,  // Only the kinds whose named fields may be their parents' keys.
  keys: Map<Kind, Field>,
  old_labels: List<Label?>,
  new_labels: List<Label?>,
}

pub spec fn Discovery.layout(self, covers: Covers) -> Layout {
  Layout { named_by: @named_by, covers }
}

// A row number only names its record, so this is all that the matching gets to see.
pub fn Discovery.without_row_numbers(self, before: Document, after: Document) -> Discovery {
  claim are_trusted(before, @old_labels, result.old_labels)
  claim are_trusted(after, @new_labels, result.new_labels)

  Discovery {
    repeated: @repeated,
    named_by: @named_by,
    keys: @keys,
    old_labels: trusted_labels(before, @old_labels),
    new_labels: trusted_labels(after, @new_labels),
  }
}

// No two siblings of this kind have the same value in the field, and none has two values in it.
pub spec fn is_key_in(tree: Document, kind: Kind, field: Field, layout: Layout) -> Bool {
  opaque
  every a in 0..tree.size() {
    every b in 0..tree.size() {
      if is_of_kind(tree, a, kind, layout.covers)
          and is_of_kind(tree, b, kind, layout.covers)
          and tree.parent(a) == tree.parent(b) {
        every x: Str {
          every y: Str {
            if holds(tree, a, field, x, layout) and holds(tree, b, field, y, layout) {
              (x == y) == (a == b)
            }
          }
        }
      }
    }
  }
}

// A record that no given key covers has a label just if it has a value in its kind's key, and the
// label is that value.
pub spec fn are_labels_of(
  tree: Document,
  labels: [Label?],
  keys: Map<Kind, Field>,
  layout: Layout,
) -> Bool {
  opaque
  labels.size == tree.size() and every id in 0..tree.size() {
    key = key_for(tree, id, keys)
    if layout.covers.get(id) is some(cover) {
      labels[id] == given_label(cover)
    } else if labels[id] is some(label) {
      key is some(field)
        and is_discovered_in(label, field)
        and holds(tree, id, field, label.value, layout)
    } else if key is some(field) {
      every value: Str { not holds(tree, id, field, value, layout) }
    }
  }
}

// Only the key's own attribute can name a field, and @name always does.
spec fn is_discovered_in(label: Label, field: Field) -> Bool {
  label.given() is none and label.field() == field and match label.named_by {
    some(by) => field == :attribute(by)
    none => field != by_name
  }
}

spec fn key_for(tree: Document, id: Id, keys: Map<Kind, Field>) -> Field? {
  if id >= tree.size() { return none }
  parent = try tree.parent(id)
  try keys.get(Kind { parent: tree.name(parent), name: tree.name(id) })
}

fn has_leaf(view: KindView) -> Bool {
  view.table.records.any(id => view.tree.children(id).is_empty())
}

// The records that have these cells were labeled with their values, and no others were touched.
spec fn are_relabeled(was: [Label?], now: [Label?], cells: [Cell], field: Field) -> Bool {
  now.size == was.size and every id in 0..now.size {
    if cells.any(cell => cell.record == id) {
      now[id] is some(label)
        and is_discovered_in(label, field)
        and any cell in cells { cell.record == id and cell.value == label.value }
    } else {
      now[id] == was[id]
    }
  }
}

fn label_records(edit labels: [Label?], table: Table, key: Candidate) {
  claim are_relabeled(old labels, labels, table.column(key.field), key.field)

  origin = Origin.discovered(Frozen.of(DiscoveredKey {
    field: key.field,
    is_certain: key.is_certain(),
    is_row_number: key.is_row_number,
  }))

  named_by = named_by_discovered_key(key.field, key.name_comes_back)
  for cell in table.column(key.field) {
    value = cell.value else panic("each cell of a key has a value")
    labels[cell.record] = Label { origin, value, named_by }
  }
}

// A parent's key is chosen before its children's, but it takes their key to tell that they're named
// fields. So once some turn up, the keys are chosen again.
pub fn discover(before: Document, after: Document, given: Given = Given {}) -> Discovery {
  proved require are_distinct(before, given.old_covers) and are_distinct(after, given.new_covers)
  claim every kind, field in result.keys {
    is_key_in(before, kind, field, result.layout(given.old_covers))
      and is_key_in(after, kind, field, result.layout(given.new_covers))
  }

  claim are_labels_of(before, result.old_labels, result.keys, result.layout(given.old_covers))
  claim are_labels_of(after, result.new_labels, result.keys, result.layout(given.new_covers))
  claim tell_siblings_apart(before, result.old_labels)
  claim tell_siblings_apart(after, result.new_labels)

  // Rule 8.
  claim every kind, field in result.keys {
    if is_value_attribute(field) {
      not are_columns(
        kind,
        before,
        table_in(tables_of(before, result.layout(given.old_covers)), kind),
        after,
        table_in(tables_of(after, result.layout(given.new_covers)), kind),
        given.old_covers,
        given.new_covers,
      )
    }
  }

  var named_by: NamedBy = Map()
  loop {
    old_layout = Layout { named_by, covers: given.old_covers }
    new_layout = Layout { named_by, covers: given.new_covers }
    round = choose_keys(before, after, old_layout, new_layout)

    // True labels of a key that never repeats can't be the same for two siblings.
    proof labels_differ(before, round.found.old_labels, round.found.keys, old_layout)
    proof labels_differ(after, round.found.new_labels, round.found.keys, new_layout)
    if round.turned_up.all((kind, _) => named_by.has(kind)) { return take round.found }
    for kind, by in round.turned_up { named_by[kind] = by }
  }
}

// One choice of all the keys. `turned_up` has the named fields that the next round would lay out.
data Round { found: Discovery, turned_up: NamedBy }

fn choose_keys(before: Document, after: Document, old_layout: Layout, new_layout: Layout) -> Round {
  claim identical(result.found.named_by, old_layout.named_by)
  claim every kind, field in result.found.keys {
    is_key_in(before, kind, field, old_layout) and is_key_in(after, kind, field, new_layout)
  }

  claim are_labels_of(before, result.found.old_labels, result.found.keys, old_layout)
  claim are_labels_of(after, result.found.new_labels, result.found.keys, new_layout)
  claim every kind, field in result.found.keys {
    if is_value_attribute(field) {
      not are_columns(
        kind,
        before,
        table_in(tables_of(before, old_layout), kind),
        after,
        table_in(tables_of(after, new_layout), kind),
        old_layout.covers,
        new_layout.covers,
      )
    }
  }

  var old_tables = tables_of(before, old_layout), new_tables = tables_of(after, new_layout)
  add_kinds(edit new_tables, old_tables.keys())
  add_kinds(edit old_tables, new_tables.keys())

  survey = Survey(
    Tables { tree: before, by_kind: old_tables, layout: old_layout },
    Tables { tree: after, by_kind: new_tables, layout: new_layout },
  )
  kinds = survey.kinds()
  record_names = Set.of(kinds.filter(kind => survey.repeats(kind)).map(kind => kind.name))
  var found = Discovery {
    repeated: Set.of(
      old_tables.keys()
        .filter(kind => old_tables[kind].kind_repeats or new_tables[kind].kind_repeats)
    ),
    named_by: old_layout.named_by,
    keys: Map(),
    old_labels: given_labels(before, old_layout.covers),
    new_labels: given_labels(after, new_layout.covers),
  }

  var turned_up: NamedBy = Map()
  var by_record_name = namesakes_in(survey, found.old_labels, found.new_labels)
  for at, kind in kinds {
    invariant every later in at..kinds.size { not found.keys.has(kinds[later]) }
    invariant every keyed, field in found.keys {
      is_key_in(before, keyed, field, old_layout) and is_key_in(after, keyed, field, new_layout)
    }

    invariant are_labels_of(before, found.old_labels, found.keys, old_layout)
    invariant are_labels_of(after, found.new_labels, found.keys, new_layout)
    invariant every keyed, field in found.keys {
      if is_value_attribute(field) {
        not are_columns(
          keyed,
          before,
          table_in(old_tables, keyed),
          after,
          table_in(new_tables, keyed),
          old_layout.covers,
          new_layout.covers,
        )
      }
    }

    edit namesakes = by_record_name.get_or_insert(kind.name, Namesakes {})
    was = survey.view(survey.was, kind, found.old_labels)
    now = survey.view(survey.now, kind, found.new_labels)
    key = choose(kind, was, now, namesakes) else continue

    // Only a record has a key, so the named fields of other elements needn't be laid out.
    if named_by_discovered_key(key.field, key.name_comes_back) is some(by)
        and record_names.has(kind.parent)
        and (has_leaf(was) or has_leaf(now)) {
      turned_up[kind] = by
    }

    spec earlier = found
    spec field = key.field
    label_records(edit found.old_labels, old_tables[kind], key)
    label_records(edit found.new_labels, new_tables[kind], key)
    namesakes.keys.push_unique(key.field)
    found.keys[kind] = key.field
    proof one_more_key(
      before,
      kind,
      old_tables[kind],
      field,
      old_layout,
      earlier.keys,
      found.keys,
      earlier.old_labels,
      found.old_labels,
    )
    proof one_more_key(
      after,
      kind,
      new_tables[kind],
      field,
      new_layout,
      earlier.keys,
      found.keys,
      earlier.new_labels,
      found.new_labels,
    )
  }

  Round { found, turned_up }
}
