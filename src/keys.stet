// Discovers which field identifies each kind of repeated element, where no given key does.
part proofs/keys

import ./counters { counters }
import ./coverage { Covers, Given, are_distinct }
import ./document { Document, Id }
import ./fields {
  Cell, Field, Kind, Layout, Named, Table, add_kinds, by_name, fields_of, has_no_clash, holds,
  is_of_kind, is_table_of, name_attributes, never_repeats, table_in, tables_of,
}
import ./hints { Hint, hint_for }
import ./labels { Label, given_label, given_labels, is_named, is_named_field, tell_siblings_apart }
import ./renames { Tables }
import ./survey { KindView, Survey }
import ./trial { Matches, Trial }

// The labels are indexed by Id.
pub data Discovery {
  repeated: Set<Kind>,
  named: Named,  // Only those whose named fields may be their parents' keys.
  keys: Map<Kind, Field>,
  old_labels: List<Label?>,
  new_labels: List<Label?>,
}

pub spec fn Discovery.layout(self, covers: Covers) -> Layout { Layout { named: @named, covers } }

// A row number only names its record, so this is all that the matching gets to see. A named field
// keeps its name even if that's a row number, since rule 7 comes first.
pub fn Discovery.without_row_numbers(self, before: Document, after: Document) -> Discovery {
  claim are_trusted(before, @old_labels, result.old_labels)
  claim are_trusted(after, @new_labels, result.new_labels)

  Discovery {
    repeated: @repeated,
    named: @named,
    keys: @keys,
    old_labels: trusted_labels(before, @old_labels),
    new_labels: trusted_labels(after, @new_labels),
  }
}

// Just the row numbers are gone, apart from those that name a named field.
pub spec fn are_trusted(tree: Document, labels: [Label?], trusted: [Label?]) -> Bool {
  trusted.size == labels.size and every id: Id {
    if id < labels.size {
      is_row_number = labels[id] is some(label) and label.is_row_number
      trusted[id]
        == if is_row_number and not is_named(tree, labels, id) { none } else { labels[id] }
    }
  }
}

fn trusted_labels(tree: Document, labels: [Label?]) -> List<Label?> {
  claim are_trusted(tree, labels, result)

  List.filled_by(labels.size, id => {
    is_row_number = labels[id] is some(label) and label.is_row_number
    if is_row_number and not is_named_field(tree, labels, id) { none } else { labels[id] }
  })
}

// No two siblings of this kind have the same value in the field, and none has two values in it.
pub spec fn is_key_in(tree: Document, kind: Kind, field: Field, layout: Layout) -> Bool {
  opaque
  every a in 0..tree.size() {
    every b in 0..tree.size() {
      if is_of_kind(tree, a, kind, layout.covers)
          and is_of_kind(tree, b, kind, layout.covers)
          and tree.parent(a) == tree.parent(b) {
        every x: Str {
          every y: Str {
            if holds(tree, a, field, x, layout) and holds(tree, b, field, y, layout) {
              (x == y) == (a == b)
            }
          }
        }
      }
    }
  }
}

// A record that no given key covers has a label just if it has a value in its kind's key, and the
// label is that value.
pub spec fn are_labels_of(
  tree: Document,
  labels: [Label?],
  keys: Map<Kind, Field>,
  layout: Layout,
) -> Bool {
  opaque
  labels.size == tree.size() and every id in 0..tree.size() {
    key = key_for(tree, id, keys)
    if layout.covers.get(id) is some(cover) {
      labels[id] == given_label(cover)
    } else if labels[id] is some(label) {
      key is some(field)
        and label.field == field
        and label.given is none
        and holds(tree, id, field, label.value, layout)
    } else if key is some(field) {
      every value: Str { not holds(tree, id, field, value, layout) }
    }
  }
}

spec fn key_for(tree: Document, id: Id, keys: Map<Kind, Field>) -> Field? {
  if id >= tree.size() { return none }
  parent = try tree.parent(id)
  try keys.get(Kind { parent: tree.name(parent), name: tree.name(id) })
}

// A key that finds this many records in both documents is no accident, whatever it's named.
const enough_records = 10

fn has_leaf(view: KindView) -> Bool {
  view.table.records.any(id => view.tree.children(id).is_empty())
}

// Says whether two of the records that have no children have the same name in this attribute.
fn reuses_a_name(view: KindView, by: Text) -> Bool {
  claim every kind: Kind {
    if is_table_of(view.table, view.tree, kind, view.layout)
        and name_comes_back(view.tree, kind, by, view.layout.covers) {
      result
    }
  }

  cells =
    view.table.column(:attribute(by)).filter(cell => view.tree.children(cell.record).is_empty())
  prove every kind: Kind {
    if is_table_of(view.table, view.tree, kind, view.layout)
        and cells.all_distinct(cell => cell.value) {
      not name_comes_back(view.tree, kind, by, view.layout.covers)
    }
  } by {
    names_differ(view.tree, kind, by, view.table, view.layout, cells)
  }

  Set.of(cells.map(cell => cell.value)).size < cells.size
}

fn value_count(tree: Document, id: Id) -> Int {
  content = tree.content(id)
  content.attributes.size + tree.children(id).size + if content.text.is_empty() { 0 } else { 1 }
}

fn values_in_common(was: KindView, old_id: Id, now: KindView, new_id: Id) -> Int {
  values = Set.of(fields_of(was.tree, old_id, was.layout))
  text = was.tree.content(old_id).text
  has_same_text = not text.is_empty() and text == now.tree.content(new_id).text
  fields_of(now.tree, new_id, now.layout).count(value => value.1 is not none and values.has(value))
    + if has_same_text { 1 } else { 0 }
}

// What would come of pairing records by a field: how many pairs there'd be, and how many of their
// `compared` other values would agree. A row number is unique too, but it pairs records that don't
// agree.
data Candidate {
  field: Field,
  hint: Hint,
  names_columns: Bool,
  is_counter: Bool,
  values: Int,  // As in Matches.
  pairs: Int,
  compared: Int,
  agreement: Int,
}

// Most fields pair the same records, so `in_common` remembers each pair's count.
fn weigh(
  kind: Kind,
  field: Field,
  namers: [Text],
  is_counter: Bool,
  was: KindView,
  now: KindView,
  matches: Matches,
  edit in_common: Map<(Id, Id), Int>,
) -> Candidate {
  var compared = 0, agreement = 0
  for (old_id, new_id) in matches.pairs {
    compared += value_count(now.tree, new_id) - 1
    agreement += in_common.get_or_insert_by(
      (old_id, new_id),
      () => values_in_common(was, old_id, now, new_id),
    ) - 1
  }

  // However the columns' names are spelled, they rank as @name does, except against each other.
  names_columns = field is :attribute(name) and namers.has(name)
  hint = hint_for(kind, if names_columns and namers.size == 1 { by_name } else { field })
  Candidate {
    field,
    hint,
    names_columns,
    is_counter,
    values: matches.values,
    pairs: matches.pairs.size,
    compared,
    agreement,
  }
}

// A field that's named as an identifier loses only to one with over twice its agreement.
fn Candidate.score(self) -> (Int, Int) {
  (@agreement * if @hint is :identifier { 2 } else { 1 }, @pairs)
}

// A record is only followed to another section if both have the same key, so that settles a tie.
fn Candidate.rank(self, namesakes: Namesakes) -> ((Int, Int), Support, Bool, Int, Bool) {
  support = namesakes.support.get(@field) else Support {}
  (@score(), support, namesakes.keys.has(@field), Int(@hint), @field is :attribute(_))
}

// Such a field would turn a reordering into edits of every record, so it's worse than no key.
fn Candidate.is_renumbered(self) -> Bool { @hint is :position and 2 * @agreement < @compared }

fn Candidate.is_named_like_an_id(self) -> Bool {
  @hint is :identifier | :reference and not @names_columns
}

fn Candidate.is_row_number(self) -> Bool { @is_counter and not @is_named_like_an_id() }
fn Candidate.is_certain(self) -> Bool { @is_named_like_an_id() or @values >= enough_records }

// A key never repeats in either document, and most of the records have it.
pub spec fn is_eligible(field: Field, was: Table, now: Table) -> Bool {
  (old_cells, new_cells) = (was.column(field), now.column(field))
  holders = old_cells.size + new_cells.size
  holders > was.records.size + now.records.size - holders
    and has_no_clash(old_cells)
    and has_no_clash(new_cells)
    and (every cell in old_cells { cell.value is not none })
    and (every cell in new_cells { cell.value is not none })
}

fn can_be_key(field: Field, was: Table, now: Table) -> Bool {
  claim result == is_eligible(field, was, now)

  (old_cells, new_cells) = (was.column(field), now.column(field))
  2 * (old_cells.size + new_cells.size) > was.records.size + now.records.size
    and [old_cells, new_cells].all(cells => cells.all(cell => cell.value is not none))
    and never_repeats(old_cells)
    and never_repeats(new_cells)
}

// Two elements of this kind that have no children have the same name in this attribute.
pub spec fn name_comes_back(tree: Document, kind: Kind, by: Text, covers: Covers) -> Bool {
  opaque
  any a in 0..tree.size() {
    any b in 0..a {
      is_of_kind(tree, a, kind, covers)
        and is_of_kind(tree, b, kind, covers)
        and tree.children(a).is_empty()
        and tree.children(b).is_empty()
        and tree.content(a).attributes.get(by) is some(name)
        and tree.content(b).attributes.get(by) == name
    }
  }
}

// @name, @key or @k could be this kind's key, and one of its names comes back.
pub spec fn are_columns(
  kind: Kind,
  before: Document,
  was: Table,
  after: Document,
  now: Table,
  old_covers: Covers,
  new_covers: Covers,
) -> Bool {
  any by in name_attributes {
    is_eligible(:attribute(by), was, now)
      and (name_comes_back(before, kind, by, old_covers)
        or name_comes_back(after, kind, by, new_covers))
  }
}

// Lists the attributes that name a dump's columns.
fn column_namers(was: KindView, now: KindView) -> List<Text> {
  name_attributes.filter(
    by => can_be_key(:attribute(by), was.table, now.table)
      and (reuses_a_name(was, by) or reuses_a_name(now, by))
  )
}

// What's known of all the kinds whose records have one name. `keys` has those chosen so far.
data Namesakes {
  counters: Set<Field> = Set(),
  support: Map<Field, Support> = Map(),
  keys: List<Field> = [],
}

// How many of those kinds a field could be the key of, and in how many no other scores better.
data Support { serves: Int = 0, leads: Int = 0 }

Support is Ordered

fn Namesakes.add_support(edit self, candidates: [Candidate]) {
  best = candidates.map(candidate => candidate.score()).max()
  for candidate in candidates {
    edit support = @support.get_or_insert(candidate.field, Support {})
    support.serves += 1
    if candidate.score() == best { support.leads += 1 }
  }
}

// Weighs those of the fields that could be the key.
fn candidates_among(
  fields: Set<Field>,
  kind: Kind,
  was: KindView,
  now: KindView,
  counters: Set<Field>,
) -> List<Candidate> {
  claim every candidate in result {
    fields.has(candidate.field)
      and has_no_clash(was.table.column(candidate.field))
      and has_no_clash(now.table.column(candidate.field))
  }

  if fields.is_empty() { return [] }
  namers = column_namers(was, now)
  var trial = Trial(was, now), candidates = List<Candidate>(), in_common = Map<(Id, Id), Int>()
  for field in fields {
    if not can_be_key(field, was.table, now.table) { continue }

    // In columns such as <field name="qty" value="5"/>, @value may well pair more of them than
    // @name does, but it would turn each edit into a removal and an addition.
    if field.is_value_attribute() and not namers.is_empty() { continue }
    matches = trial.matches(field)
    candidate = weigh(kind, field, namers, counters.has(field), was, now, matches, edit in_common)
    if not candidate.is_renumbered() { candidates.push(candidate) }
  }

  // A row number pairs each deleted row with whichever took its place, so it may well agree more.
  if candidates.any(it => it.is_named_like_an_id() and 2 * it.pairs > was.table.records.size) {
    candidates.retain(it => not it.is_row_number())
  }

  candidates
}

fn all_fields(was: KindView, now: KindView) -> List<Field> {
  was.table.columns.keys() + now.table.columns.keys()
}

// A kind that never repeats may only borrow the key of a namesake, so that a record is still known
// when it's alone under a new parent.
fn choose(kind: Kind, was: KindView, now: KindView, namesakes: Namesakes) -> Candidate? {
  claim if result is some(key) {
    has_no_clash(was.table.column(key.field)) and has_no_clash(now.table.column(key.field))
  }

  // Rule 8.
  claim if is_table_of(was.table, was.tree, kind, was.layout)
      and is_table_of(now.table, now.tree, kind, now.layout)
      and are_columns(
        kind, was.tree, was.table, now.tree, now.table, was.layout.covers, now.layout.covers,
      )
      and result is some(key) {
    not key.field.is_value_attribute()
  }

  (left, right) = (was.or_stand_in(), now.or_stand_in())
  var fields = Set.of(namesakes.keys)
  if was.layout.named.get(kind) is some(by) {
    fields = Set.of([Field.attribute(by)])  // Its parent's key may depend on that.
  } else if left.table.has_siblings or right.table.has_siblings {
    fields.extend(all_fields(left, right))
  }

  // Rule 8 holds of the kind's own records too, whatever a stand-in's are like.
  if fields.any(field => field.is_value_attribute()) and not column_namers(was, now).is_empty() {
    fields.retain(field => not field.is_value_attribute())
  }

  candidates = candidates_among(fields, kind, left, right, namesakes.counters)
  try candidates.max_by(candidate => candidate.rank(namesakes))
}

// Each section has its say before any has its key, so that their order doesn't matter.
fn namesakes_in(survey: Survey, found: Discovery) -> Map<Text, Namesakes> {
  var by_record_name = Map.of_pairs(
    counters(survey.was.by_kind, survey.now.by_kind)
      .map((name, fields) => (name, Namesakes { counters: fields }))
  )
  originals = survey.was.by_kind.keys().filter(kind => survey.original(kind) == kind)
  for name, sections in originals.group_by(kind => kind.name) {
    if sections.size < 2 or not sections.any(kind => survey.repeats(kind)) { continue }
    edit namesakes = by_record_name.get_or_insert(name, Namesakes {})
    for kind in sections {
      was = survey.view(survey.was, kind, found.old_labels).or_stand_in()
      now = survey.view(survey.now, kind, found.new_labels).or_stand_in()
      fields = Set.of(all_fields(was, now))
      namesakes.add_support(candidates_among(fields, kind, was, now, namesakes.counters))
    }
  }

  by_record_name
}

// The records that have these cells were labeled with their values, and no others were touched.
spec fn are_relabeled(was: [Label?], now: [Label?], cells: [Cell], field: Field) -> Bool {
  now.size == was.size and every id in 0..now.size {
    if cells.any(cell => cell.record == id) {
      now[id] is some(label)
        and label.field == field
        and label.given is none
        and any cell in cells { cell.record == id and cell.value == label.value }
    } else {
      now[id] == was[id]
    }
  }
}

fn label_records(edit labels: [Label?], table: Table, key: Candidate) {
  claim are_relabeled(old labels, labels, table.column(key.field), key.field)

  for cell in table.column(key.field) {
    value = cell.value else panic("each cell of a key has a value")
    labels[cell.record] = Label {
      field: key.field,
      value,
      is_certain: key.is_certain(),
      names_a_column: key.names_columns,
      is_row_number: key.is_row_number(),
    }
  }
}

// A parent's key is chosen before its children's, but it takes their key to tell that they're named
// fields. So once some turn up, the keys are chosen again.
pub fn discover(before: Document, after: Document, given: Given = Given {}) -> Discovery {
  proved require are_distinct(before, given.old_covers) and are_distinct(after, given.new_covers)
  claim every kind, field in result.keys {
    is_key_in(before, kind, field, result.layout(given.old_covers))
      and is_key_in(after, kind, field, result.layout(given.new_covers))
  }

  claim are_labels_of(before, result.old_labels, result.keys, result.layout(given.old_covers))
  claim are_labels_of(after, result.new_labels, result.keys, result.layout(given.new_covers))
  claim tell_siblings_apart(before, result.old_labels)
  claim tell_siblings_apart(after, result.new_labels)

  // Rule 8.
  claim every kind, field in result.keys {
    if field.is_value_attribute() {
      not are_columns(
        kind,
        before,
        table_in(tables_of(before, result.layout(given.old_covers)), kind),
        after,
        table_in(tables_of(after, result.layout(given.new_covers)), kind),
        given.old_covers,
        given.new_covers,
      )
    }
  }

  var named: Named = Map()
  loop {
    old_layout = Layout { named, covers: given.old_covers }
    new_layout = Layout { named, covers: given.new_covers }
    found = choose_keys(before, after, old_layout, new_layout)

    // True labels of a key that never repeats can't be the same for two siblings.
    proof labels_differ(before, found.old_labels, found.keys, old_layout)
    proof labels_differ(after, found.new_labels, found.keys, new_layout)
    if found.named.all((kind, _) => named.has(kind)) { return Discovery { ..found, named } }
    for kind, by in found.named { named[kind] = by }
  }
}

fn choose_keys(
  before: Document,
  after: Document,
  old_layout: Layout,
  new_layout: Layout,
) -> Discovery {
  claim every kind, field in result.keys {
    is_key_in(before, kind, field, old_layout) and is_key_in(after, kind, field, new_layout)
  }

  claim are_labels_of(before, result.old_labels, result.keys, old_layout)
  claim are_labels_of(after, result.new_labels, result.keys, new_layout)
  claim every kind, field in result.keys {
    if field.is_value_attribute() {
      not are_columns(
        kind,
        before,
        table_in(tables_of(before, old_layout), kind),
        after,
        table_in(tables_of(after, new_layout), kind),
        old_layout.covers,
        new_layout.covers,
      )
    }
  }

  var old_tables = tables_of(before, old_layout), new_tables = tables_of(after, new_layout)
  add_kinds(edit new_tables, old_tables.keys())
  add_kinds(edit old_tables, new_tables.keys())

  survey = Survey(
    Tables { tree: before, by_kind: old_tables, layout: old_layout },
    Tables { tree: after, by_kind: new_tables, layout: new_layout },
  )
  kinds = survey.kinds()
  record_names = Set.of(kinds.filter(kind => survey.repeats(kind)).map(kind => kind.name))
  var found = Discovery {
    repeated: Set.of(
      old_tables.keys()
        .filter(kind => old_tables[kind].kind_repeats or new_tables[kind].kind_repeats)
    ),
    named: Map(),
    keys: Map(),
    old_labels: given_labels(before, old_layout.covers),
    new_labels: given_labels(after, new_layout.covers),
  }

  var by_record_name = namesakes_in(survey, found)
  for at, kind in kinds {
    invariant every later in at..kinds.size { not found.keys.has(kinds[later]) }
    invariant every keyed, field in found.keys {
      is_key_in(before, keyed, field, old_layout) and is_key_in(after, keyed, field, new_layout)
    }

    invariant are_labels_of(before, found.old_labels, found.keys, old_layout)
    invariant are_labels_of(after, found.new_labels, found.keys, new_layout)
    invariant every keyed, field in found.keys {
      if field.is_value_attribute() {
        not are_columns(
          keyed,
          before,
          table_in(old_tables, keyed),
          after,
          table_in(new_tables, keyed),
          old_layout.covers,
          new_layout.covers,
        )
      }
    }

    edit namesakes = by_record_name.get_or_insert(kind.name, Namesakes {})
    was = survey.view(survey.was, kind, found.old_labels)
    now = survey.view(survey.now, kind, found.new_labels)
    key = choose(kind, was, now, namesakes) else continue
    if key.field is :attribute(by)
        and (key.field == by_name or key.names_columns)
        and record_names.has(kind.parent)
        and (has_leaf(was) or has_leaf(now)) {
      found.named[kind] = by
    }

    spec earlier = found
    spec field = key.field
    label_records(edit found.old_labels, old_tables[kind], key)
    label_records(edit found.new_labels, new_tables[kind], key)
    namesakes.keys.push_unique(key.field)
    found.keys[kind] = key.field
    proof one_more_key(
      before,
      kind,
      old_tables[kind],
      field,
      old_layout,
      earlier.keys,
      found.keys,
      earlier.old_labels,
      found.old_labels,
    )
    proof one_more_key(
      after,
      kind,
      new_tables[kind],
      field,
      new_layout,
      earlier.keys,
      found.keys,
      earlier.new_labels,
      found.new_labels,
    )
  }

  found
}
