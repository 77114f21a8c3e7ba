// What makes a child a named field, as in <field name="qty">5</field>. It has no children, and its
// key is @name, or else is @key or @k and one of those names comes back in its kind. That attribute
// is called `named_by` wherever it's kept.
import ./coverage { Covers }
import ./document { Document, Id }
import ./fields {
  Field, Kind, Table, can_be_key, holds, is_eligible, is_of_kind, is_table_of, kind_of,
}
import ./given_key { GivenKey }
import ./labels { Label }
import ./survey { KindView }

pub const by_name: Field = :attribute("name")
pub const name_attributes: List<Text> = ["name", "key", "k"]

// The attributes that can hold a named field's value in place of its text.
pub const value_attributes: List<Text> = ["value", "val", "v", "content"]

pub fn is_value_attribute(field: Field) -> Bool {
  field is :attribute(name) and value_attributes.has(name)
}

pub spec fn is_named(tree: Document, labels: [Label?], id: Id) -> Bool {
  id < min(tree.size(), labels.size)
    and tree.children(id).is_empty()
    and labels[id] is some(label)
    and label.named_by is not none
}

pub fn is_named_field(tree: Document, labels: [Label?], id: Id) -> Bool {
  claim result == is_named(tree, labels, id)

  tree.children(id).is_empty() and labels[id] is some(label) and label.named_by is not none
}

// Returns a named field's name, or none for any other element.
pub fn field_name(tree: Document, labels: [Label?], id: Id) -> Str? {
  if not is_named_field(tree, labels, id) { return none }
  (try labels[id]).value[..]
}

// @name makes named fields whether or not a name comes back.
fn always_names(by: Str) -> Bool { by == "name" }

pub fn named_by_discovered_key(field: Field, comes_back: Bool) -> Text? {
  :attribute(by) = field else return none
  if always_names(by) or comes_back { by } else { none }
}

// `value` is the record's whole key.
pub fn named_by_given_key(
  tree: Document,
  id: Id,
  key: GivenKey,
  value: Text?,
  reused: Reused,
) -> Text? {
  by = try key.name_attribute()
  if value is none or tree.content(id).attributes.get(by) != value { return none }
  if always_names(by) or reused.has((try kind_of(tree, id), by)) { by } else { none }
}

// Two elements that have no children have the same name in this attribute.
spec fn share_a_name(tree: Document, a: Id, b: Id, by: Str) -> Bool {
  a < tree.size()
    and b < tree.size()
    and a != b
    and tree.children(a).is_empty()
    and tree.children(b).is_empty()
    and tree.content(a).attributes.get(by) is some(name)
    and tree.content(b).attributes.get(by) == name
}

// Says whether a name comes back among these elements. Discovery asks that of the records that no
// given key covers, and a given key asks it of their whole kind.
fn reuses_a_name(tree: Document, ids: [Id], by: Str) -> Bool {
  claim result or every a in ids {
    every b in ids { not share_a_name(tree, a, b, by) }
  }

  var holders = Map<Str, Id>()
  for at, id in ids {
    invariant every done in ids[..at] {
      done < tree.size()
        and if tree.children(done).is_empty()
            and tree.content(done).attributes.get(by) is some(held) {
              holders.get(held[..]) == done
            }
    }

    if not tree.children(id).is_empty() { continue }
    name = tree.content(id).attributes.get(by) else continue
    if holders.get_or_insert(name[..], id) != id { return true }
  }

  false
}

// The kinds in which a name comes back in either export, each with the attribute that holds it.
pub type Reused = Set<(Kind, Text)>

// Only looks at a @key or a @k that's the whole of a given key.
pub fn reused_names(keys: [GivenKey], trees: [read Document]) -> Reused {
  var reused: Reused = Set()
  for by in Set.of(keys.filter_map(key => key.name_attribute())) {
    if always_names(by) { continue }
    for tree in trees {
      var holders = Map<Kind, List<Id>>()
      for id, element in tree.elements {
        if not element.content.attributes.has(by) { continue }
        holders.get_or_insert(kind_of(tree, id) else continue, []).push(id)
      }

      for kind, ids in holders {
        if reuses_a_name(tree, ids, by) { reused.add((kind, by)) }
      }
    }
  }

  reused
}

// Two elements of this kind that have no children have the same name in this attribute.
pub spec fn name_comes_back(tree: Document, kind: Kind, by: Text, covers: Covers) -> Bool {
  opaque
  any a in 0..tree.size() {
    any b in 0..a {
      is_of_kind(tree, a, kind, covers)
        and is_of_kind(tree, b, kind, covers)
        and tree.children(a).is_empty()
        and tree.children(b).is_empty()
        and tree.content(a).attributes.get(by) is some(name)
        and tree.content(b).attributes.get(by) == name
    }
  }
}

// @name, @key or @k could be this kind's key, and one of its names comes back.
pub spec fn are_columns(
  kind: Kind,
  before: Document,
  was: Table,
  after: Document,
  now: Table,
  old_covers: Covers,
  new_covers: Covers,
) -> Bool {
  any by in name_attributes {
    is_eligible(:attribute(by), was, now)
      and (name_comes_back(before, kind, by, old_covers)
        or name_comes_back(after, kind, by, new_covers))
  }
}

// Lists the attributes that could be a kind's key, and in which a name comes back.
pub fn column_namers(was: KindView, now: KindView) -> List<Text> {
  name_attributes.filter(
    by => can_be_key(:attribute(by), was.table, now.table)
      and (comes_back_in(was, by) or comes_back_in(now, by))
  )
}

fn comes_back_in(view: KindView, by: Text) -> Bool {
  claim every kind: Kind {
    if is_table_of(view.table, view.tree, kind, view.layout)
        and name_comes_back(view.tree, kind, by, view.layout.covers) {
      result
    }
  }

  holders = view.table.column(:attribute(by)).map(cell => cell.record)
  prove every kind: Kind {
    if is_table_of(view.table, view.tree, kind, view.layout) {
      every id in 0..view.tree.size() {
        if is_of_kind(view.tree, id, kind, view.layout.covers)
            and view.tree.content(id).attributes.get(by) is some(name) {
          holds(view.tree, id, :attribute(by), name, view.layout) and holders.has(id)
        }
      }
    }
  }

  reuses_a_name(view.tree, holders, by)
}
