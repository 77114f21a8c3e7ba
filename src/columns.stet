// Finds the attributes that vary down their columns. The others, such as a type beside each value,
// say nothing about which record a cell belongs to.
import ./document { Document, Id }
import ./keys { Label, field_name, is_named }

// The elements of one kind that have no children. Named fields have a column for each name.
pub data Column { parent: Str, element: Str, name: Str? }

pub data Attribute { column: Column, name: Str }

pub type Varying = Set<Attribute>

pub spec fn is_in(tree: Document, labels: [Label?], id: Id, column: Column) -> Bool {
  id < tree.size()
    and tree.children(id).is_empty()
    and tree.parent(id) is some(parent)
    and column.parent == tree.name(parent)
    and column.element == tree.name(id)
    and if is_named(tree, labels, id) and labels[id] is some(label) {
      column.name == label.value
    } else {
      column.name is none
    }
}

fn column_of(tree: Document, labels: [Label?], id: Id) -> Column? {
  claim every column: Column { (result == column) == is_in(tree, labels, id, column) }

  if not tree.children(id).is_empty() { return none }
  parent = tree.name(try tree.parent(id))
  Column { parent, element: tree.name(id), name: field_name(tree, labels, id) }
}

// An attribute has this value wherever it's written in its column.
spec fn is_always(tree: Document, labels: [Label?], attribute: Attribute, value: Str) -> Bool {
  every id in 0..tree.size() {
    if is_in(tree, labels, id, attribute.column)
        and tree.content(id).attributes.get(attribute.name) is some(held) {
      held == value
    }
  }
}

pub fn varying_attributes(
  before: Document,
  old_labels: [Label?],
  after: Document,
  new_labels: [Label?],
) -> Varying {
  claim every attribute: Attribute {
    result.has(attribute) != any value: Str {
      is_always(before, old_labels, attribute, value)
        and is_always(after, new_labels, attribute, value)
    }
  }

  var seen: SoleValues = Map()
  add_values(edit seen, before, old_labels)
  add_values(edit seen, after, new_labels)
  Set.of(seen.filter((_, value) => value is none).keys())
}

// Maps each attribute to its value, or to none if it has several.
type SoleValues = Map<Attribute, Str?>

spec fn has_only(seen: SoleValues, attribute: Attribute, value: Str) -> Bool {
  if seen.get(attribute) is some(sole) { sole == value }
}

fn add_values(edit seen: SoleValues, tree: Document, labels: [Label?]) {
  from tree, labels
  claim every attribute: Attribute {
    every value: Str {
      has_only(seen, attribute, value)
        == (has_only(old seen, attribute, value) and is_always(tree, labels, attribute, value))
    }
  }

  for id in 0..tree.size() {
    column = column_of(tree, labels, id) else continue
    for name, value in tree.content(id).attributes {
      edit sole = seen.get_or_insert(Attribute { column, name }, value[..])
      if sole != value[..] { sole = none }
    }
  }
}

pub spec fn is_constant(
  tree: Document,
  labels: [Label?],
  varying: Varying,
  id: Id,
  name: Str,
) -> Bool {
  any column: Column {
    is_in(tree, labels, id, column) and not varying.has(Attribute { column, name })
  }
}

// Says whether an element is a cell, and this attribute is the same all down its column.
pub fn is_constant_attribute(
  tree: Document,
  labels: [Label?],
  varying: Varying,
  id: Id,
  name: Str,
) -> Bool {
  claim result == is_constant(tree, labels, varying, id, name)

  column_of(tree, labels, id) is some(column) and not varying.has(Attribute { column, name })
}
