// Finds the attributes that vary down their columns. The others, such as a type beside each value,
// say nothing about which record a cell belongs to.
import ./coverage { Given, are_covers_of }
import ./document { Document, Id }
import ./keys { Discovery, are_labels_of }
import ./labels { Label }
import ./named_fields { field_name, is_named }

// The elements of one kind that have no children. Named fields have a column for each name.
// Given keys can leave a kind with names in two attributes, so `named_by` tells those apart.
pub data Column { parent: Str, element: Str, name: Str? = none, named_by: Str? = none }

pub data Attribute { column: Column, name: Str }

pub type Varying = Set<Attribute>

pub spec fn is_in(tree: Document, labels: [Label?], id: Id, column: Column) -> Bool {
  id < tree.size()
    and tree.children(id).is_empty()
    and tree.parent(id) is some(parent)
    and column.parent == tree.name(parent)
    and column.element == tree.name(id)
    and if is_named(tree, labels, id) and labels[id] is some(label) {
      column.name == label.value and label.named_by is some(by) and column.named_by == by
    } else {
      column.name is none and column.named_by is none
    }
}

fn column_of(tree: Document, labels: [Label?], id: Id) -> Column? {
  claim every column: Column { (result == column) == is_in(tree, labels, id, column) }

  if not tree.children(id).is_empty() { return none }
  parent = tree.name(try tree.parent(id))
  name = field_name(tree, labels, id) else return Column { parent, element: tree.name(id) }
  Column { parent, element: tree.name(id), name, named_by: (try (try labels[id]).named_by)[..] }
}

// An attribute has this value wherever it's written in its column.
spec fn is_always(tree: Document, labels: [Label?], attribute: Attribute, value: Str) -> Bool {
  every id in 0..tree.size() { agrees(tree, labels, id, attribute, value) }
}

spec fn agrees(tree: Document, labels: [Label?], id: Id, attribute: Attribute, value: Str) -> Bool {
  if is_in(tree, labels, id, attribute.column)
      and tree.content(id).attributes.get(attribute.name) is some(held) {
    held == value
  }
}

pub fn varying_attributes(
  before: Document,
  old_labels: [Label?],
  after: Document,
  new_labels: [Label?],
) -> Varying {
  claim every attribute: Attribute {
    result.has(attribute) != any value: Str {
      is_always(before, old_labels, attribute, value)
        and is_always(after, new_labels, attribute, value)
    }
  }

  var seen: SoleValues = Map()
  add_values(edit seen, before, old_labels)
  add_values(edit seen, after, new_labels)
  prove every attribute: Attribute {
    only = (seen.get(attribute) else none) else ""
    has_only(seen, attribute, only)
      == (is_always(before, old_labels, attribute, only)
        and is_always(after, new_labels, attribute, only))
  }

  Set.of(seen.filter((_, value) => value is none).keys())
}

// Maps each attribute to its value, or to none if it has several.
type SoleValues = Map<Attribute, Str?>

spec fn has_only(seen: SoleValues, attribute: Attribute, value: Str) -> Bool {
  if seen.get(attribute) is some(sole) { sole == value }
}

fn add_values(edit seen: SoleValues, tree: Document, labels: [Label?]) {
  from tree, labels
  claim every attribute: Attribute {
    every value: Str {
      has_only(seen, attribute, value)
        == (has_only(old seen, attribute, value) and is_always(tree, labels, attribute, value))
    }
  }

  for id in 0..tree.size() {
    invariant every attribute: Attribute {
      every only: Str {
        has_only(seen, attribute, only)
          == (has_only(old seen, attribute, only)
            and every done in 0..id { agrees(tree, labels, done, attribute, only) })
      }
    }

    column = column_of(tree, labels, id) else continue
    spec earlier = seen
    content = tree.content(id)
    for name, value in content.attributes {
      invariant every attribute: Attribute {
        every only: Str {
          has_only(seen, attribute, only)
            == (has_only(earlier, attribute, only)
              and (_rest.has(attribute.name) or agrees(tree, labels, id, attribute, only)))
        }
      }

      edit sole = seen.get_or_insert(Attribute { column, name }, value[..])
      if sole != value[..] { sole = none }
    }
  }
}

pub spec fn is_constant(
  tree: Document,
  labels: [Label?],
  varying: Varying,
  id: Id,
  name: Str,
) -> Bool {
  any column: Column {
    is_in(tree, labels, id, column) and not varying.has(Attribute { column, name })
  }
}

// Says whether an element is a cell, and this attribute is the same all down its column.
pub fn is_constant_attribute(
  tree: Document,
  labels: [Label?],
  varying: Varying,
  id: Id,
  name: Str,
) -> Bool {
  claim result == is_constant(tree, labels, varying, id, name)

  column_of(tree, labels, id) is some(column) and not varying.has(Attribute { column, name })
}

// A named field's name never varies, so rule 9 never takes it for a value.
pub proof fn names_are_constant(
  before: Document,
  after: Document,
  given: Given,
  found: Discovery,
  attribute: Attribute,
) {
  require are_labels_of(before, found.old_labels, found.keys, found.layout(given.old_covers))
  require are_labels_of(after, found.new_labels, found.keys, found.layout(given.new_covers))
  require are_covers_of(before, given.keys, given.old_covers)
  require are_covers_of(after, given.keys, given.new_covers)
  require attribute.column.named_by == attribute.name
  claim if varying_attributes(before, found.old_labels, after, found.new_labels) returns varying {
    not varying.has(attribute)
  }

  name = attribute.column.name else ""
  prove is_always(before, found.old_labels, attribute, name)
}
