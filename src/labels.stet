// The key that each record is known by, whether it was given or discovered.
import ./coverage { Cover, Covers }
import ./document { Document, Id }
import ./fields { Field, by_name }

// A record's key. One that isn't certain may be unique only by chance.
pub data Label {
  field: Field?,        // A given key only has one if it makes named fields.
  given: Size? = none,  // The index of the given key.
  value: Text,
  is_certain: Bool,
  names_a_column: Bool,
  is_row_number: Bool = false,
} where given is none or not is_row_number

// The two ways in which labels are compared.
pub type Basis = given_key | field

pub fn Label.attribute(self) -> Str? {
  if @field is some(:attribute(name)) { name[..] } else { none }
}

pub fn given_label(cover: Cover) -> Label? {
  claim match result {
    some(label) => label.given == cover.key and cover.value == label.value and label.is_certain
    none => cover.value is none
  }

  Label {
    field: cover.named_by.map(by => Field.attribute(by)),
    given: cover.key,
    value: try cover.value,
    is_certain: true,
    names_a_column: cover.named_by is not none,
  }
}

pub fn given_labels(tree: Document, covers: Covers) -> List<Label?> {
  claim result.size == tree.size() and every id in 0..tree.size() {
    result[id] == if covers.get(id) is some(cover) { given_label(cover) } else { none }
  }

  var labels: List<Label?> = List.filled(tree.size(), none)
  for id, cover in covers {
    invariant labels.size == tree.size() and every done in 0..tree.size() {
      labels[done]
        == if not _rest.has(done) and covers.get(done) is some(it) { given_label(it) } else { none }
    }

    labels[id] = given_label(cover)
  }

  labels
}

pub spec fn is_named(tree: Document, labels: [Label?], id: Id) -> Bool {
  id < min(tree.size(), labels.size)
    and tree.children(id).is_empty()
    and labels[id] is some(label)
    and (label.field == by_name or label.names_a_column)
}

pub fn is_named_field(tree: Document, labels: [Label?], id: Id) -> Bool {
  claim result == is_named(tree, labels, id)

  tree.children(id).is_empty()
    and labels[id] is some(label)
    and (label.field == by_name or label.names_a_column)
}

// Returns a named field's name, or none for any other element.
pub fn field_name(tree: Document, labels: [Label?], id: Id) -> Str? {
  if not is_named_field(tree, labels, id) { return none }
  (try labels[id]).value[..]
}

pub spec fn tell_siblings_apart(tree: Document, labels: [Label?]) -> Bool {
  opaque
  labels.size == tree.size() and every a in 0..tree.size() {
    every b in 0..tree.size() {
      if tree.parent(a) == tree.parent(b)
          and labels[a] is some(first)
          and labels[b] is some(second)
          and (tree.name(a) == tree.name(b)
            or (first.given is not none and first.given == second.given)) {
        (first.value == second.value) == (a == b)
      }
    }
  }
}
