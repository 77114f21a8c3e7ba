// The key that each record is known by, whether it was given or discovered.
import ./coverage { Cover, Covers }
import ./document { Document }
import ./fields { Field }

// A record's key, and its value in it.
pub data Label {
  origin: Origin,
  value: Text,
  named_by: Text?,  // The attribute that makes it a named field, if it has no children.
}

// A given key is known by its index among those on the command line. A discovered one is shared by
// all the labels of its kind.
pub type Origin = given(index: Size) | discovered(Frozen<DiscoveredKey>)

// One that isn't certain may be unique only by chance.
pub data DiscoveredKey { field: Field, is_certain: Bool, is_row_number: Bool }

pub fn Label.given(self) -> Size? {
  if @origin is :given(index) { index } else { none }
}

// A given key only has a field if it makes named fields.
pub fn Label.field(self) -> Field? {
  claim if @origin is :given(_) and @named_by is some(by) { result == Field.attribute(by) }

  match @origin {
    :given(_) => @named_by.map(by => Field.attribute(by))
    :discovered(key) => key.field
  }
}

// Says whether this attribute is the label's field.
pub fn Label.is_in_attribute(self, name: Str) -> Bool {
  match @origin {
    :given(_) => @named_by == name
    :discovered(key) => key.field is :attribute(held) and held == name
  }
}

// A given key is never taken for chance.
pub fn Label.is_certain(self) -> Bool {
  match @origin {
    :given(_) => true
    :discovered(key) => key.is_certain
  }
}

pub fn Label.is_row_number(self) -> Bool { @origin is :discovered(key) and key.is_row_number }

// Two keys are only comparable if they're of one family. That's the records that one given key
// covers, or the elements of one name that have their keys in one field.
pub type Family = given(index: Size) | field(element: Str, field: Field)

// The two sorts of family. A named field that a given key covers is in one of each.
pub type Basis = given_key | field

// `element` is the name of the label's record.
pub fn Label.family_by(self, basis: Basis, element: Str) -> Family? {
  from element

  match basis {
    :given_key => :given(try @given())
    :field => :field(element, try @field())
  }
}

// Returns the given key's family if there is one, and else the field's.
pub fn Label.main_family(self, element: Str) -> Family {
  from element

  match @origin {
    :given(index) => :given(index)
    :discovered(key) => :field(element, key.field)
  }
}

pub fn given_label(cover: Cover) -> Label? {
  claim match result {
    some(label) => label.given() == cover.key
      and cover.value == label.value
      and label.is_certain()
      and not label.is_row_number()
    none => cover.value is none
  }

  Label { origin: :given(cover.key), value: try cover.value, named_by: cover.named_by }
}

pub fn given_labels(tree: Document, covers: Covers) -> List<Label?> {
  claim result.size == tree.size() and every id in 0..tree.size() {
    result[id] == if covers.get(id) is some(cover) { given_label(cover) } else { none }
  }

  var labels: List<Label?> = List.filled(tree.size(), none)
  for id, cover in covers {
    invariant labels.size == tree.size() and every done in 0..tree.size() {
      labels[done]
        == if not _rest.has(done) and covers.get(done) is some(it) { given_label(it) } else { none }
    }

    labels[id] = given_label(cover)
  }

  labels
}

pub spec fn tell_siblings_apart(tree: Document, labels: [Label?]) -> Bool {
  opaque
  labels.size == tree.size() and every a in 0..tree.size() {
    every b in 0..tree.size() {
      if tree.parent(a) == tree.parent(b)
          and labels[a] is some(first)
          and labels[b] is some(second)
          and (tree.name(a) == tree.name(b)
            or (first.given() is not none and first.given() == second.given())) {
        (first.value == second.value) == (a == b)
      }
    }
  }
}
