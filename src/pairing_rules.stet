// What NOTES.md asks of a pairing, for claims to use. Nothing here runs.
import ./columns { Varying, is_constant }
import ./document { Document, Id, root }
import ./keys { Discovery }
import ./labels { Basis, Label, tell_siblings_apart }
import ./named_fields { is_named }
import ./pairing { Pairing }

pub spec data Exports {
  before: Document,
  after: Document,
  old_labels: [Label?],
  new_labels: [Label?],
}

pub spec fn exports(before: Document, after: Document, found: Discovery) -> Exports {
  Exports { before, after, old_labels: found.old_labels, new_labels: found.new_labels }
}

pub spec fn Exports.have_distinct_keys(self) -> Bool {
  tell_siblings_apart(@before, @old_labels) and tell_siblings_apart(@after, @new_labels)
}

pub spec fn Exports.have_same_key(self, basis: Basis, old_id: Id, new_id: Id) -> Bool {
  old_id < min(@before.size(), @old_labels.size)
    and new_id < min(@after.size(), @new_labels.size)
    and @old_labels[old_id] is some(was)
    and @new_labels[new_id] is some(now)
    and was.value == now.value
    and match basis {
      :given_key => was.given() is not none and was.given() == now.given()
      :field => @before.name(old_id) == @after.name(new_id)
        and was.field() is not none
        and was.field() == now.field()
    }
}

pub spec fn Exports.have_a_key_in_common(self, old_id: Id, new_id: Id) -> Bool {
  @have_same_key(:given_key, old_id, new_id) or @have_same_key(:field, old_id, new_id)
}

pub spec fn Exports.are_keyed_alike(
  self,
  basis: Basis,
  old_row: Id,
  new_row: Id,
  old_id: Id,
  new_id: Id,
) -> Bool {
  @before.is_child(old_id, old_row)
    and @after.is_child(new_id, new_row)
    and @have_same_key(basis, old_id, new_id)
}

// Two rows have these for named fields of the same name.
pub spec fn Exports.are_namesakes(self, old_row: Id, new_row: Id, old_id: Id, new_id: Id) -> Bool {
  @are_keyed_alike(:field, old_row, new_row, old_id, new_id)
    and is_named(@before, @old_labels, old_id)
    and is_named(@after, @new_labels, new_id)
}

// Rule 7 has a partner for one of these two.
pub spec fn Exports.either_has_a_namesake(
  self,
  old_row: Id,
  new_row: Id,
  old_id: Id,
  new_id: Id,
) -> Bool {
  any other: Id {
    @are_namesakes(old_row, new_row, old_id, other)
      or @are_namesakes(old_row, new_row, other, new_id)
  }
}

// Rules 7 and 11 say that these children are one if their parents are.
pub spec fn Exports.belong_together(
  self,
  old_row: Id,
  new_row: Id,
  old_id: Id,
  new_id: Id,
) -> Bool {
  @are_namesakes(old_row, new_row, old_id, new_id)
    or (@are_keyed_alike(:given_key, old_row, new_row, old_id, new_id)
      and not @either_has_a_namesake(old_row, new_row, old_id, new_id))
}

// Two records have keys under the same given key, and those differ.
pub spec fn Exports.given_keys_differ(self, old_id: Id, new_id: Id) -> Bool {
  root < old_id < @old_labels.size
    and new_id < @new_labels.size
    and @old_labels[old_id] is some(was)
    and @new_labels[new_id] is some(now)
    and was.given() is not none
    and was.given() == now.given()
    and was.value != now.value
}

pub spec fn Exports.keeps_given_keys_apart(self, pairing: Pairing) -> Bool {
  every old_id: Id {
    if pairing.partner(old_id) is some(new_id) { not @given_keys_differ(old_id, new_id) }
  }
}

// Each named field or given key that a row and its partner both have is paired with the other's.
pub spec fn Exports.keeps_children_of(self, pairing: Pairing, old_row: Id) -> Bool {
  opaque
  new_row = pairing.partner(old_row) else return true
  every old_id: Id {
    every new_id: Id {
      if @belong_together(old_row, new_row, old_id, new_id) { pairing.partner(old_id) == new_id }
    }
  }
}

pub spec fn Exports.keeps_children(self, pairing: Pairing) -> Bool {
  every old_row: Id { @keeps_children_of(pairing, old_row) }
}

pub spec fn is_row(tree: Document, labels: [Label?], id: Id) -> Bool {
  id < tree.size() and any child in tree.children(id) { is_named(tree, labels, child) }
}

// An element of a record has this value. An attribute that's the same all down its column, such as
// a named field's name, is no value. Nor is an empty text, unless its element has nothing else.
spec fn has_own_value(
  tree: Document,
  labels: [Label?],
  varying: Varying,
  record: Id,
  id: Id,
  value: Str,
) -> Bool {
  if id >= tree.size() { return false }
  content = tree.content(id)
  is_bare = tree.children(id).is_empty() and every name, _ in content.attributes {
    id != record and is_constant(tree, labels, varying, id, name)
  }

  (value == content.text and (value != "" or is_bare))
    or (value == content.tail and value != "" and id != record)
    or any name, held in content.attributes {
      held == value and not (id != record and is_constant(tree, labels, varying, id, name))
    }
}

pub spec fn has_value(
  tree: Document,
  labels: [Label?],
  varying: Varying,
  record: Id,
  value: Str,
) -> Bool {
  any id in 0..tree.size() {
    tree.is_within(id, record) and has_own_value(tree, labels, varying, record, id, value)
  }
}

// Two rows of named fields that have no value in common, apart from white space.
pub spec fn Exports.are_strangers(self, varying: Varying, old_id: Id, new_id: Id) -> Bool {
  opaque
  is_row(@before, @old_labels, old_id)
    and is_row(@after, @new_labels, new_id)
    and every value: Str {
      if has_value(@before, @old_labels, varying, old_id, value)
          and has_value(@after, @new_labels, varying, new_id, value) {
        value != "" and value.is_blank()
      }
    }
}

pub spec fn is_only_one(tree: Document, id: Id) -> Bool {
  id < tree.size() and every other in 0..tree.size() {
    if tree.parent(other) == tree.parent(id) and tree.name(other) == tree.name(id) { other == id }
  }
}

// Strangers are only paired by a key, as exact copies, or if each is the only row in its table.
pub spec fn Exports.may_pair(
  self,
  varying: Varying,
  old_digests: [u64],
  new_digests: [u64],
  old_id: Id,
  new_id: Id,
) -> Bool {
  not @are_strangers(varying, old_id, new_id)
    or @have_a_key_in_common(old_id, new_id)
    or (old_digests.get(old_id) is some(digest) and new_digests.get(new_id) == digest)
    or (is_only_one(@before, old_id) and is_only_one(@after, new_id))
}
