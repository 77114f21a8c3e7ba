// Undoes the moves of named fields that two unrelated rows only happen to share.
part of matching

// A named field that a removed row and an added one happen to share is no move. `keyed` has the old
// elements whose key is unique in the whole document.
fn Matcher.undo_chance_moves(edit self, keyed: Set<Id>, repeated: Set<Kind>, keys: [GivenKey]) {
  claim lost_only_orphans(@was, @now, old @pairing, @pairing)

  for old_row in 0..@was.tree.size() {
    if not @is_old_free(old_row) { continue }
    is_group = @is_group(old_row, keys)
    for old_id in copy @was.tree.children(old_row) {
      if not @was.is_named_field(old_id) or (is_group and keyed.has(old_id)) { continue }
      new_id = @pairing.new_of(old_id) else continue
      new_row = @now.tree.parent(new_id) else panic("the roots are a pair")
      if @is_new_free(new_row) and @are_rows(old_row, new_row, repeated) { @pairing.undo(old_id) }
    }
  }
}

// Tells a group of records that are known by name, which have to be followed, from a row of
// columns. A group has a key that isn't one of them, or most of them turn up again unchanged.
fn Matcher.is_group(self, old_id: Id, keys: [GivenKey]) -> Bool {
  if @was.has_plain_key(old_id, keys) { return true }
  children = @was.tree.children(old_id)
  unchanged = children.count(
    id => @pairing.new_of(id) is some(new_id) and @was.digests[id] == @now.digests[new_id]
  )
  2 * unchanged > children.size
}

// Says whether a record has a key that none of its named fields is a part of.
fn LabeledTree.has_plain_key(self, id: Id, keys: [GivenKey]) -> Bool {
  label = @labels[id] else return false
  match label.origin {
    :given(index) => not keys[index].spots(@tree, id)
      .any(spot => @tree.parent(spot.element) == id and @is_named_field(spot.element))
    :discovered(key) => key.field is not :named(_, _, _)
  }
}

// An element that was only given another name, such as <dev> for <test>, isn't a row.
fn Matcher.are_rows(self, old_id: Id, new_id: Id, repeated: Set<Kind>) -> Bool {
  @was.tree.name(old_id) == @now.tree.name(new_id)
    or @was.is_of(repeated, old_id)
    or @now.is_of(repeated, new_id)
}
