// Follows elements across the whole document, and so to another parent.
part of matching

// A record with no certain key is known by its content. Other twins have to wait, since a price
// that left one book and turned up in another is more likely two edits than a move.
fn Matcher.pair_twin_records(edit self, unchanged: [(Id, Id)], repeated: Set<Kind>) {
  claim loses_none(old @pairing, @pairing)
  claim if (old self).visits_hold() { @visits_hold() } by {
    gains_keep_children(@exports(), old @pairing, @pairing)
  }

  for (old_id, new_id) in @without_keys_to_try(unchanged) {
    if @was.is_of(repeated, old_id) or @now.is_of(repeated, new_id) { @offer_copy(old_id, new_id) }
  }
}

// No key can follow a record into or out of what a given key covers. So such a twin only waits if
// its key, on either side, may be another record's in the other export.
fn Matcher.without_keys_to_try(self, unchanged: [(Id, Id)]) -> List<(Id, Id)> {
  var old_keys = Set<Identity>(), new_keys = Set<Identity>()
  free = unchanged.filter(pair => @is_old_free(pair.0))
  if free.any(pair => @changes_cover(pair.0, pair.1)) {
    old_keys = @was.certain_keys()
    new_keys = @now.certain_keys()
  }

  free.filter(((old_id, new_id)) => if @changes_cover(old_id, new_id) {
    not @was.has_key_among(new_keys, old_id) and not @now.has_key_among(old_keys, new_id)
  } else {
    not @was.has_certain_key(old_id)
  })
}

fn Matcher.changes_cover(self, old_id: Id, new_id: Id) -> Bool {
  @was.covers.get(old_id)?.key != @now.covers.get(new_id)?.key
}

fn LabeledTree.certain_key(self, id: Id) -> Identity? {
  label = try @labels[id]
  if not label.is_certain() { return none }
  Identity { family: label.main_family(@tree.name(id)), value: label.value }
}

fn LabeledTree.certain_keys(self) -> Set<Identity> {
  Set.of(List.filled_by(@tree.size(), id => @certain_key(id)).filter_map(key => key))
}

fn LabeledTree.has_key_among(self, keys: Set<Identity>, id: Id) -> Bool {
  @certain_key(id) is some(key) and keys.has(key)
}

// Turns a removal and an addition of the same thing into a move. That leaves out what a removed
// record and an added one merely have in common.
fn Matcher.pair_stray_twins(edit self, unchanged: [(Id, Id)]) {
  claim loses_none(old @pairing, @pairing)
  claim if (old self).visits_hold() { @visits_hold() } by {
    gains_keep_children(@exports(), old @pairing, @pairing)
  }

  for (old_id, new_id) in unchanged {
    if @has_paired_parent(old_id, new_id) { @offer_copy(old_id, new_id) }
  }
}

fn Matcher.has_paired_parent(self, old_id: Id, new_id: Id) -> Bool {
  left_a_pair = @was.tree.parent(old_id) is some(parent) and not @is_old_free(parent)
  joined_a_pair = @now.tree.parent(new_id) is some(parent) and not @is_new_free(parent)
  left_a_pair or joined_a_pair
}

// Does the same for records that have copies. They come last, since a record that's edited in place
// may well turn into a copy of another.
fn Matcher.pair_stray_copies(edit self) {
  claim loses_none(old @pairing, @pairing)
  claim if (old self).visits_hold() { @visits_hold() } by {
    gains_keep_children(@exports(), old @pairing, @pairing)
  }

  olds = @was.strays(@records, id => @is_old_free(id))
  news = @now.strays(@records, id => @is_new_free(id))
  for (old_id, new_id) in stray_copies(olds, news) { @offer_copy(old_id, new_id) }
}

fn LabeledTree.strays(self, records: Records, is_free: fn(Id) -> Bool) -> List<Stray> {
  sizes = @tree.subtree_sizes()
  var strays = List<Stray>(), goes_with_a_record = List.filled(@tree.size(), false)
  for id in 0..@tree.size() {
    if not is_free(id) { continue }
    is_loose = not goes_with_a_record[@tree.parent(id) else panic("the roots are a pair")]
    is_record = @is_record(records, id)
    if is_record {
      strays.push(Stray { id, digest: @digests[id], size: sizes[id], is_loose })
    }

    goes_with_a_record[id] = is_record or not is_loose
  }

  strays
}
