// Pairs the children of two elements that are a pair: by key, then as copies, then by likeness.
part of matching

// Pairs the children of each new pair. A parent's Id is below its children's, so one pass reaches
// them all. It skips the pairs that an earlier pass has visited.
fn Matcher.descend(edit self) {
  proved require @exports().have_distinct_keys() and @visits_hold()
  claim @visits_hold() and @exports().keeps_children(@pairing)

  for old_id in 0..@was.tree.size() {
    invariant @visits_hold()
    invariant every done in 0..old_id { @exports().keeps_children_of(@pairing, done) }

    new_id = @pairing.new_of(old_id) else continue
    if replace(edit @is_visited[old_id], true) { continue }
    @pair_children(old_id, new_id)
  }
}

fn Matcher.pair_children(edit self, old_row: Id, new_row: Id) {
  proved require @exports().have_distinct_keys() and @is_visiting(old_row, new_row)
  claim @is_visiting(old_row, new_row) and @exports().keeps_children_of(@pairing, old_row)

  (olds, news) = (copy @was.tree.children(old_row), copy @now.tree.children(new_row))
  if olds.is_empty() or news.is_empty() { return }
  @pair_by_key(:given_key, old_row, new_row)
  @pair_by_key(:field, old_row, new_row)  // This comes second, since rule 7 outranks rule 11.
  spec keyed = @pairing
  unkeyed = olds.filter(id => @is_old_free(id))
  (old_tokens, new_tokens) = @tokens(olds, news)
  @pair_identical(olds, news, old_tokens, new_tokens)
  @pair_by_name(olds, news)
  if unkeyed.any(id => @is_edited(id)) {
    @trade_copies(unkeyed, @better_partners(olds, news, old_tokens, new_tokens))
  }

  proof gains_keep_children(@exports(), keyed, @pairing)
}

fn Matcher.pair_by_key(edit self, basis: Basis, old_row: Id, new_row: Id) {
  proved require @exports().have_distinct_keys() and @is_visiting(old_row, new_row)
  claim @is_visiting(old_row, new_row)
  claim every a: Id {
    every b: Id {
      if @are_bound(basis, old_row, new_row, a, b) { @pairing.partner(a) == b }
    }
  }

  claim @only_parts_bound(basis, old_row, new_row, old @pairing)

  pairs = @children_with_same_keys(basis, old_row, new_row)
  for at, (old_id, new_id) in pairs {
    invariant @is_visiting(old_row, new_row)
    invariant every done in 0..at {
      (a, b) = pairs[done]
      if @are_bound(basis, old_row, new_row, a, b) { @pairing.partner(a) == b }
    }

    invariant @only_parts_bound(basis, old_row, new_row, old @pairing)

    spec earlier = @pairing
    if basis is :given_key or (@was.is_named_field(old_id) and @now.is_named_field(new_id)) {
      @insist(old_id, new_id)
      proof insisting_keeps_children(
        @exports(),
        earlier,
        @pairing,
        (old_row, new_row),
        (old_id, new_id),
      )
    } else if @trusts_key(old_id, new_id) {
      @pairing.offer(old_id, new_id)
      proof gains_keep_children(@exports(), earlier, @pairing)
    }
  }
}

fn Matcher.children_with_same_keys(self, basis: Basis, old_row: Id, new_row: Id) -> List<(Id, Id)> {
  proved require @exports().have_distinct_keys()
  claim every (a, b) in result { @exports().are_keyed_alike(basis, old_row, new_row, a, b) }
  claim every a: Id {
    every b: Id {
      if @exports().are_keyed_alike(basis, old_row, new_row, a, b) { result.has((a, b)) }
    }
  }

  by_key = @was.children_by_key(basis, old_row)

  // A new child's own key finds its old namesake.
  prove every a: Id {
    every b: Id {
      if @exports().are_keyed_alike(basis, old_row, new_row, a, b) {
        @now.tree.children(new_row).has(b)
          and @now.identity(basis, b) is some(key)
          and @was.has_identity(basis, a, key)
          and by_key.get(key) == a
      }
    }
  }

  @now.tree.children(new_row).filter_map(id => (try by_key.get(try @now.identity(basis, id)), id))
}

fn LabeledTree.children_by_key(self, basis: Basis, row: Id) -> Map<Identity, Id> {
  proved require tell_siblings_apart(@tree, @labels)
  claim every key, id in result { @tree.is_child(id, row) and @has_identity(basis, id, key) }
  claim every id in @tree.children(row) {
    every key: Identity {
      if @has_identity(basis, id, key) { result.get(key) == id }
    }
  }

  Map.of_pairs(@tree.children(row).filter_map(id => (try @identity(basis, id), id)))
}

// Pairs two children by their key, even if one was followed elsewhere before their parents matched.
fn Matcher.insist(edit self, old_id: Id, new_id: Id) {
  proved require @exports().have_a_key_in_common(old_id, new_id)
  claim @pairing.partner(old_id) == new_id
  claim every id: Id {
    if @has_visited(id) {
      (old self).has_visited(id)
        and ((old @pairing).partner(id) is none
          or @pairing.partner(id) == (old @pairing).partner(id))
    }
  }

  // Only the pairs that stood in the way are lost.
  claim every id: Id {
    had = (old @pairing).partner(id)
    id == old_id or @pairing.partner(id) == if had == new_id { none } else { had }
  }

  if @pairing.new_of(old_id) == new_id { return }
  @take_back(old_id)
  if @pairing.old_of(new_id) is some(rival) { @take_back(rival) }
  @pairing.offer(old_id, new_id)
}

// Undoes a pair, and has its parents visited again, where a sibling may yet match what was freed.
fn Matcher.take_back(edit self, old_id: Id) {
  claim every id: Id {
    if @has_visited(id) {
      (old self).has_visited(id)
        and ((old @pairing).partner(id) is none
          or @pairing.partner(id) == (old @pairing).partner(id))
    }
  }

  claim every id: Id {
    @pairing.partner(id) == if id == old_id { none } else { (old @pairing).partner(id) }
  }

  new_id = @pairing.new_of(old_id) else return
  @pairing.undo(old_id)
  @is_visited[old_id] = false
  if @was.tree.parent(old_id) is some(parent) { @is_visited[parent] = false }
  if @now.tree.parent(new_id) is some(parent) and @pairing.old_of(parent) is some(old_parent) {
    @is_visited[old_parent] = false
  }
}

fn Matcher.tokens(self, olds: [Id], news: [Id]) -> (List<Token>, List<Token>) {
  old_tokens =
    olds.map(id => if @is_old_free(id) { Token.free(@was.digests[id]) } else { :paired(id) })
  new_tokens = news.map(id => match @pairing.old_of(id) {
    some(old_id) => Token.paired(old_id)
    none => :free(@now.digests[id])
  })

  (old_tokens, new_tokens)
}

// Siblings may be exact copies of each other, so this lines the lists up first, to pair the copies
// that needn't move.
fn Matcher.pair_identical(
  edit self,
  olds: [Id],
  news: [Id],
  old_tokens: [Token],
  new_tokens: [Token],
) {
  claim only_pairs(olds, old @pairing, @pairing)

  for item in diff.items(old_tokens, new_tokens) {
    if item is :same(old_at, new_at) and old_tokens[old_at] is :free(_) {
      @offer_copy(olds[old_at], news[new_at])
    }
  }

  var waiting = Map<u64, List<Id>>()
  for id in reverse olds {
    if @is_old_free(id) { waiting.get_or_insert(@was.digests[id], []).push(id) }
  }

  for new_id in news {
    invariant every _, ids in waiting {
      every waiter in ids { olds.has(waiter) }
    }

    if not @is_new_free(new_id) { continue }
    edit copies = waiting.get(@now.digests[new_id]) else continue
    if copies.pop() is some(old_id) { @offer_copy(old_id, new_id) }
  }
}

// A child that's the only one of its name on both sides is paired however much it has changed. The
// rest have to be similar.
fn Matcher.pair_by_name(edit self, olds: [Id], news: [Id]) {
  proved require has_all_siblings(@was.tree, olds) and has_all_siblings(@now.tree, news)
  claim only_pairs(olds, old @pairing, @pairing)

  if not olds.any(id => @is_old_free(id)) { return }
  new_groups = groups_by_name(@now.tree, news)
  for name, old_group in groups_by_name(@was.tree, olds) {
    invariant only_pairs(olds, old @pairing, @pairing)

    new_group = new_groups.get(name) else continue
    if old_group is [old_id] and new_group is [new_id] {
      if not @are_known_to_differ(old_id, new_id) { @pairing.offer(old_id, new_id) }
    } else {
      @pair_similar(
        old_group.filter(id => @is_old_free(id)),
        new_group.filter(id => @is_new_free(id)),
      )
    }
  }
}

fn groups_by_name(tree: Document, ids: [Id]) -> Map<Str, List<Id>> {
  from tree
  proved require has_all_siblings(tree, ids)
  claim every _, group in result {
    every id in group { ids.has(id) }
  }

  claim every _, group in result {
    if group.size == 1 { is_only_one(tree, group[0]) }
  }

  ids.group_by(id => tree.name(id))
}

fn Matcher.pair_similar(edit self, olds: [Id], news: [Id]) {
  claim only_pairs(olds, old @pairing, @pairing)

  if olds.is_empty() or news.is_empty() { return }
  pairs = similar_pairs(
    olds.map(id => Profile(@was.tree, @was.labels, @varying, id)),
    news.map(id => Profile(@now.tree, @now.labels, @varying, id)),
    (old_at, new_at) => not @are_known_to_differ(olds[old_at], news[new_at]),
  )

  for (old_at, new_at) in pairs { @pairing.offer(olds[old_at], news[new_at]) }
}
