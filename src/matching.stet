// Decides which old element became which new one. The surest evidence goes first, since a pair is
// only undone to keep a named field or a given key with its parent, to remove a named field along
// with its row, or to put another copy in its place.
part proofs/matching

import diff
import ./columns { Varying, varying_attributes }
import ./copies { Token, with_fewer_moves }
import ./coverage { Covers, Given }
import ./digests { digests_of }
import ./document { Document, Id }
import ./fields { Kind, kind_of }
import ./given_key { GivenKey }
import ./keys { Discovery }
import ./labels { Basis, Family, Label, tell_siblings_apart }
import ./named_fields { is_named, is_named_field }
import ./pairing { Pairing }
import ./pairing_rules { Exports, exports, is_only_one }
import ./relocation { Stray, intact_names, same_keys, stray_copies, twins }
import ./similarity { Profile, similar_pairs }

data LabeledTree { tree: read Document, covers: read Covers, labels: [Label?], digests: List<u64> }

// A record has the name of a kind that repeats. A named field is only a column, unless it has the
// name of those that are known by their keys throughout the document.
data Records { names: Set<Text>, keyed_names: Set<Text>, intact_names: Set<Text> }

type Matcher {
  was: LabeledTree,
  now: LabeledTree,
  varying: Varying,
  records: Records,
  pairing: Pairing,
  is_visited: List<Bool>,
}
  // Rule 9 holds after every pass, including any that's added later.
  claim every old_id: Id {
    if @pairing.partner(old_id) is some(new_id) {
      exports_of(@was, @now).may_pair(@varying, @was.digests, @now.digests, old_id, new_id)
    }
  }
  // So does the half of rule 11 that keeps records apart.
  claim exports_of(@was, @now).keeps_given_keys_apart(@pairing)

pub fn pair_elements(before: Document, after: Document, given: Given, found: Discovery) -> Pairing {
  proved require exports(before, after, found).have_distinct_keys()
  claim exports(before, after, found).keeps_children(result)
  claim exports(before, after, found).keeps_given_keys_apart(result)

  // Rule 9.
  claim every old_id: Id {
    if result.partner(old_id) is some(new_id) {
      exports(before, after, found).may_pair(
        varying_attributes(before, found.old_labels, after, found.new_labels),
        digests_of(before),
        digests_of(after),
        old_id,
        new_id,
      )
    }
  }

  was = LabeledTree {
    tree: before,
    covers: given.old_covers,
    labels: found.old_labels,
    digests: digests_of(before),
  }

  now = LabeledTree {
    tree: after,
    covers: given.new_covers,
    labels: found.new_labels,
    digests: digests_of(after),
  }

  varying = varying_attributes(before, found.old_labels, after, found.new_labels)
  keyed = same_keys(before, found.old_labels, after, found.new_labels, varying, given.keys)
  records = Records {
    names: Set.of(found.repeated.map(kind => kind.name)),
    keyed_names: Set.of(keyed.map(pair => before.content(pair.0).name)),
    intact_names: intact_names(before, was.digests, after, now.digests),
  }

  is_visited = List.filled(before.size(), false)
  var matcher = Matcher { was, now, varying, records, pairing: Pairing(before, after), is_visited }
  for (old_id, new_id) in keyed {
    if matcher.trusts_key(old_id, new_id) { matcher.pairing.offer(old_id, new_id) }
  }

  unchanged = twins(matcher.was.digests, matcher.now.digests)
  matcher.pair_twin_records(unchanged, found.repeated)
  matcher.descend()
  matcher.pair_stray_twins(unchanged)
  matcher.descend()
  matcher.pair_stray_copies()
  matcher.descend()
  matcher.undo_chance_moves(Set.of(keyed.map(pair => pair.0)), found.repeated, given.keys)
  take matcher.pairing
}

// A record with no certain key is known by its content. Other twins have to wait, since a price
// that left one book and turned up in another is more likely two edits than a move.
fn Matcher.pair_twin_records(edit self, unchanged: [(Id, Id)], repeated: Set<Kind>) {
  claim loses_none(old @pairing, @pairing)
  claim if (old self).visits_hold() { @visits_hold() } by {
    gains_keep_children(@exports(), old @pairing, @pairing)
  }

  for (old_id, new_id) in @without_keys_to_try(unchanged) {
    if @was.is_of(repeated, old_id) or @now.is_of(repeated, new_id) { @offer_copy(old_id, new_id) }
  }
}

// No key can follow a record into or out of what a given key covers. So such a twin only waits if
// its key, on either side, may be another record's in the other export.
fn Matcher.without_keys_to_try(self, unchanged: [(Id, Id)]) -> List<(Id, Id)> {
  var old_keys = Set<Identity>(), new_keys = Set<Identity>()
  free = unchanged.filter(pair => @is_old_free(pair.0))
  if free.any(pair => @changes_cover(pair.0, pair.1)) {
    old_keys = @was.certain_keys()
    new_keys = @now.certain_keys()
  }

  free.filter(((old_id, new_id)) => if @changes_cover(old_id, new_id) {
    not @was.has_key_among(new_keys, old_id) and not @now.has_key_among(old_keys, new_id)
  } else {
    not @was.has_certain_key(old_id)
  })
}

fn Matcher.changes_cover(self, old_id: Id, new_id: Id) -> Bool {
  @was.covers.get(old_id)?.key != @now.covers.get(new_id)?.key
}

fn LabeledTree.certain_key(self, id: Id) -> Identity? {
  label = try @labels[id]
  if not label.is_certain() { return none }
  Identity { family: label.main_family(@tree.name(id)), value: label.value }
}

fn LabeledTree.certain_keys(self) -> Set<Identity> {
  Set.of(List.filled_by(@tree.size(), id => @certain_key(id)).filter_map(key => key))
}

fn LabeledTree.has_key_among(self, keys: Set<Identity>, id: Id) -> Bool {
  @certain_key(id) is some(key) and keys.has(key)
}

fn Matcher.offer_copy(edit self, old_id: Id, new_id: Id) {
  require @was.digests[old_id] == @now.digests[new_id]

  // The same hash doesn't prove that they're copies.
  if not @keys_differ(:given_key, old_id, new_id) { @pairing.offer(old_id, new_id) }
}

fn LabeledTree.has_certain_key(self, id: Id) -> Bool {
  @labels[id] is some(label) and label.is_certain()
}

fn LabeledTree.is_of(self, kinds: Set<Kind>, id: Id) -> Bool {
  kind_of(@tree, id) is some(kind) and kinds.has(kind)
}

// Turns a removal and an addition of the same thing into a move. That leaves out what a removed
// record and an added one merely have in common.
fn Matcher.pair_stray_twins(edit self, unchanged: [(Id, Id)]) {
  claim loses_none(old @pairing, @pairing)
  claim if (old self).visits_hold() { @visits_hold() } by {
    gains_keep_children(@exports(), old @pairing, @pairing)
  }

  for (old_id, new_id) in unchanged {
    if @has_paired_parent(old_id, new_id) { @offer_copy(old_id, new_id) }
  }
}

fn Matcher.has_paired_parent(self, old_id: Id, new_id: Id) -> Bool {
  left_a_pair = @was.tree.parent(old_id) is some(parent) and not @is_old_free(parent)
  joined_a_pair = @now.tree.parent(new_id) is some(parent) and not @is_new_free(parent)
  left_a_pair or joined_a_pair
}

// Does the same for records that have copies. They come last, since a record that's edited in place
// may well turn into a copy of another.
fn Matcher.pair_stray_copies(edit self) {
  claim loses_none(old @pairing, @pairing)
  claim if (old self).visits_hold() { @visits_hold() } by {
    gains_keep_children(@exports(), old @pairing, @pairing)
  }

  olds = @was.strays(@records, id => @is_old_free(id))
  news = @now.strays(@records, id => @is_new_free(id))
  for (old_id, new_id) in stray_copies(olds, news) { @offer_copy(old_id, new_id) }
}

fn LabeledTree.is_record(self, records: Records, id: Id) -> Bool {
  name = @tree.name(id)
  records.names.has(name) and (records.keyed_names.has(name) or not @is_named_field(id))
}

fn LabeledTree.strays(self, records: Records, is_free: fn(Id) -> Bool) -> List<Stray> {
  sizes = @tree.subtree_sizes()
  var strays = List<Stray>(), goes_with_a_record = List.filled(@tree.size(), false)
  for id in 0..@tree.size() {
    if not is_free(id) { continue }
    is_loose = not goes_with_a_record[@tree.parent(id) else panic("the roots are a pair")]
    is_record = @is_record(records, id)
    if is_record {
      strays.push(Stray { id, digest: @digests[id], size: sizes[id], is_loose })
    }

    goes_with_a_record[id] = is_record or not is_loose
  }

  strays
}

// A named field that a removed row and an added one happen to share is no move. Which rows those
// are is only known at the end. `keyed` has the old elements whose key is unique in the whole
// document.
fn Matcher.undo_chance_moves(edit self, keyed: Set<Id>, repeated: Set<Kind>, keys: [GivenKey]) {
  claim lost_only_orphans(@was, @now, old @pairing, @pairing)

  for old_row in 0..@was.tree.size() {
    if not @is_old_free(old_row) { continue }
    is_group = @is_group(old_row, keys)
    for old_id in copy @was.tree.children(old_row) {
      if not @was.is_named_field(old_id) or (is_group and keyed.has(old_id)) { continue }
      new_id = @pairing.new_of(old_id) else continue
      new_row = @now.tree.parent(new_id) else panic("the roots are a pair")
      if @is_new_free(new_row) and @are_rows(old_row, new_row, repeated) { @pairing.undo(old_id) }
    }
  }
}

// No pair is new, and each that's gone is a named field's, where neither parent has a partner.
spec fn lost_only_orphans(
  was: LabeledTree,
  now: LabeledTree,
  earlier: Pairing,
  later: Pairing,
) -> Bool {
  every old_id: Id {
    if later.partner(old_id) != earlier.partner(old_id) {
      later.partner(old_id) is none
        and earlier.partner(old_id) is some(new_id)
        and is_named(was.tree, was.labels, old_id)
        and every old_row: Id {
          if later.partner(old_row) is some(new_row) {
            not was.tree.is_child(old_id, old_row) and not now.tree.is_child(new_id, new_row)
          }
        }
    }
  }
}

// Tells a group of records that are known by name, which have to be followed, from a row of
// columns. A group has a key that isn't one of them, or most of them turn up again unchanged.
fn Matcher.is_group(self, old_id: Id, keys: [GivenKey]) -> Bool {
  if @was.has_plain_key(old_id, keys) { return true }
  children = @was.tree.children(old_id)
  unchanged = children.count(
    id => @pairing.new_of(id) is some(new_id) and @was.digests[id] == @now.digests[new_id]
  )
  2 * unchanged > children.size
}

// Says whether a record has a key that none of its named fields is a part of.
fn LabeledTree.has_plain_key(self, id: Id, keys: [GivenKey]) -> Bool {
  label = @labels[id] else return false
  match label.origin {
    :given(index) => not keys[index].spots(@tree, id)
      .any(spot => @tree.parent(spot.element) == id and @is_named_field(spot.element))
    :discovered(key) => key.field is not :named(_, _, _)
  }
}

// An element that was only given another name, such as <dev> for <test>, isn't a row.
fn Matcher.are_rows(self, old_id: Id, new_id: Id, repeated: Set<Kind>) -> Bool {
  @was.tree.name(old_id) == @now.tree.name(new_id)
    or @was.is_of(repeated, old_id)
    or @now.is_of(repeated, new_id)
}

// Pairs the children of each new pair. A parent's Id is below its children's, so one pass reaches
// them all.
fn Matcher.descend(edit self) {
  proved require @exports().have_distinct_keys() and @visits_hold()
  claim @visits_hold() and @exports().keeps_children(@pairing)

  for old_id in 0..@was.tree.size() {
    invariant @visits_hold()
    invariant every done in 0..old_id { @exports().keeps_children_of(@pairing, done) }

    new_id = @pairing.new_of(old_id) else continue
    if replace(edit @is_visited[old_id], true) { continue }
    @pair_children(old_id, new_id)
  }
}

fn Matcher.pair_children(edit self, old_row: Id, new_row: Id) {
  proved require @exports().have_distinct_keys() and @is_visiting(old_row, new_row)
  claim @is_visiting(old_row, new_row) and @exports().keeps_children_of(@pairing, old_row)

  (olds, news) = (copy @was.tree.children(old_row), copy @now.tree.children(new_row))
  if olds.is_empty() or news.is_empty() { return }
  @pair_by_key(:given_key, old_row, new_row)
  @pair_by_key(:field, old_row, new_row)  // This comes second, since rule 7 outranks rule 11.
  spec keyed = @pairing
  unkeyed = olds.filter(id => @is_old_free(id))
  (old_tokens, new_tokens) = @tokens(olds, news)
  @pair_identical(olds, news, old_tokens, new_tokens)
  @pair_by_name(olds, news)
  if unkeyed.any(id => @is_edited(id)) {
    @trade_copies(unkeyed, @better_partners(olds, news, old_tokens, new_tokens))
  }

  proof gains_keep_children(@exports(), keyed, @pairing)
}

data Identity { family: Family, value: Str }

fn LabeledTree.identity(self, basis: Basis, id: Id) -> Identity? {
  claim every key: Identity { (result == key) == @has_identity(basis, id, key) }

  label = try @labels[id]
  Identity { family: try label.family_by(basis, @tree.name(id)), value: label.value }
}

fn LabeledTree.children_by_key(self, basis: Basis, row: Id) -> Map<Identity, Id> {
  proved require tell_siblings_apart(@tree, @labels)
  claim every key, id in result { @tree.is_child(id, row) and @has_identity(basis, id, key) }
  claim every id in @tree.children(row) {
    every key: Identity {
      if @has_identity(basis, id, key) { result.get(key) == id }
    }
  }

  Map.of_pairs(@tree.children(row).filter_map(id => (try @identity(basis, id), id)))
}

fn Matcher.children_with_same_keys(self, basis: Basis, old_row: Id, new_row: Id) -> List<(Id, Id)> {
  proved require @exports().have_distinct_keys()
  claim every (a, b) in result { @exports().are_keyed_alike(basis, old_row, new_row, a, b) }
  claim every a: Id {
    every b: Id {
      if @exports().are_keyed_alike(basis, old_row, new_row, a, b) { result.has((a, b)) }
    }
  }

  by_key = @was.children_by_key(basis, old_row)

  // A new child's own key finds its old namesake.
  prove every a: Id {
    every b: Id {
      if @exports().are_keyed_alike(basis, old_row, new_row, a, b) {
        @now.tree.children(new_row).has(b)
          and @now.identity(basis, b) is some(key)
          and @was.has_identity(basis, a, key)
          and by_key.get(key) == a
      }
    }
  }

  @now.tree.children(new_row).filter_map(id => (try by_key.get(try @now.identity(basis, id)), id))
}

fn Matcher.pair_by_key(edit self, basis: Basis, old_row: Id, new_row: Id) {
  proved require @exports().have_distinct_keys() and @is_visiting(old_row, new_row)
  claim @is_visiting(old_row, new_row)
  claim every a: Id {
    every b: Id {
      if @are_bound(basis, old_row, new_row, a, b) { @pairing.partner(a) == b }
    }
  }

  claim @only_parts_bound(basis, old_row, new_row, old @pairing)

  pairs = @children_with_same_keys(basis, old_row, new_row)
  for at, (old_id, new_id) in pairs {
    invariant @is_visiting(old_row, new_row)
    invariant every done in 0..at {
      (a, b) = pairs[done]
      if @are_bound(basis, old_row, new_row, a, b) { @pairing.partner(a) == b }
    }

    invariant @only_parts_bound(basis, old_row, new_row, old @pairing)

    spec earlier = @pairing
    if basis is :given_key or (@was.is_named_field(old_id) and @now.is_named_field(new_id)) {
      @insist(old_id, new_id)
      proof insisting_keeps_children(
        @exports(),
        earlier,
        @pairing,
        (old_row, new_row),
        (old_id, new_id),
      )
    } else if @trusts_key(old_id, new_id) {
      @pairing.offer(old_id, new_id)
      proof gains_keep_children(@exports(), earlier, @pairing)
    }
  }
}

fn LabeledTree.is_named_field(self, id: Id) -> Bool { is_named_field(@tree, @labels, id) }

// Pairs two children by their key, even if one was followed elsewhere before their parents matched.
fn Matcher.insist(edit self, old_id: Id, new_id: Id) {
  proved require @exports().have_a_key_in_common(old_id, new_id)
  claim @pairing.partner(old_id) == new_id
  claim every id: Id {
    if @has_visited(id) {
      (old self).has_visited(id)
        and ((old @pairing).partner(id) is none
          or @pairing.partner(id) == (old @pairing).partner(id))
    }
  }

  // Only the pairs that stood in the way are lost.
  claim every id: Id {
    had = (old @pairing).partner(id)
    id == old_id or @pairing.partner(id) == if had == new_id { none } else { had }
  }

  if @pairing.new_of(old_id) == new_id { return }
  @take_back(old_id)
  if @pairing.old_of(new_id) is some(rival) { @take_back(rival) }
  @pairing.offer(old_id, new_id)
}

// Undoes a pair, and has its parents visited again, where a sibling may yet match what was freed.
fn Matcher.take_back(edit self, old_id: Id) {
  claim every id: Id {
    if @has_visited(id) {
      (old self).has_visited(id)
        and ((old @pairing).partner(id) is none
          or @pairing.partner(id) == (old @pairing).partner(id))
    }
  }

  claim every id: Id {
    @pairing.partner(id) == if id == old_id { none } else { (old @pairing).partner(id) }
  }

  new_id = @pairing.new_of(old_id) else return
  @pairing.undo(old_id)
  @is_visited[old_id] = false
  if @was.tree.parent(old_id) is some(parent) { @is_visited[parent] = false }
  if @now.tree.parent(new_id) is some(parent) and @pairing.old_of(parent) is some(old_parent) {
    @is_visited[old_parent] = false
  }
}

fn Matcher.tokens(self, olds: [Id], news: [Id]) -> (List<Token>, List<Token>) {
  old_tokens =
    olds.map(id => if @is_old_free(id) { Token.free(@was.digests[id]) } else { :paired(id) })
  new_tokens = news.map(id => match @pairing.old_of(id) {
    some(old_id) => Token.paired(old_id)
    none => :free(@now.digests[id])
  })

  (old_tokens, new_tokens)
}

// Siblings may be exact copies of each other, so this lines the lists up first, to pair the copies
// that needn't move.
fn Matcher.pair_identical(
  edit self,
  olds: [Id],
  news: [Id],
  old_tokens: [Token],
  new_tokens: [Token],
) {
  claim only_pairs(olds, old @pairing, @pairing)

  for item in diff.items(old_tokens, new_tokens) {
    if item is :same(old_at, new_at) and old_tokens[old_at] is :free(_) {
      @offer_copy(olds[old_at], news[new_at])
    }
  }

  var waiting = Map<u64, List<Id>>()
  for id in reverse olds {
    if @is_old_free(id) { waiting.get_or_insert(@was.digests[id], []).push(id) }
  }

  for new_id in news {
    invariant every _, ids in waiting {
      every waiter in ids { olds.has(waiter) }
    }

    if not @is_new_free(new_id) { continue }
    edit copies = waiting.get(@now.digests[new_id]) else continue
    if copies.pop() is some(old_id) { @offer_copy(old_id, new_id) }
  }
}

// A child that's the only one of its name on both sides is paired however much it has changed. The
// rest have to be similar.
fn Matcher.pair_by_name(edit self, olds: [Id], news: [Id]) {
  proved require has_all_siblings(@was.tree, olds) and has_all_siblings(@now.tree, news)
  claim only_pairs(olds, old @pairing, @pairing)

  if not olds.any(id => @is_old_free(id)) { return }
  new_groups = groups_by_name(@now.tree, news)
  for name, old_group in groups_by_name(@was.tree, olds) {
    invariant only_pairs(olds, old @pairing, @pairing)

    new_group = new_groups.get(name) else continue
    if old_group is [old_id] and new_group is [new_id] {
      if not @are_known_to_differ(old_id, new_id) { @pairing.offer(old_id, new_id) }
    } else {
      @pair_similar(
        old_group.filter(id => @is_old_free(id)),
        new_group.filter(id => @is_new_free(id)),
      )
    }
  }
}

fn groups_by_name(tree: Document, ids: [Id]) -> Map<Str, List<Id>> {
  from tree
  proved require has_all_siblings(tree, ids)
  claim every _, group in result {
    every id in group { ids.has(id) }
  }

  claim every _, group in result {
    if group.size == 1 { is_only_one(tree, group[0]) }
  }

  ids.group_by(id => tree.name(id))
}

fn Matcher.pair_similar(edit self, olds: [Id], news: [Id]) {
  claim only_pairs(olds, old @pairing, @pairing)

  if olds.is_empty() or news.is_empty() { return }
  pairs = similar_pairs(
    olds.map(id => Profile(@was.tree, @was.labels, @varying, id)),
    news.map(id => Profile(@now.tree, @now.labels, @varying, id)),
    (old_at, new_at) => not @are_known_to_differ(olds[old_at], news[new_at]),
  )

  for (old_at, new_at) in pairs { @pairing.offer(olds[old_at], news[new_at]) }
}

fn Matcher.is_edited(self, old_id: Id) -> Bool {
  @pairing.new_of(old_id) is some(new_id) and @was.digests[old_id] != @now.digests[new_id]
}

// Maps each old sibling to its partner, if there's a way to pair the copies with fewer moves.
fn Matcher.better_partners(
  self,
  olds: [Id],
  news: [Id],
  old_tokens: [Token],
  new_tokens: [Token],
) -> Map<Id, Id> {
  var pairs = List<(Size, Size)>()
  for new_at, new_id in news {
    old_id = @pairing.old_of(new_id) else continue
    old_at = @was.tree.position(old_id)
    if olds.get(old_at) == old_id { pairs.push((old_at, new_at)) }
  }

  better = with_fewer_moves(old_tokens, new_tokens, pairs) else return Map()
  Map.of(better, ((old_at, new_at)) => (olds[old_at], news[new_at]))
}

// Each new pair meets the same test as the pair of copies that it replaces.
fn Matcher.trade_copies(edit self, olds: [Id], partners: Map<Id, Id>) {
  claim every id: Id {
    olds.has(id) or @pairing.partner(id) == (old @pairing).partner(id)
  }

  if partners.is_empty() { return }
  traders = olds.filter(id => @pairing.new_of(id) != partners.get(id))
  for old_id in traders { @pairing.undo(old_id) }
  for old_id in traders {
    new_id = partners.get(old_id) else continue
    if @was.digests[old_id] == @now.digests[new_id] {
      @offer_copy(old_id, new_id)
    } else {
      @pair_similar([old_id], [new_id])
    }
  }
}

// Where records were only rearranged, one with no certain key has an exact copy to go to. So it
// isn't taken for another that came in its place.
fn Matcher.awaits_its_copy(self, old_id: Id) -> Bool {
  @records.intact_names.has(@was.tree.name(old_id))
    and @was.is_record(@records, old_id)
    and not @was.has_certain_key(old_id)
}

// Says whether two records that have the same key are to be paired for it.
fn Matcher.trusts_key(self, old_id: Id, new_id: Id) -> Bool {
  @was.digests[old_id] == @now.digests[new_id] or not @awaits_its_copy(old_id)
}

// Records whose keys differ are different records, unless the key is only a guess.
fn Matcher.are_known_to_differ(self, old_id: Id, new_id: Id) -> Bool {
  @awaits_its_copy(old_id)
    or @keys_differ(:given_key, old_id, new_id)
    or (@was.has_certain_key(old_id) and @keys_differ(:field, old_id, new_id))
}

fn Matcher.keys_differ(self, basis: Basis, old_id: Id, new_id: Id) -> Bool {
  @was.identity(basis, old_id) is some(was)
    and @now.identity(basis, new_id) is some(now)
    and was.family == now.family
    and was.value != now.value
}

fn Matcher.is_old_free(self, id: Id) -> Bool { @pairing.new_of(id) is none }
fn Matcher.is_new_free(self, id: Id) -> Bool { @pairing.old_of(id) is none }
