// Decides which old element became which new one. The surest evidence goes first, since a pair is
// only undone to keep a named field or a given key with its parent, to remove a named field along
// with its row, or to put another copy in its place.
part matching/following, matching/siblings, matching/trading, matching/chance_moves, proofs/matching

import diff
import ./columns { Varying, varying_attributes }
import ./copies { Token, with_fewer_moves }
import ./coverage { Covers, Given }
import ./digests { digests_of }
import ./document { Document, Id }
import ./fields { Kind, kind_of }
import ./given_key { GivenKey }
import ./keys { Discovery }
import ./labels { Basis, Family, Label, tell_siblings_apart }
import ./named_fields { is_named, is_named_field }
import ./pairing { Pairing }
import ./pairing_rules { Exports, exports, is_only_one }
import ./relocation { Stray, intact_names, same_keys, stray_copies, twins }
import ./similarity { Profile, similar_pairs }

data LabeledTree { tree: read Document, covers: read Covers, labels: [Label?], digests: List<u64> }

// A record has the name of a kind that repeats. A named field is only a column, unless it has the
// name of those that are known by their keys throughout the document.
data Records {
  names: Set<Text>,
  keyed_names: Set<Text>,
  intact_names: Set<Text>,  // Both exports hold the very same elements of these names.
}

type Matcher {
  was: LabeledTree,
  now: LabeledTree,
  varying: Varying,
  records: Records,
  pairing: Pairing,
  is_visited: List<Bool>,
}
  // Rule 9 holds after every pass, including any that's added later.
  claim every old_id: Id {
    if @pairing.partner(old_id) is some(new_id) {
      exports_of(@was, @now).may_pair(@varying, @was.digests, @now.digests, old_id, new_id)
    }
  }
  // So does the half of rule 11 that keeps records apart.
  claim exports_of(@was, @now).keeps_given_keys_apart(@pairing)

pub fn pair_elements(before: Document, after: Document, given: Given, found: Discovery) -> Pairing {
  proved require exports(before, after, found).have_distinct_keys()
  claim exports(before, after, found).keeps_children(result)
  claim exports(before, after, found).keeps_given_keys_apart(result)

  // Rule 9.
  claim every old_id: Id {
    if result.partner(old_id) is some(new_id) {
      exports(before, after, found).may_pair(
        varying_attributes(before, found.old_labels, after, found.new_labels),
        digests_of(before),
        digests_of(after),
        old_id,
        new_id,
      )
    }
  }

  was = LabeledTree {
    tree: before,
    covers: given.old_covers,
    labels: found.old_labels,
    digests: digests_of(before),
  }

  now = LabeledTree {
    tree: after,
    covers: given.new_covers,
    labels: found.new_labels,
    digests: digests_of(after),
  }

  varying = varying_attributes(before, found.old_labels, after, found.new_labels)
  keyed = same_keys(before, found.old_labels, after, found.new_labels, varying, given.keys)
  records = Records {
    names: Set.of(found.repeated.map(kind => kind.name)),
    keyed_names: Set.of(keyed.map(pair => before.content(pair.0).name)),
    intact_names: intact_names(before, was.digests, after, now.digests),
  }

  is_visited = List.filled(before.size(), false)
  var matcher = Matcher { was, now, varying, records, pairing: Pairing(before, after), is_visited }

  // What can be recognized anywhere goes first, before a sibling that looks like it can take it.
  // That's a record whose key is unique in the document, and then one that's unchanged and has no
  // copy. Those are called twins.
  for (old_id, new_id) in keyed {
    if matcher.trusts_key(old_id, new_id) { matcher.pairing.offer(old_id, new_id) }
  }

  unchanged = twins(matcher.was.digests, matcher.now.digests)
  matcher.pair_twin_records(unchanged, found.repeated)

  // This pairs most of the document, from the roots and from each pair so far.
  matcher.descend()

  // What's left would be removed or added, so weaker evidence will do: first the other twins, and
  // then records that have copies. Each of those passes only pairs the top of a subtree, so a
  // descent follows to pair what's inside it, before a later pass takes that for a stray.
  matcher.pair_stray_twins(unchanged)
  matcher.descend()
  matcher.pair_stray_copies()
  matcher.descend()

  // This has to know which rows are removed and which are added, so it comes last.
  matcher.undo_chance_moves(Set.of(keyed.map(pair => pair.0)), found.repeated, given.keys)
  take matcher.pairing
}

fn Matcher.offer_copy(edit self, old_id: Id, new_id: Id) {
  require @was.digests[old_id] == @now.digests[new_id]

  // The same hash doesn't prove that they're copies.
  if not @keys_differ(:given_key, old_id, new_id) { @pairing.offer(old_id, new_id) }
}

// Where records were only rearranged, one with no certain key has an exact copy to go to. So it
// isn't taken for another that came in its place.
fn Matcher.awaits_its_copy(self, old_id: Id) -> Bool {
  @records.intact_names.has(@was.tree.name(old_id))
    and @was.is_record(@records, old_id)
    and not @was.has_certain_key(old_id)
}

// Says whether two records that have the same key are to be paired for it.
fn Matcher.trusts_key(self, old_id: Id, new_id: Id) -> Bool {
  @was.digests[old_id] == @now.digests[new_id] or not @awaits_its_copy(old_id)
}

// Records whose keys differ are different records, unless the key is only a guess.
fn Matcher.are_known_to_differ(self, old_id: Id, new_id: Id) -> Bool {
  @awaits_its_copy(old_id)
    or @keys_differ(:given_key, old_id, new_id)
    or (@was.has_certain_key(old_id) and @keys_differ(:field, old_id, new_id))
}

fn Matcher.keys_differ(self, basis: Basis, old_id: Id, new_id: Id) -> Bool {
  @was.identity(basis, old_id) is some(was)
    and @now.identity(basis, new_id) is some(now)
    and was.family == now.family
    and was.value != now.value
}

fn Matcher.is_old_free(self, id: Id) -> Bool { @pairing.new_of(id) is none }
fn Matcher.is_new_free(self, id: Id) -> Bool { @pairing.old_of(id) is none }

// A record's key, in a form that's equal for two records just if they have the same one.
data Identity { family: Family, value: Str }

fn LabeledTree.identity(self, basis: Basis, id: Id) -> Identity? {
  claim every key: Identity { (result == key) == @has_identity(basis, id, key) }

  label = try @labels[id]
  Identity { family: try label.family_by(basis, @tree.name(id)), value: label.value }
}

fn LabeledTree.has_certain_key(self, id: Id) -> Bool {
  @labels[id] is some(label) and label.is_certain()
}

fn LabeledTree.is_named_field(self, id: Id) -> Bool { is_named_field(@tree, @labels, id) }

fn LabeledTree.is_of(self, kinds: Set<Kind>, id: Id) -> Bool {
  kind_of(@tree, id) is some(kind) and kinds.has(kind)
}

fn LabeledTree.is_record(self, records: Records, id: Id) -> Bool {
  name = @tree.name(id)
  records.names.has(name) and (records.keyed_names.has(name) or not @is_named_field(id))
}
