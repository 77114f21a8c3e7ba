// Finds the elements that can be recognized anywhere in a document, and so under a new parent.
import ./columns { Varying }
import ./document { Document, Id }
import ./given_key { GivenKey }
import ./holders { singletons, sole_holders }
import ./labels { Family, Label }
import ./named_fields { is_named_field }
import ./pairing_rules { Exports }
import ./similarity { Profile, mostly_agree }

// Pairs the subtrees that are the same in both documents, and have no other copy in either.
pub fn twins(old_digests: [u64], new_digests: [u64]) -> List<(Id, Id)> {
  singletons(sole_holders(with_ids(old_digests)), sole_holders(with_ids(new_digests)))
}

fn with_ids(digests: [u64]) -> List<(u64, Id)> {
  List.filled_by(digests.size, id => (digests[id], Id(id)))
}

// Returns the names whose elements are all in both documents, unchanged and as many times.
pub fn intact_names(
  before: Document,
  old_digests: [u64],
  after: Document,
  new_digests: [u64],
) -> Set<Text> {
  var balances = Map<Text, u64>()
  for (tree, digests, is_old) in [(before, old_digests, true), (after, new_digests, false)] {
    for id, digest in digests {
      edit balance = balances.get_or_insert(tree.name(id), 0)
      balance = if is_old { balance +% digest } else { balance -% digest }
    }
  }

  Set.of(balances.filter((_, balance) => balance == 0).keys())
}

// The records among which a key has to be unique: a whole family, or those under parents of one
// name.
data Scope { family: Family, parent: Str? = none }

spec fn are_keys_of(tree: Document, labels: [Label?], scopes: Map<Scope, List<(Str, Id)>>) -> Bool {
  every scope, keys in scopes {
    every (value, id) in keys {
      id < min(tree.size(), labels.size)
        and labels[id] is some(label)
        and label.value == value
        and match scope.family {
          :given(index) => label.given() == index
          :field(name, field) => tree.name(id) == name and label.field() == field
        }
    }
  }
}

fn keys_by_scope(tree: Document, labels: [Label?]) -> Map<Scope, List<(Str, Id)>> {
  claim are_keys_of(tree, labels, result)

  var scopes = Map<Scope, List<(Str, Id)>>()
  for id, maybe_label in labels {
    invariant are_keys_of(tree, labels, scopes)

    label = maybe_label else continue
    family = label.main_family(tree.name(id))
    scopes.get_or_insert(Scope { family }, []).push((label.value, id))

    // A given key says which records it covers. A discovered one may be unique in just one kind.
    if label.origin is :discovered(_) {
      parent = tree.name(tree.parent(id) else panic("the root has no key"))
      scopes.get_or_insert(Scope { family, parent }, []).push((label.value, id))
    }
  }

  scopes
}

// Pairs records by keys that are mostly unique in the whole document. Line numbers aren't, so the
// only third line in one order isn't taken for the only third line in another.
//
// Ids that each table counts for itself are mostly unique too, if one table is long. So once a key
// is seen to repeat, the records have to bear it out. A named field's name is never such a count.
pub fn same_keys(
  before: Document,
  old_labels: [Label?],
  after: Document,
  new_labels: [Label?],
  varying: Varying,
  given_keys: [GivenKey],
) -> List<(Id, Id)> {
  spec both = Exports { before, after, old_labels, new_labels }
  claim every (old_id, new_id) in result { both.have_a_key_in_common(old_id, new_id) }

  var pairs = List<(Id, Id)>()
  new_scopes = keys_by_scope(after, new_labels)
  for scope, olds in keys_by_scope(before, old_labels) {
    news = new_scopes.get(scope) else continue
    (old_holders, new_holders) = (sole_holders(olds), sole_holders(news))
    (old_unique, new_unique) = (unique_count(old_holders), unique_count(new_holders))
    if 2 * old_unique <= olds.size or 2 * new_unique <= news.size { continue }
    never_repeats = old_unique == olds.size and new_unique == news.size
    for (old_id, new_id) in singletons(old_holders, new_holders) {
      if never_repeats or is_named_field(before, old_labels, old_id) {
        pairs.push((old_id, new_id))
        continue
      }

      // A given key may have parts that are missing or too deep to count, so its weight isn't
      // known, and it's left out. A discovered key stays in, and counts as one value. Leaving that
      // out too would change some answers, since an empty key beside an attribute weighs nothing.
      (old_spots, new_spots, key_values) = match scope.family {
        :given(at) => (given_keys[at].spots(before, old_id), given_keys[at].spots(after, new_id), 0)
        :field(_, _) => ([], [], 1)
      }

      was = Profile(before, old_labels, varying, old_id, old_spots)
      now = Profile(after, new_labels, varying, new_id, new_spots)
      if mostly_agree(was, now, key_values) { pairs.push((old_id, new_id)) }
    }
  }

  pairs
}

fn unique_count(holders: Map<Str, Id?>) -> Size { holders.count((_, holder) => holder is not none) }

// A record that has no partner yet. It's loose unless it's inside another that has none.
pub data Stray { id: Id, digest: u64, size: Size, is_loose: Bool }

// Pairs the strays that are exact copies, if either is loose. The largest go first and take all
// that's inside them, so the pairs are whole subtrees.
pub fn stray_copies(olds: [Stray], news: [Stray]) -> List<(Id, Id)> {
  var pairs = List<(Id, Id)>(), old_taken = Set<Id>(), new_taken = Set<Id>()
  new_groups = news.group_by(stray => stray.digest)
  for digest, old_group in olds.sorted_by(stray => -stray.size).group_by(stray => stray.digest) {
    new_group = new_groups.get(digest) else continue
    (leavers, joiners) = (loose_first(old_group, old_taken), loose_first(new_group, new_taken))
    for at, was in leavers {
      now = joiners.get(at) else break
      if not was.is_loose and not now.is_loose { break }
      pairs.push((was.id, now.id))
      for id in was.id..was.id + was.size { old_taken.add(id) }
      for id in now.id..now.id + now.size { new_taken.add(id) }
    }
  }

  pairs
}

fn loose_first(strays: [Stray], taken: Set<Id>) -> List<Stray> {
  strays.filter(stray => not taken.has(stray.id)).sorted_by(stray => not stray.is_loose)
}
