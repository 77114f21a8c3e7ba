// Pairs records by how much of their content they share, for those that no key has paired.
part near_copies

import ./columns { Varying, is_constant, is_constant_attribute }
import ./digests { with_hash, with_text }
import ./document { Document, Id }
import ./given_key { Spot }
import ./labels { Label }
import ./named_fields { field_name, is_named_field, name_attributes, value_attributes }
import ./pairing_rules { has_value, is_row }

// Where a value is in its record. `path` is a hash of the way to it, in which an attribute such as
// @val has its usual spelling. `spelling` says which one it really has.
data Place { path: u64, spelling: Size = 0 }

// A word, hashed along with the place of the value that it's in.
data Feature { hash: u64, weight: Int }

// A record's features, in order of their hashes. Only a row of named fields has `whole_values`.
pub type Profile {
  features: List<Feature>,
  weight: Int,
  values: List<(Place, Str)>,
  whole_values: Set<(Place, Str)>?,
  cell: CellProfile?,
}

// A record that's itself a cell: a hash of its value, and the features of its constant attributes.
data CellProfile { value: u64, constants: List<Feature> }

pub spec fn Profile.describes(
  self,
  tree: Document,
  labels: [Label?],
  varying: Varying,
  record: Id,
) -> Bool {
  values = @whole_values else return not is_row(tree, labels, record)
  every (_, value) in values {
    has_value(tree, labels, varying, record, value) and (value == "" or not value.is_blank())
  }
}

pub spec fn may_be_related(a: Profile, b: Profile) -> Bool {
  if a.whole_values is some(left) and b.whole_values is some(right) {
    any value in right { left.has(value) }
  }
}

// A value's words share this weight, so that a long description counts no more than a short name.
const value_weight = 720_720_000

// Only this many levels of a record count, or a deep document would take quadratic time.
const levels = 8

pub fn Profile.new(
  tree: Document,
  labels: [Label?],
  varying: Varying,
  record: Id,
  left_out: [Spot] = [],
) -> Profile {
  from tree
  claim result.describes(tree, labels, varying, record)

  values = values_in(tree, labels, varying, record, left_out)
  features = features_of(values)
  has_columns = tree.children(record).any(id => is_named_field(tree, labels, id))
  Profile {
    weight: features.sum(feature => feature.weight),
    features,
    whole_values: if has_columns { whole_values(values) } else { none },
    cell: as_cell(tree, labels, varying, record, left_out),
    values,
  }
}

// Returns none if the record has no constant attribute, apart from its key.
fn as_cell(
  tree: Document,
  labels: [Label?],
  varying: Varying,
  record: Id,
  left_out: [Spot],
) -> CellProfile? {
  content = tree.content(record)
  var constants = List<(Place, Str)>()
  for name, value in content.attributes {
    if labels[record] is some(label) and label.is_in_attribute(name) { continue }
    if left_out.has(Spot { element: record, attribute: name[..] }) { continue }
    if is_constant_attribute(tree, labels, varying, record, name) {
      constants.push((attribute_place(0, name), value[..]))
    }
  }

  if constants.is_empty() { return none }
  var value = with_text(0, content.text)
  for name in value_attributes {
    if content.attributes.get(name) is some(held) { value = with_text(value, held) }
  }

  CellProfile { value, constants: features_of(constants) }
}

// Lists a record's values, apart from the constant attributes of the cells that it holds.
// A named field inside the record is read as a plain child of that name. If the record is itself a
// named field, its name is one of its values, so that it can be matched after it's renamed.
fn values_in(
  tree: Document,
  labels: [Label?],
  varying: Varying,
  record: Id,
  left_out: [Spot],
) -> List<(Place, Str)> {
  from tree
  claim every (_, value) in result { has_value(tree, labels, varying, record, value) }

  var values = List<(Place, Str)>(), pending: List<(Id, u64, Int)> = [(record, 0, 1)]
  while pending.pop() is some((id, path, level)) {
    invariant every (next, _, _) in pending { tree.is_within(next, record) and next >= record }

    content = tree.content(id)
    var is_bare = tree.children(id).is_empty()
    for name, value in content.attributes {
      invariant if is_bare {
        tree.children(id).is_empty() and every key, _ in content.attributes {
          _rest.has(key) or (id != record and is_constant(tree, labels, varying, id, key))
        }
      }

      if left_out.has(Spot { element: id, attribute: name[..] }) {
        is_bare = false
        continue
      }

      if id != record and is_constant_attribute(tree, labels, varying, id, name) { continue }
      values.push((attribute_place(path, name), value[..]))
      is_bare = false
    }

    has_text = is_bare or not content.text.is_empty()
    if has_text and not left_out.has(Spot { element: id }) {
      values.push((Place { path }, content.text[..]))
    }

    if level == levels { continue }
    for child in tree.children(id) {
      tail = tree.content(child).tail
      if not tail.is_empty() { values.push((Place { path }, tail[..])) }
      name = field_name(tree, labels, child) else tree.name(child)
      pending.push((child, with_text(path, name), level + 1))
    }
  }

  values
}

fn attribute_place(element_path: u64, name: Str) -> Place {
  path = with_hash(element_path, 1)
  for spellings in [name_attributes[..], value_attributes[..]] {
    spelling = spellings.find(name) else continue
    return Place { path: with_text(path, spellings[0]), spelling }
  }

  Place { path: with_text(path, name) }
}

fn features_of(values: [(Place, Str)]) -> List<Feature> {
  var weights = Map<u64, Int>()
  for (place, value) in values {
    var words = value.words().list()
    if words.is_empty() { words.push("") }
    for word in words {
      // The order of the hashes breaks ties in `candidates`. So the spelling is added, and not
      // mixed in, which tells spellings apart without changing that order.
      hash = with_text(with_hash(place.path, 2), word) +% u64(place.spelling)
      weights.get_or_insert(hash, 0) += value_weight.ceil_div(words.size)
    }
  }

  weights.map((hash, weight) => Feature { hash, weight }).sorted_by(feature => feature.hash)
}

// An empty value counts, but a run of white space is likelier to be the layout between two fields.
fn whole_values(values: [(Place, Str)]) -> Set<(Place, Str)> {
  Set.of(values.filter(((_, value)) => value.is_empty() or not value.is_blank()))
}

// Two rows with no value in common are different rows, however many words they share.
fn are_unrelated_rows(a: Profile, b: Profile) -> Bool {
  a.whole_values is some(left) and b.whole_values is some(right) and not left.has_any(right)
}

// This only walks the smaller record, since a very large one may be compared with many others.
fn common_weight(a: [Feature], b: [Feature]) -> Int {
  var few = a, many = b, common = 0
  if few.size > many.size { swap(edit few, edit many) }
  for feature in few {
    other = many.get(many.partition_point(each => each.hash < feature.hash)) else break
    if other.hash == feature.hash { common += min(feature.weight, other.weight) }
  }

  common
}

// Returns the weight that two records have in common, and the weight that only one of them has. A
// constant attribute doesn't make cells with different values alike.
fn overlap(a: Profile, b: Profile) -> (Int, Int) {
  var common = common_weight(a.features, b.features)
  unshared = a.weight + b.weight - 2 * common
  if a.cell is some(left) and b.cell is some(right) and left.value != right.value {
    common -= common_weight(left.constants, right.constants)
  }

  (common, unshared)
}

// Returns the share of their weight that two records have in common, from 0 to 1.
fn likeness(a: Profile, b: Profile) -> F64 {
  (common, unshared) = overlap(a, b)
  if common == 0 { 0.0 } else { F64(2 * common) / F64(2 * common + unshared) }
}

// Says whether two records with the same key share most of their other values, if they have any.
// `key_values` is how many of each profile's values are the key's.
pub fn mostly_agree(a: Profile, b: Profile, key_values: Size) -> Bool {
  (common, unshared) = overlap(a, b)
  unshared == 0 or unshared < 2 * (common - key_values * value_weight)
}

const least_likeness = 0.5

// Each record is compared with about this many others in a round, and not with all of them.
const candidates_per_record = 32
const rounds = 4

// Lists the records that have each feature, by their indexes.
type Index = Map<u64, List<Size>>

fn index_of(profiles: [Profile], members: [Size]) -> Index {
  var index: Index = Map()
  for at in members {
    for feature in profiles[at].features { index.get_or_insert(feature.hash, []).push(at) }
  }

  index
}

// Hashes just the features that the other side has too. Records that differ only in something like
// a timestamp get the same signature, even if each of their other values is common.
fn signature(profile: Profile, other_side: Index) -> u64 {
  var hash: u64 = 0
  for feature in profile.features {
    if other_side.has(feature.hash) { hash = with_hash(hash, feature.hash) }
  }

  hash
}

// Lists the hashes of a record's features. A cell's constant attributes come last, to lose any tie.
fn search_order(profile: Profile) -> List<u64> {
  hashes = profile.features.map(feature => feature.hash)
  cell = profile.cell else return hashes
  constants = Set.of(cell.constants.map(feature => feature.hash))
  hashes.sorted_by(hash => constants.has(hash))
}

// Finds the new records that share an old one's rarest features. Where many have a feature, it
// takes those that are about as far along their list as the old record is along its own.
fn candidates(old_at: Size, hashes: [u64], old_index: Index, new_index: Index) -> Set<Size> {
  var found = Set<Size>()
  for hash in hashes.filter(hash => new_index.has(hash)).sorted_by(hash => new_index[hash].size) {
    (peers, holders) = (old_index[hash], new_index[hash])
    middle = peers.partition_point(at => at < old_at) * holders.size / peers.size
    start = max(min(middle - candidates_per_record / 2, holders.size - candidates_per_record), 0)
    found.extend(holders[start..].first_items(candidates_per_record))
    if found.size >= candidates_per_record { break }
  }

  found
}

data Proposal { likeness: F64, old_at: Size, new_at: Size }

fn proposals(
  olds: [Profile],
  free_olds: [Size],
  news: [Profile],
  free_news: [Size],
  near: Map<Size, Set<Size>>,
) -> List<Proposal> {
  claim every each in result {
    each.old_at < olds.size
      and each.new_at < news.size
      and may_be_related(olds[each.old_at], news[each.new_at])
  }

  var old_index = index_of(olds, free_olds), new_index = index_of(news, free_news)
  old_signatures = free_olds.map(at => signature(olds[at], new_index))
  new_signatures = free_news.map(at => signature(news[at], old_index))
  for n, at in free_olds { old_index.get_or_insert(old_signatures[n], []).push(at) }
  for n, at in free_news { new_index.get_or_insert(new_signatures[n], []).push(at) }

  var found = List<Proposal>()
  for n, old_at in free_olds {
    var hashes = search_order(olds[old_at])
    hashes.insert(0, old_signatures[n])
    var likeliest = candidates(old_at, hashes, old_index, new_index)

    // They're found in the order of their hashes, which a dump's spelling would change.
    if near.get(old_at) is some(others) { likeliest.extend(others.keys().sorted()) }
    for new_at in likeliest {
      score = likeness(olds[old_at], news[new_at])
      if score < least_likeness or are_unrelated_rows(olds[old_at], news[new_at]) { continue }
      found.push(Proposal { likeness: score, old_at, new_at })
    }
  }

  found
}

// Returns pairs of indexes, the most alike first and then the nearest, with no index twice.
pub fn similar_pairs(
  olds: [Profile],
  news: [Profile],
  may_pair: fn(Size, Size) -> Bool,
) -> List<(Size, Size)> {
  claim every (a, b) in result {
    a < olds.size and b < news.size and may_be_related(olds[a], news[b]) and may_pair(a, b)
  }

  var pairs = List<(Size, Size)>()
  var free_olds = List.filled_by(olds.size, at => Size(at))
  var free_news = List.filled_by(news.size, at => Size(at))
  for round in 0..rounds {
    // In a short list, every record is a candidate anyway.
    is_long = news.size > candidates_per_record
    near: Map<Size, Set<Size>> = if round == 0 and is_long {
      near_copies(olds, news)
    } else {
      Map()
    }

    var best_first = proposals(olds, free_olds, news, free_news, near)
    best_first.sort_by(proposal => (-proposal.likeness, (proposal.old_at - proposal.new_at).abs()))
    var taken_olds = Set<Size>(), taken_news = Set<Size>()
    for Proposal { old_at, new_at, .. } in best_first {
      if taken_olds.has(old_at) or taken_news.has(new_at) or not may_pair(old_at, new_at) {
        continue
      }

      taken_olds.add(old_at)
      taken_news.add(new_at)
      pairs.push((old_at, new_at))
    }

    if taken_olds.is_empty() { break }
    free_olds.retain(at => not taken_olds.has(at))
    free_news.retain(at => not taken_news.has(at))
  }

  pairs
}
