import random
import ./columns { varying_attributes }
import ./document { load, root }
import ./keys { discover }
import ./samples { Sample, tree_of }

fn export(records: Str) -> Document { load("<r>{records}</r>") }

fn profiles(tree: Document) -> List<Profile> {
  labels = discover(tree, tree).old_labels
  varying = varying_attributes(tree, labels, tree, labels)
  tree.children(root).map(id => Profile(tree, labels, varying, id))
}

// Compares the first record of each export.
fn likeness_of(old_records: Str, new_records: Str) -> F64 {
  (before, after) = (export(old_records), export(new_records))
  found = discover(before, after)
  varying = varying_attributes(before, found.old_labels, after, found.new_labels)
  likeness(
    Profile(before, found.old_labels, varying, 1),
    Profile(after, found.new_labels, varying, 1),
  )
}

test "each value counts the same, and is split among its words" {
  expect likeness_of(`<p a="1"><b>x</b><c/></p>`, `<p a="1"><c/><b>x</b></p>`) == 1.0
  expect likeness_of(`<p a="1"><b>a b c d e</b></p>`, `<p a="1"><b>z</b></p>`) == 0.5
  expect likeness_of(`<p>a b c d</p>`, `<p>a b c e</p>`) == 0.75
  expect likeness_of(`<p a="1" b="2"/>`, `<p a="2"><b>2</b></p>`) == 0.0
}

test "an attribute counts if it has two values in its column, in either export or between them" {
  (one, two) = ("<p><a u='g'>1</a></p>", "<p><a u='g'>2</a></p>")
  other = "<p><a u='kg'/></p>"
  expect likeness_of(one + other, two) == 0.5 and likeness_of(one, two + other) == 0.5
  expect likeness_of(one, one.replace("'g'", "'kg'")) == 0.5

  // The first lacks the attribute, and the rest aren't in the column.
  outsider =
    each("<p><a/></p>", "<p><b u='kg'/></p>", "<q><a u='kg'/></q>", "<p><a u='kg'><b/></a></p>")
  expect likeness_of(one + outsider, two) == 0.0
}

test "named fields have a column for each name" {
  row = "<p><f name='a' u='g'>1</f><f name='b' u='kg'>1</f></p>"
  expect likeness_of(row, row.replace("1", "2")) == 0.0
}

test "an element with children is no cell, so its attributes always count" {
  record = "<p><q u='g'><a u='g'>1</a></q></p>"
  expect likeness_of(record, record.replace("1", "2")) == 0.5
}

test "a cell that's left with nothing is an empty field" {
  expect likeness_of("<p><a nil='1'/><b>1</b></p>", "<p><a/><b>2</b></p>") == 0.5
}

test "a record with no children keeps its constant attributes, unless its value differs" {
  expect likeness_of(`<p a="1" b="1"/>`, `<p a="1" b="2"/>`) == 0.5
  expect likeness_of(`<p name="a" v="1"/>`, `<p name="b" v="1"/>`) == 0.5
  expect likeness_of(`<p a="1">a b c d e</p>`, `<p a="1">z</p>`) == 0.0
  expect likeness_of(`<p a="1" v="1"/>`, `<p a="1" v="2"/>`) == 0.0
}

test "a named field counts as a plain child does, with its text and its other attributes" {
  other_unit = each("'g'", "'kg'")
  features = [
    "<p><q><f name='a' u='g'>1 2</f><f name='b'/><f name='c' u='g'/></q></p>",
    "<p><q><a u='g'>1 2</a><b/><c u='g'/></q></p>",
  ].map(row => profiles(export(row + row.replace("'g'", other_unit)))[0].features)
  expect features[0] == features[1]
}

test "the most alike are paired first, and the unlike not at all" {
  olds = profiles(export("<p>a b c x</p><p>a b c d</p><p>q r s</p>"))
  news = profiles(export("<p>q y z</p><p>a b c d e</p><p>a b y z</p>"))
  expect similar_pairs(olds, news, (_, _) => true) == [(1, 1), (0, 2)]
  expect similar_pairs(olds, news, (old_at, _) => old_at == 0) == [(0, 1)]
}

test "many copies of one record are paired in order" {
  olds = profiles(export(`<p a="1" b="1"/>`.repeat(500)))
  news = profiles(export(`<p a="1" b="2"/>`.repeat(500)))
  pairs = similar_pairs(olds, news, (_, _) => true)
  expect pairs.size == 500 and pairs.all(pair => pair.0 == pair.1)
}

test "records with no rare value are found after a shuffle, though all were stamped again" {
  cells = List.filled_by(2500, n => "<p x='{n / 50}' y='{n % 50}' at='noon'/>")
  var order = List.filled_by(cells.size, n => n), rng = random.new(1)
  rng.shuffle(edit order)
  news = profiles(export(order.map(n => cells[n].replace("noon", "night")).join("")))
  pairs = similar_pairs(profiles(export(cells.join(""))), news, (_, _) => true)
  expect pairs.size == cells.size and pairs.all(pair => order[pair.1] == pair.0)
}

test "what two records have in common is each feature that both have, at its lesser weight" (
  first: List<Sample>,
  second: List<Sample>,
) {
  (before, after) = (tree_of(first), tree_of(second))
  found = discover(before, after)
  varying = varying_attributes(before, found.old_labels, after, found.new_labels)
  a = Profile(before, found.old_labels, varying, root)
  b = Profile(after, found.new_labels, varying, root)
  expect common_weight(a.features, b.features)
    == a.features.sum(left => b.features.sum(right => if left.hash == right.hash {
      min(left.weight, right.weight)
    } else {
      0
    }))
}

// Records have this many values, each of this many words out of this many.
data Shape { values: Int, words: Int, vocabulary: Int }

fn Shape.value(self, edit rng: random.Rng) -> Text {
  List.filled_by(@words, _ => "w{rng.below(@vocabulary)}").join(" ")
}

// A record lacks the values that are none. The first comes again at the end, so there is no key.
fn list_of(records: [List<Text?>]) -> Document {
  var xml = ""
  for record in records + records[..1] {
    xml.add(
      "<p {List.filled_by(record.size, n => record[n].map(it => "a{n}='{it}'") else "").join(" ")}/>"
    )
  }

  export(xml)
}

// This compares every record with every other.
test "records that differ in one value are matched, if neither has another as alike" (seed: u8) {
  set_time_limit(120s)
  shape = each(
    Shape { values: 10, words: 1, vocabulary: 3 },
    Shape { values: 1, words: 8, vocabulary: 12 },
    Shape { values: 2, words: 5, vocabulary: 4 },
  )
  var rng = random.new(u64(seed)), olds = List<List<Text?>>(), news = List<List<Text?>>()
  for _ in 0..120 {
    record: List<Text?> = List.filled_by(shape.values, _ => some(shape.value(edit rng)))
    var edited = record
    at = rng.below(shape.values)
    edited[at] = if rng.below(4) == 0 { none } else { shape.value(edit rng) }
    (was, now) = if rng.below(2) == 0 { (record, edited) } else { (edited, record) }
    olds.push(was)
    news.insert(rng.below(news.size + 1), now)
  }

  (before, after) = (list_of(olds), list_of(news))
  (old_profiles, new_profiles) = (profiles(before), profiles(after))
  scores = old_profiles.map(was => new_profiles.map(now => likeness(was, now)))
  pairs = similar_pairs(old_profiles, new_profiles, (_, _) => true)
  for a, was in olds {
    b = scores[a].find_max_by(score => score) else continue
    best = scores[a][b]
    rivals = scores[a].count(score => score >= best) + scores.count(row => row[b] >= best) - 2
    if best < 0.5 or rivals > 0 { continue }
    if List.filled_by(shape.values, n => was[n] != news[b][n]).count(it => it) == 1 {
      expect pairs.has((a, b))
    }
  }
}

test "the search by words finds a value that has as much in common as any" (
  seed: u8,
  is_needy: Bool,
) {
  // Low numbers are far more common than high ones, as words are.
  var rng = random.new(u64(seed))
  values = List.filled_by(120, _ => {
    text = List
      .filled_by(1 + rng.below(6), _ => "{rng.below(1 + rng.below(1 + rng.below(40)))}")
      .join(" ")
    features_of([(Place { path: 0 }, text[..])])
  })

  needed = if is_needy { value_weight / 2 } else { 0 }
  var search = WordSearch(copy values[..100])
  for words in values[100..] {
    best = values[..100].map(other => common_weight(words, other)).max() else 0
    found = search.closest(words, needed)
    if best > 0 and best >= needed {
      expect found.map(at => common_weight(words, values[at])) == best
    }
  }
}
