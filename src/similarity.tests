import random
import ./document { Document, load, root }
import ./keys { discover }
import ./samples { Sample, tree_of }

fn export(records: Str) -> Document { load("<r>{records}</r>") }

fn profiles(tree: Document) -> List<Profile> {
  labels = discover(tree, tree).old_labels
  tree.children(root).map(id => Profile(tree, labels, id))
}

fn likeness_of(a: Str, b: Str) -> F64 { likeness(profiles(export(a))[0], profiles(export(b))[0]) }

test "each value counts the same, and is split among its words" {
  expect likeness_of(`<p a="1"><b>x</b><c/></p>`, `<p a="1"><c/><b>x</b></p>`) == 1.0
  expect likeness_of(`<p a="1">a b c d e</p>`, `<p a="1">z</p>`) == 0.5
  expect likeness_of(`<p>a b c d</p>`, `<p>a b c e</p>`) == 0.75
  expect likeness_of(`<p a="1" b="2"/>`, `<p a="2"><b>2</b></p>`) == 0.0
}

test "a named field counts as a plain child does, with its text and its other attributes" {
  named =
    profiles(export(`<p><q><f name="a" u="g">1 2</f><f name="b"/><f name="c" u="g"/></q></p>`))
  plain = profiles(export(`<p><q><a u="g">1 2</a><b/><c u="g"/></q></p>`))
  expect named[0].features == plain[0].features
}

test "the most alike are paired first, and the unlike not at all" {
  olds = profiles(export("<p>a b c x</p><p>a b c d</p><p>q r s</p>"))
  news = profiles(export("<p>q y z</p><p>a b c d e</p><p>a b y z</p>"))
  expect similar_pairs(olds, news, (_, _) => true) == [(1, 1), (0, 2)]
  expect similar_pairs(olds, news, (old_at, _) => old_at == 0) == [(0, 1)]
}

test "many copies of one record are paired in order" {
  olds = profiles(export(`<p a="1" b="1"/>`.repeat(500)))
  news = profiles(export(`<p a="1" b="2"/>`.repeat(500)))
  pairs = similar_pairs(olds, news, (_, _) => true)
  expect pairs.size == 500 and pairs.all(pair => pair.0 == pair.1)
}

test "records with no rare value are found after a shuffle, though all were stamped again" {
  cells = List.filled_by(2500, n => "<p x='{n / 50}' y='{n % 50}' at='noon'/>")
  var order = List.filled_by(cells.size, n => n), rng = random.new(1)
  rng.shuffle(edit order)
  news = profiles(export(order.map(n => cells[n].replace("noon", "night")).join("")))
  pairs = similar_pairs(profiles(export(cells.join(""))), news, (_, _) => true)
  expect pairs.size == cells.size and pairs.all(pair => order[pair.1] == pair.0)
}

test "what two records have in common is each feature that both have, at its lesser weight" (
  first: List<Sample>,
  second: List<Sample>,
) {
  (before, after) = (tree_of(first), tree_of(second))
  found = discover(before, after)
  (a, b) = (Profile(before, found.old_labels, root), Profile(after, found.new_labels, root))
  expect common_weight(a, b)
    == a.features.sum(left => b.features.sum(right => if left.hash == right.hash {
      min(left.weight, right.weight)
    } else {
      0
    }))
}
