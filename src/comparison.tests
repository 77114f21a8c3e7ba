import random
import ./changes { Removal }
import ./document { load }
import ./samples { Sample, tree_of }

test "the changes replay, and there are none just when the trees are equal" (
  first: List<Sample>,
  second: List<Sample>,
) {
  (before, after) = (tree_of(first), tree_of(second))
  changes = Comparison(before, after).changes
  expect replay(before, changes) == after and changes.is_empty() == (before == after)
  expect Comparison(before, before).changes.is_empty()
}

test "the changes replay when the documents are much alike" (
  samples: List<Sample>,
  edits: List<(u8, Sample?)>,
) {
  var edited = samples
  for (place, sample) in edits.first_items(3) {
    at = Int(place) % (edited.size + 1)
    if sample is some(new) {
      edited.insert(at, new)
    } else if at < edited.size {
      _ = edited.remove(at)
    }
  }

  (before, after) = (tree_of(samples), tree_of(edited))
  expect replay(before, Comparison(before, after).changes) == after
}

test "the check rejects a list that's incomplete or doesn't fit" {
  (before, after) = (load("<r><a/></r>"), load("<r/>"))
  expect leads_to(before, [:remove(Removal { element: 1 })], after)
  expect not leads_to(before, [], after)
  expect not leads_to(after, [:remove(Removal { element: 1 })], after)
}

// Names each change and the old element that it's about, or the parent for an addition.
fn outline(before: Str, after: Str) -> Text {
  lines = Comparison(load("<r>{before}</r>"), load("<r>{after}</r>")).changes
    .map(change => match change {
      :update(update) => "update {update.element}"
      :add(addition) => "add to {addition.parent}"
      :remove(removal) => "remove {removal.element}"
      :move(placement) => "move {placement.element}"
    })

  lines.join(", ")
}

test "a key follows its record through a move and an edit" {
  expect outline(`<p id="1">a</p><p id="2"/><p id="3"/>`, `<p id="2"/><p id="3"/><p id="1">b</p>`)
    == "move 1, update 1"
}

test "records with different ids are different, however alike" {
  expect outline(`<p id="1" a="x" b="x"/><p id="2"/>`, `<p id="3" a="x" b="x"/><p id="2"/>`)
    == "remove 1, add to 0"
}

test "of several copies, the one that needn't move is kept" {
  expect outline("<p>a</p><p>b</p><p>a</p>", "<p>b</p><p>a</p>") == "remove 1"
}

test "an only child is edited, however much it changed" {
  expect outline("<p>a</p>", `<p x="1">b</p>`) == "update 1, update 1"
}

test "records that are only shuffled are only moved" (samples: List<Sample>, seed: u64) {
  var records = samples.map(sample => Sample { ..sample, climb: 1, has_tail: false })
  before = tree_of(records)
  var rng = random.new(seed)
  rng.shuffle(edit records)
  expect Comparison(before, tree_of(records)).changes.all(change => change is :move(_))
}

test "records with no key are followed by their likeness" {
  before = `<p x="1" y="1">a b c</p><p x="1" y="2">d e f</p><p x="2" y="1">d e f</p>`
  after = `<p x="1" y="2">d e f</p><p x="2" y="1">d e f</p><p x="1" y="1">a b z</p>`
  expect outline(before, after) == "move 1, update 1"
  expect outline("<p>a</p><p>b</p>", "<p>a</p><p>c</p>") == "remove 2, add to 0"
}

test "a record that lacks the key is followed by its likeness" {
  others = `<p id="1" a="x"/><p id="2" a="x"/>`
  expect outline(others + `<p a="x">z</p>`, others + `<p id="3" a="x">z</p>`) == "update 3"
}

test "a key that may be chance can be edited, but one that many records bear out can't" {
  count = each(3, 30)
  before = List.filled_by(count, n => "<p a='x' b='x' mail='{n}'/>").join("")
  expect outline(before, before.replace("'0'", "'new'"))
    == if count == 3 { "update 1" } else { "remove 1, add to 0" }
}
