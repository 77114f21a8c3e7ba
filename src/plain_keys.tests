// Tests given keys on drawn documents, against a plain model of what README.md and NOTES.md say of
// --key. The model mustn't call given_key or coverage.
import ./changes { replay }
import ./comparison { Comparison }
import ./coverage { Refusal }
import ./document { Document, Id }
import ./key_syntax { parse_key }
import ./samples { Sample, tree_of }

// `parts` are "@id", "@x" or the name of a child. `x` is a test on the parent.
data PlainKey { parent: Text, x: Text? = none, record: Text, parts: List<Text> }

fn PlainKey.written(self) -> Text {
  test_text = @x.map(value => "[@x=\"{value}\"]") else ""
  "{@parent}{test_text}/{@record} by {@parts.join(" + ")}"
}

fn PlainKey.has_parent(self, tree: Document, id: Id) -> Bool {
  tree.name(id) == @parent and (@x is none or tree.content(id).attributes.get("x") == @x)
}

fn PlainKey.has_record(self, tree: Document, id: Id) -> Bool {
  tree.name(id) == @record and tree.parent(id) is some(parent) and @has_parent(tree, parent)
}

// Lists what a part finds. An element with children is none.
fn finds(part: Str, tree: Document, id: Id) -> List<Text?> {
  if part.strip_prefix("@") is some(name) {
    return [some(copy (tree.content(id).attributes.get(name) else return []))]
  }

  tree.children(id)
    .filter(child => tree.name(child) == part)
    .map(child => if tree.children(child).is_empty() {
      some(tree.content(child).text)
    } else {
      none
    })
}

// The keys with a test come first in each list, so the first to cover a record wins.
fn winner(keys: [PlainKey], tree: Document, id: Id) -> Size? {
  keys.find_where(key => key.has_record(tree, id))
}

fn key_of(keys: [PlainKey], tree: Document, id: Id) -> (Size, List<List<Text?>>)? {
  at = try winner(keys, tree, id)
  found = keys[at].parts.map(part => finds(part, tree, id))
  if found.all(things => things.is_empty()) { none } else { (at, found) }
}

fn ids(tree: Document) -> List<Id> { List.filled_by(tree.size(), id => Id(id)) }

fn is_faulty(keys: [PlainKey], tree: Document, id: Id) -> Bool {
  key = key_of(keys, tree, id) else return false
  key.1.any(things => things.size > 1 or things.has(none))
    or (ids(tree)
      .any(
        other => other != id
          and tree.parent(other) == tree.parent(id)
          and key_of(keys, tree, other) == key
      ))
}

fn is_misspelt(keys: [PlainKey], at: Size, trees: [Document]) -> Bool {
  key = keys[at]
  if trees.any(tree => ids(tree).any(id => winner(keys, tree, id) == at)) {
    return key.parts.any(
      part => trees.all(
        tree => ids(tree)
          .all(id => winner(keys, tree, id) != at or finds(part, tree, id).is_empty())
      )
    )
  }

  child_counts = trees.flat_map(
    tree => ids(tree).filter(id => key.has_parent(tree, id)).map(id => tree.children(id).size)
  )
  child_counts.max() != 0 and not trees.any(tree => ids(tree).any(id => key.has_record(tree, id)))
}

fn drawn_keys() -> List<PlainKey> {
  top = PlainKey { parent: "r", record: "a", parts: ["@id", "@x"] }
  inner = PlainKey { parent: "a", record: "b", parts: ["@id"] }
  each(
    [top],
    [PlainKey { ..top, parts: ["@x", "id"] }],
    [inner, top],
    [PlainKey { ..inner, x: "1", parts: ["@x", "@id"] }, inner],
  )
}

fn expect_rules(keys: [PlainKey], before: Document, after: Document) {
  trees: List<Document> = [before, after]
  is_refused = trees.any(tree => ids(tree).any(id => is_faulty(keys, tree, id)))
    or List.filled_by(keys.size, at => is_misspelt(keys, at, trees)).has(true)
  comparison = Comparison.with_keys(
    before,
    after,
    keys.map(key => parse_key(key.written())),
  ) catch Refusal(_) {
    expect is_refused
    return
  }

  expect not is_refused and replay(before, comparison.changes) == after
  pairing = comparison.pairing
  for old_id in ids(before) {
    was = key_of(keys, before, old_id) else continue
    for new_id in ids(after) {
      now = key_of(keys, after, new_id) else continue
      if was.0 != now.0 { continue }
      is_matched = pairing.new_of(old_id) == new_id
      old_parent = before.parent(old_id) else panic("the root has no key")
      if was != now {
        expect not is_matched
      } else if pairing.new_of(old_parent) == after.parent(new_id) {
        expect is_matched
      }
    }
  }
}

test "given keys are refused just when they should be, and otherwise keep rules 1 and 11" (
  first: List<Sample>,
  second: List<Sample>,
) {
  expect_rules(drawn_keys(), tree_of(first), tree_of(second))
}

// Most drawn documents are refused, so this leaves out each element that would bring that about.
fn fit_for(keys: [PlainKey], samples: [Sample]) -> Document {
  var kept: List<Sample> = [
    Sample { climb: 1, name: :a, id: 0, x: 1, text: none, has_tail: false },
    Sample { climb: 0, name: :b, id: 0, x: 0, text: none, has_tail: false },
    Sample { climb: 1, name: :id, id: none, x: none, text: 0, has_tail: false },
  ]
  for sample in samples {
    tree = tree_of(kept + [sample])
    if not ids(tree).any(id => is_faulty(keys, tree, id)) { kept.push(sample) }
  }

  tree_of(kept)
}

test "given keys keep rules 1 and 11 in documents that are much alike" (
  samples: List<Sample>,
  edits: List<(u8, Sample)>,
) {
  var edited = samples
  for (place, sample) in edits.first_items(4) {
    edited.insert(Int(place) % (edited.size + 1), sample)
  }

  keys = drawn_keys()
  trees = [samples, edited].map(list => fit_for(keys, list))
  expect_rules(keys, trees[0], trees[1])
  expect_rules(keys, trees[1], trees[0])
}
