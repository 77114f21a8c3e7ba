// Tests --ignore on drawn documents, against a plain model of what README.md and NOTES.md say of
// it. The model mustn't call ignoring or given_key.
import random
import ./answers { outcome_of, partners }
import ./changes { replay }
import ./comparison { Comparison }
import ./coverage { Refusal }
import ./document { Document, Id, Row, root }
import ./key_syntax { parse_key }
import ./report { diff_report, report }
import ./samples { Name, Sample, Value, tree_of }

type Owner = r | a | b
type Attribute = id | x

// A child may have a test on its @x.
type Field = attribute(Attribute) | child(Name, Value?)

data PlainIgnore { owner: Owner, field: Field }

fn PlainIgnore.written(self) -> Text {
  "{@owner.name}/" + match @field {
    :attribute(attribute) => "@{attribute.name}"
    :child(child, none) => child.name
    :child(child, some(x)) => "{child.name}[@x=\"{x}\"]"
  }
}

fn is_ignored(ignores: [PlainIgnore], tree: Document, id: Id) -> Bool {
  parent = tree.parent(id) else return false
  ignores.any(
    it => it.owner.name == tree.name(parent)
      and it.field is :child(child, x)
      and child.name == tree.name(id)
      and (x is none or tree.content(id).attributes.get("x") == x.map(value => "{value}"))
  )
}

fn ignored_attributes(ignores: [PlainIgnore], owner: Str) -> List<Text> {
  ignores.filter_map(it => if it.owner.name == owner and it.field is :attribute(name) {
    some("{name.name}")
  } else {
    none
  })
}

// Lists a subtree as it would be if the export had never had the ignored fields.
fn rows_left(ignores: [PlainIgnore], tree: Document, id: Id, depth: Size) -> List<Row> {
  var content = copy tree.content(id)
  for name in ignored_attributes(ignores, tree.name(id)) { content.attributes.swap_remove(name) }
  var rows: List<Row> = [Row { depth, content }], last_child: Size? = none
  for child in tree.children(id) {
    if not is_ignored(ignores, tree, child) {
      last_child = rows.size
      rows.append(rows_left(ignores, tree, child, depth + 1))
    } else if last_child is some(at) {
      rows[at].content.tail.add(tree.content(child).tail)
    } else {
      rows[0].content.text.add(tree.content(child).tail)
    }
  }

  rows
}

fn without(ignores: [PlainIgnore], tree: Document) -> Document {
  Document.of_rows(rows_left(ignores, tree, root, 0))
}

fn edited(samples: [Sample], edits: [(u8, Sample)]) -> Document {
  var list = copy samples
  for (place, sample) in edits.first_items(4) { list.insert(Int(place) % (list.size + 1), sample) }
  tree_of(list)
}

test "a report reads as if neither export had the ignored fields, and the changes still replay" (
  samples: List<Sample>,
  edits: List<(u8, Sample)>,
  drawn: List<PlainIgnore>,
) {
  ignores = drawn.first_items(3)
  (before, after) = (edited(samples, edits.last_items(1)), edited(samples, edits))
  options = ignores.map(it => it.written())
  keys: List<Str> = each([], ["r/a by @id + @x"])
  plain = Comparison.with_keys(
    without(ignores, before),
    without(ignores, after),
    keys.map(key => parse_key(key)),
  ) catch Refusal(expected) {
    _ = outcome_of(before, after, options, keys) catch Refusal(refusal) {
      expect refusal == expected
      return
    }

    panic("the key was accepted")
  }

  outcome = outcome_of(before, after, options, keys)
  expect replay(before, outcome.changes()) == after
  expect diff_report(outcome)
    == if before == after {
      "no differences\n"
    } else if plain.before == plain.after {
      "only ignored fields differ\n"
    } else {
      ignores.map(it => "ignored  {it.written()}\n").join("") + report(plain)
    }
}

// Gives the ignored fields new values, which would often make good keys.
fn restamped(ignores: [PlainIgnore], tree: Document, edit rng: random.Rng) -> Document {
  var rows = rows_left([], tree, root, 0)
  for id in 0..rows.size {
    edit content = rows[id].content
    if is_ignored(ignores, tree, id) { content.text = "{rng.below(20)}" }
    for name in ignored_attributes(ignores, tree.name(id)) {
      // A test could pick other children by a new @x.
      if name == "x" and ignores.any(it => it.field is :child(_, some(_))) { continue }
      content.attributes[name] = "{rng.below(20)}"
    }
  }

  Document.of_rows(rows)
}

test "what an ignored field holds never decides which records are matched" (
  samples: List<Sample>,
  edits: List<(u8, Sample)>,
  drawn: List<PlainIgnore>,
  seed: u64,
) {
  var rng = random.new(seed)
  ignores = drawn.first_items(3)
  (before, after) = (tree_of(samples), edited(samples, edits))
  options = ignores.map(it => it.written())
  first = outcome_of(before, after, options).shown
  second = outcome_of(
    restamped(ignores, before, edit rng),
    restamped(ignores, after, edit rng),
    options,
  ).shown
  expect partners(first) == partners(second)
  expect report(first) == report(second)
}
