// What the passes have to do together. Each part in matching/ has its own tests beside it.
import random
import ./answers { compare }
import ./comparison { Comparison }
import ./document { Content }
import ./plain_replay { Tree, nested }
import ./samples { Name, Sample, Value, columns_of, dealt, tree_of }

test "records that are only shuffled are only moved" (samples: List<Sample>, seed: u64) {
  var records = samples.map(sample => Sample { ..sample, climb: 1, has_tail: false })
  before = tree_of(records)
  var rng = random.new(seed)
  rng.shuffle(edit records)
  expect Comparison(before, tree_of(records)).changes.all(change => change is :move(_))
}

fn expect_only_moves(records: [Text], homes: [(Value, Value)], seed: u64) {
  var rng = random.new(seed)
  group_names = each("g g g g", "g g h h", "a b c d").words().list()
  before = dealt(records, homes.map(home => home.0), group_names, edit rng)
  after = dealt(records, homes.map(home => home.1), group_names, edit rng)
  expect compare("<r>{before}</r>", "<r>{after}</r>").changes.all(change => change is :move(_))
}

test "records that are dealt to other parents are only moved" (
  homes: List<(Value, Value)>,
  has_ids: Bool,
  seed: u64,
) {
  // Two records share a parent. If none did, p wouldn't be a repeated element, but a field of g.
  all_homes = homes + [(0, 0), (0, 0)]
  records = List.filled_by(all_homes.size, n => {
    id = if has_ids { "id='{n}'" } else { "" }
    "<p {id} x='{n / 3}' y='{n % 3}'/>"
  })

  expect_only_moves(records, all_homes, seed)
}

// A record, and the groups that it's in before and after.
data Deal { x: Value, y: Value, from: Value, to: Value }

test "records that are dealt to other parents are only moved, though they have copies" (
  deals: List<Deal>,
  seed: u64,
) {
  form = each("<p x='X' y='Y'/>", "<p><x>X</x><y>Y</y></p>", "<p>{columns_of("x=X y=Y")}</p>")
  all = deals + [Deal { x: 0, y: 0, from: 0, to: 0 }, Deal { x: 1, y: 1, from: 0, to: 0 }]
  records = all.map(deal => form.replace("X", "{deal.x}").replace("Y", "{deal.y}"))
  expect_only_moves(records, all.map(deal => (deal.from, deal.to)), seed)
}

// Lists the records with no partner whose parents have one. The report gives each a line.
fn left_over(tree: Document, is_free: fn(Id) -> Bool) -> List<Tree> {
  var records = List<Tree>()
  for id, element in tree.elements {
    if is_free(id) and element.parent is some(parent) and not is_free(parent) {
      records.push(Tree { ..nested(tree, id), content: Content { ..element.content, tail: "" } })
    }
  }

  records
}

test "no record is both removed and added" (first: List<Sample>, second: List<Sample>) {
  // With few values there are many copies. Each name comes twice at the end, so all are records.
  trees = [first, second].map(
    samples => tree_of(
      samples.map(sample => Sample { ..sample, x: none, text: none })
        + Name.all.flat_map(name => List.filled(2, bare(name)))
    )
  )
  pairing = Comparison(trees[0], trees[1]).pairing
  added = left_over(trees[1], id => pairing.old_of(id) is none)
  expect not left_over(trees[0], id => pairing.new_of(id) is none).any(gone => added.has(gone))
}

fn bare(name: Name) -> Sample {
  Sample { climb: 1, name, id: none, x: none, text: none, has_tail: false }
}
