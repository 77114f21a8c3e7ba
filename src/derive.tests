import ./changes { replay }
import ./document { load }
import ./plain_replay { nested, plain_replay }
import ./samples { Sample, tree_of }

test "any pairing at all gives changes that replay" (
  first: List<Sample>,
  second: List<Sample>,
  pairs: List<(u8, u8)>,
) {
  (before, after) = (tree_of(first), tree_of(second))
  var pairing = Pairing(before, after)
  for (left, right) in pairs {
    pairing.offer(Int(left) % before.size(), Int(right) % after.size())
  }

  changes = changes_for(before, after, pairing)
  expect replay(before, changes) == after and plain_replay(before, changes) == nested(after)
}

test "the first element going last is one move" {
  (before, after) = (load("<r><a/><b/><c/></r>"), load("<r><b/><c/><a/></r>"))
  var pairing = Pairing(before, after)
  for (left, right) in [(1, 3), (2, 1), (3, 2)] { pairing.offer(left, right) }
  expect changes_for(before, after, pairing)
    == [:move(Placement { element: 1, parent: 0, position: 2 })]
}

test "a subtree is removed by one change" {
  (before, after) = (load("<r><a><b/></a></r>"), load("<r/>"))
  expect changes_for(before, after, Pairing(before, after)) == [:remove(Removal { element: 1 })]
}

test "no subsequence is longer than longest_rising's" (bytes: List<u8>) {
  ids: List<Id> = bytes.map(byte => Id(byte))
  var lengths = List<Int>()
  for at, id in ids {
    var best = 1
    for earlier in 0..at {
      if ids[earlier] < id { best = max(best, lengths[earlier] + 1) }
    }

    lengths.push(best)
  }

  expect longest_rising(ids).size == (lengths.max() else 0)
}
