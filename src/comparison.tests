import ./changes { Removal }
import ./document { load }
import ./samples { Sample, tree_of }

test "the changes replay, and there are none just when the trees are equal" (
  first: List<Sample>,
  second: List<Sample>,
) {
  (before, after) = (tree_of(first), tree_of(second))
  changes = Comparison(before, after).changes
  expect replay(before, changes) == after and changes.is_empty() == (before == after)
  expect Comparison(before, before).changes.is_empty()
}

test "the changes replay when the documents are much alike" (
  samples: List<Sample>,
  edits: List<(u8, Sample?)>,
) {
  var edited = samples
  for (place, sample) in edits.first_items(3) {
    at = Int(place) % (edited.size + 1)
    if sample is some(new) {
      edited.insert(at, new)
    } else if at < edited.size {
      _ = edited.remove(at)
    }
  }

  (before, after) = (tree_of(samples), tree_of(edited))
  expect replay(before, Comparison(before, after).changes) == after
}

test "the check rejects a list that's incomplete or doesn't fit" {
  (before, after) = (load("<r><a/></r>"), load("<r/>"))
  expect leads_to(before, [:remove(Removal { element: 1 })], after)
  expect not leads_to(before, [], after)
  expect not leads_to(after, [:remove(Removal { element: 1 })], after)
}
