import ./answers { partners, report_of }
import ./changes { Removal }
import ./document { load }
import ./samples { Sample, numbered, tree_of }

test "the changes replay, and there are none just when the trees are equal" (
  first: List<Sample>,
  second: List<Sample>,
) {
  (before, after) = (tree_of(first), tree_of(second))
  changes = Comparison(before, after).changes
  expect replay(before, changes) == after and changes.is_empty() == (before == after)
  expect Comparison(before, before).changes.is_empty()
}

test "the changes replay when the documents are much alike" (
  samples: List<Sample>,
  edits: List<(u8, Sample?)>,
) {
  var edited = samples
  for (place, sample) in edits.first_items(3) {
    at = Int(place) % (edited.size + 1)
    if sample is some(new) {
      edited.insert(at, new)
    } else if at < edited.size {
      _ = edited.remove(at)
    }
  }

  (before, after) = (tree_of(samples), tree_of(edited))
  expect replay(before, Comparison(before, after).changes) == after
}

test "the check rejects a list that's incomplete or doesn't fit" {
  (before, after) = (load("<r><a/></r>"), load("<r/>"))
  expect leads_to(before, [:remove(Removal { element: 1 })], after)
  expect not leads_to(before, [], after)
  expect not leads_to(after, [:remove(Removal { element: 1 })], after)
}

test "a new name for the root is just one more edit" {
  rest: List<Str> = ["sku=B site=Y", "sku=A site=Z", "sku=C site=X"]
  expect report_of(numbered("jan", ["sku=A site=X"] + rest), numbered("feb", rest)) == """
    removed  /jan/p[1]: @row="1" @site="X" @sku="A"
    edited   /jan/name(): "jan" -> "feb"
    edited   /jan/p[2]/@row: "2" -> "1"
    edited   /jan/p[3]/@row: "3" -> "2"
    edited   /jan/p[4]/@row: "4" -> "3"
    1 removed, 0 added, 4 edited, 0 moved

    """
}

test "another name for NEW's root never changes which elements are matched" (
  first: List<Sample>,
  second: List<Sample>,
) {
  // Other elements are named a and b too.
  (old_name, new_name) = each(("r", "s"), ("r", "a"), ("a", "b"), ("a", "s"))
  before = tree_of(first, old_name)
  expect partners(Comparison(before, tree_of(second, new_name)))
    == partners(Comparison(before, tree_of(second, old_name)))
}
