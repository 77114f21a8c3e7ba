import ./answers { ids_in, outline, partners }
import ./changes { Removal }
import ./document { load }
import ./samples {
  Line, Sample, child_form, columns_of, order_lines, rows_of, spelled, text_form, tree_of,
  value_form,
}

test "the changes replay, and there are none just when the trees are equal" (
  first: List<Sample>,
  second: List<Sample>,
) {
  (before, after) = (tree_of(first), tree_of(second))
  changes = Comparison(before, after).changes
  expect replay(before, changes) == after and changes.is_empty() == (before == after)
  expect Comparison(before, before).changes.is_empty()
}

test "the changes replay when the documents are much alike" (
  samples: List<Sample>,
  edits: List<(u8, Sample?)>,
) {
  var edited = samples
  for (place, sample) in edits.first_items(3) {
    at = Int(place) % (edited.size + 1)
    if sample is some(new) {
      edited.insert(at, new)
    } else if at < edited.size {
      _ = edited.remove(at)
    }
  }

  (before, after) = (tree_of(samples), tree_of(edited))
  expect replay(before, Comparison(before, after).changes) == after
}

test "the check rejects a list that's incomplete or doesn't fit" {
  (before, after) = (load("<r><a/></r>"), load("<r/>"))
  expect leads_to(before, [:remove(Removal { element: 1 })], after)
  expect not leads_to(before, [], after)
  expect not leads_to(after, [:remove(Removal { element: 1 })], after)
}

fn compare_lines(first: [Line], second: [Line], form: Str) -> Comparison {
  Comparison(load(order_lines(first, form)), load(order_lines(second, form)))
}

test "rows with no key are matched just as they would be with plain children" (
  first: List<Line>,
  second: List<Line>,
) {
  expect partners(compare_lines(first, second, text_form), "row")
    == partners(compare_lines(first, second, child_form), "row")
}

test "rows with no key and no value in common are never one edited row" (
  first: List<Line>,
  second: List<Line>,
) {
  form: Text = each(text_form, value_form, text_form.replace("V", "V and so on"), "{text_form} ")
  comparison = compare_lines(first, second, form)
  (before, after) = (comparison.before, comparison.after)
  for old_row in ids_in(comparison.before, "row") {
    new_row = comparison.pairing.new_of(old_row) else continue
    expect before.children(old_row)
      .any(old_id => after.children(new_row).any(id => before.content(old_id) == after.content(id)))
  }
}

test "rows that share only words, or the spaces between their fields, aren't one edited row" {
  (old_row, new_row) = each(
    (
      spelled(text_form, "name", "Ann Lee") + spelled(text_form, "city", "New York"),
      spelled(text_form, "name", "Bob Lee") + spelled(text_form, "city", "New Delhi"),
    ),
    (
      " {columns_of("name=Ann")} {columns_of("city=Oslo")} ",
      " {columns_of("name=Bob")} {columns_of("city=Rome")} ",
    ),
  )
  others = rows_of(["name=Cy city=Lima", "name=Cy city=Lima"])
  expect outline("<row>{old_row}</row>{others}", "<row>{new_row}</row>{others}")
    == "remove 1, add to 0, add to 10, add to 10"
}

test "words still count once rows have a value in common" {
  row =
    "<row>{columns_of("a=1")}{spelled(text_form, "b", "w x")}{spelled(text_form, "c", "y x")}</row>"
  others = rows_of(["a=1 b=2 c=3", "a=1 b=2 c=3"])
  expect outline(row + others, row.replace(" x", " z") + others) == "update 3, update 4"
}
