import random
import ./answers { ids_in, outline, partners }
import ./changes { Removal, Update }
import ./document { load }
import ./samples {
  DumpRow, Line, Sample, Value, child_form, columns_of, dump, keyed_row, order_lines, rows_of,
  spelled, text_form, tree_of, value_form,
}

test "the changes replay, and there are none just when the trees are equal" (
  first: List<Sample>,
  second: List<Sample>,
) {
  (before, after) = (tree_of(first), tree_of(second))
  changes = Comparison(before, after).changes
  expect replay(before, changes) == after and changes.is_empty() == (before == after)
  expect Comparison(before, before).changes.is_empty()
}

test "the changes replay when the documents are much alike" (
  samples: List<Sample>,
  edits: List<(u8, Sample?)>,
) {
  var edited = samples
  for (place, sample) in edits.first_items(3) {
    at = Int(place) % (edited.size + 1)
    if sample is some(new) {
      edited.insert(at, new)
    } else if at < edited.size {
      _ = edited.remove(at)
    }
  }

  (before, after) = (tree_of(samples), tree_of(edited))
  expect replay(before, Comparison(before, after).changes) == after
}

test "the check rejects a list that's incomplete or doesn't fit" {
  (before, after) = (load("<r><a/></r>"), load("<r/>"))
  expect leads_to(before, [:remove(Removal { element: 1 })], after)
  expect not leads_to(before, [], after)
  expect not leads_to(after, [:remove(Removal { element: 1 })], after)
}

fn fields_by_name(tree: Document, row: Id) -> Map<Str, Id> {
  Map.of(tree.children(row), id => (tree.content(id).attributes["name"][..], id))
}

test "a named field that a record has in both exports stays, and is edited if its value changed" (
  first: List<DumpRow>,
  second: List<DumpRow>,
) {
  comparison = Comparison(load(dump(first, text_form)), load(dump(second, text_form)))
  (before, after) = (comparison.before, comparison.after)
  for old_row in 0..before.size() {
    if before.name(old_row) != "row" { continue }
    new_fields = fields_by_name(after, comparison.pairing.new_of(old_row) else continue)
    for name, element in fields_by_name(before, old_row) {
      new_id = new_fields.get(name) else continue
      (from, to) = (before.content(element).text, after.content(new_id).text)
      expect comparison.changes.has(:update(Update { element, part: :text, from, to }))
        == (from != to)
      expect comparison.pairing.new_of(element) == new_id
    }
  }
}

// A row as one export has it. It lacks the columns that are none.
data Version { is_archived: Bool, qty: Value?, mail: Value? }

// Row n has the id n. Each table begins with two rows that leave no other column fit to be the key.
fn numbered_dump(versions: [Version?], edit rng: random.Rng) -> Document {
  var tables = ["a", "b"].map(table => List.filled_by(2, n => "id={table}{n} qty=x mail=x"))
  for n, maybe_version in versions {
    version = maybe_version else continue
    var columns: List<Text> = ["id={n}"]
    if version.qty is some(qty) { columns.push("qty={qty}") }
    if version.mail is some(mail) { columns.push("mail={mail}") }
    rng.shuffle(edit columns)
    tables[if version.is_archived { 1 } else { 0 }].push(columns.join(" "))
  }

  var xml = ""
  for n, edit rows in tables {
    rng.shuffle(edit rows)
    xml.add("<t id='{n}'>{rows_of(rows.map(row => row[..]))}</t>")
  }

  load("<db>{xml}</db>")
}

// Finds each field by its row's id and its own name.
fn fields_by_row(tree: Document) -> Map<(Str, Str), Id> {
  var found = Map<(Str, Str), Id>()
  for row in 0..tree.size() {
    if tree.name(row) != "row" { continue }
    fields = fields_by_name(tree, row)
    for name, id in fields { found[(tree.content(fields["id"]).text[..], name)] = id }
  }

  found
}

// The proof of rule 7 starts from the rows that were matched. This starts from their ids.
test "a dump's edits are just the changed values of rows with the same id, wherever they went" (
  rows: List<(Version?, Version?)>,
  seed: u64,
) {
  var rng = random.new(seed)
  before = numbered_dump(rows.map(row => row.0), edit rng)
  after = numbered_dump(rows.map(row => row.1), edit rng)
  new_fields = fields_by_row(after)
  var expected = List<Change>()
  for place, element in fields_by_row(before) {
    new_id = new_fields.get(place) else continue
    (from, to) = (before.content(element).text, after.content(new_id).text)
    if from != to {
      expected.push(:update(Update { element, part: :text, from, to }))
    }
  }

  edits = Comparison(before, after).changes
    .filter(change => change is :update(update) and update.part is :text)
  expect edits.size == expected.size and expected.all(change => edits.has(change))
}

test "a named field that's gone isn't followed to a record that had one already" {
  (before, after) =
    (keyed_row("a", "k=0 x=1") + keyed_row("b", "k=0 x=2"), keyed_row("b", "k=0 x=1"))
  expect outline(before, keyed_row("a", "k=0") + after) == "remove 3, update 6"
  expect outline(keyed_row("a", "k=0") + after, before) == "add to 1, update 5"

  // It may still be matched with a sibling, whichever record comes first.
  expect outline(before, keyed_row("a", "k=0 y=1") + after) == "update 3, update 6"
  expect outline(keyed_row("a", "k=0 y=1") + after, before) == "update 3, update 6"
}

test "unchanged named fields that trade parents are moved, though they're alike" {
  expect outline(
    keyed_row("a", "k=0 x=1") + keyed_row("b", "k=0 y=1"),
    keyed_row("a", "k=0 y=1") + keyed_row("b", "k=0 x=1"),
  ) == "move 6, move 3"
}

test "a renamed root keeps its named fields, though an element with its old name has them too" {
  fields = columns_of("x=1 y=2")
  comparison = Comparison(load("<r>{fields}</r>"), load("<s>{fields}<r>{fields}</r></s>"))
  expect comparison.pairing.new_of(1) == 1 and comparison.pairing.new_of(2) == 2
}

fn compare_lines(first: [Line], second: [Line], form: Str) -> Comparison {
  Comparison(load(order_lines(first, form)), load(order_lines(second, form)))
}

test "rows with no key are matched just as they would be with plain children" (
  first: List<Line>,
  second: List<Line>,
) {
  expect partners(compare_lines(first, second, text_form), "row")
    == partners(compare_lines(first, second, child_form), "row")
}

test "rows with no key and no value in common are never one edited row" (
  first: List<Line>,
  second: List<Line>,
) {
  form: Text = each(text_form, value_form, text_form.replace("V", "V and so on"), "{text_form} ")
  comparison = compare_lines(first, second, form)
  (before, after) = (comparison.before, comparison.after)
  for old_row in ids_in(comparison.before, "row") {
    new_row = comparison.pairing.new_of(old_row) else continue
    expect before.children(old_row)
      .any(old_id => after.children(new_row).any(id => before.content(old_id) == after.content(id)))
  }
}

test "rows that share only words, or the spaces between their fields, aren't one edited row" {
  (old_row, new_row) = each(
    (
      spelled(text_form, "name", "Ann Lee") + spelled(text_form, "city", "New York"),
      spelled(text_form, "name", "Bob Lee") + spelled(text_form, "city", "New Delhi"),
    ),
    (
      " {columns_of("name=Ann")} {columns_of("city=Oslo")} ",
      " {columns_of("name=Bob")} {columns_of("city=Rome")} ",
    ),
  )
  others = rows_of(["name=Cy city=Lima", "name=Cy city=Lima"])
  expect outline("<row>{old_row}</row>{others}", "<row>{new_row}</row>{others}")
    == "remove 1, add to 0, add to 10, add to 10"
}

test "words still count once rows have a value in common" {
  row =
    "<row>{columns_of("a=1")}{spelled(text_form, "b", "w x")}{spelled(text_form, "c", "y x")}</row>"
  others = rows_of(["a=1 b=2 c=3", "a=1 b=2 c=3"])
  expect outline(row + others, row.replace(" x", " z") + others) == "update 3, update 4"
}

test "a column can still be renamed, however many rows with no key have it" {
  before = rows_of(["size=9 fit=a colour=red"]).repeat(12)
  expect outline(before, before.replace("colour", "color"))
    .split(',')
    .all(change => change.trim().starts_with("update"))
}

test "named fields whose names are row numbers are still edited in place" {
  expect outline(columns_of("1=a 2=b"), columns_of("1=b 2=a")) == "update 1, update 2"
  expect outline("<p name='1'><a/><b/></p><p name='2'><c/><d/></p>", "<p name='1'><c/><d/></p>")
    == "remove 1, update 4"
}
