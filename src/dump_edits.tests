// A named field stays with its row, so that its new value is an edit (rule 7).
import random
import ./answers { outline, report_of }
import ./changes { Change, Update }
import ./comparison { Comparison }
import ./document { Document, Id, load }
import ./samples { DumpRow, Value, columns_of, dump, keyed_row, rows_of, table_of, text_form }

fn fields_by_name(tree: Document, row: Id) -> Map<Str, Id> {
  Map.of(tree.children(row), id => (tree.content(id).attributes["name"][..], id))
}

test "a named field that a record has in both exports stays, and is edited if its value changed" (
  first: List<DumpRow>,
  second: List<DumpRow>,
) {
  comparison = Comparison(load(dump(first, text_form)), load(dump(second, text_form)))
  (before, after) = (comparison.before, comparison.after)
  for old_row in 0..before.size() {
    if before.name(old_row) != "row" { continue }
    new_fields = fields_by_name(after, comparison.pairing.new_of(old_row) else continue)
    for name, element in fields_by_name(before, old_row) {
      new_id = new_fields.get(name) else continue
      (from, to) = (before.content(element).text, after.content(new_id).text)
      expect comparison.changes.has(:update(Update { element, part: :text, from, to }))
        == (from != to)
      expect comparison.pairing.new_of(element) == new_id
    }
  }
}

// A row as one export has it. It lacks the columns that are none.
data Version { is_archived: Bool, qty: Value?, mail: Value? }

// Row n has the id n. Each table begins with two rows that leave no other column fit to be the key.
fn numbered_dump(versions: [Version?], edit rng: random.Rng) -> Document {
  var tables = ["a", "b"].map(table => List.filled_by(2, n => "id={table}{n} qty=x mail=x"))
  for n, maybe_version in versions {
    version = maybe_version else continue
    var columns: List<Text> = ["id={n}"]
    if version.qty is some(qty) { columns.push("qty={qty}") }
    if version.mail is some(mail) { columns.push("mail={mail}") }
    rng.shuffle(edit columns)
    tables[if version.is_archived { 1 } else { 0 }].push(columns.join(" "))
  }

  var xml = ""
  for n, edit rows in tables {
    rng.shuffle(edit rows)
    xml.add("<t id='{n}'>{rows_of(rows.map(row => row[..]))}</t>")
  }

  load("<db>{xml}</db>")
}

// Finds each field by its row's id and its own name.
fn fields_by_row(tree: Document) -> Map<(Str, Str), Id> {
  var found = Map<(Str, Str), Id>()
  for row in 0..tree.size() {
    if tree.name(row) != "row" { continue }
    fields = fields_by_name(tree, row)
    for name, id in fields { found[(tree.content(fields["id"]).text[..], name)] = id }
  }

  found
}

// The proof of rule 7 starts from the rows that were matched. This starts from their ids.
test "a dump's edits are just the changed values of rows with the same id, wherever they went" (
  rows: List<(Version?, Version?)>,
  seed: u64,
) {
  var rng = random.new(seed)
  before = numbered_dump(rows.map(row => row.0), edit rng)
  after = numbered_dump(rows.map(row => row.1), edit rng)
  new_fields = fields_by_row(after)
  var expected = List<Change>()
  for place, element in fields_by_row(before) {
    new_id = new_fields.get(place) else continue
    (from, to) = (before.content(element).text, after.content(new_id).text)
    if from != to {
      expected.push(:update(Update { element, part: :text, from, to }))
    }
  }

  edits = Comparison(before, after).changes
    .filter(change => change is :update(update) and update.part is :text)
  expect edits.size == expected.size and expected.all(change => edits.has(change))
}

test "a named field that's gone isn't followed to a record that had one already" {
  (before, after) =
    (keyed_row("a", "k=0 x=1") + keyed_row("b", "k=0 x=2"), keyed_row("b", "k=0 x=1"))
  expect outline(before, keyed_row("a", "k=0") + after) == "remove 3, update 6"
  expect outline(keyed_row("a", "k=0") + after, before) == "add to 1, update 5"

  // It may still be matched with a sibling, whichever record comes first.
  expect outline(before, keyed_row("a", "k=0 y=1") + after) == "update 3, update 6"
  expect outline(keyed_row("a", "k=0 y=1") + after, before) == "update 3, update 6"
}

test "unchanged named fields that trade parents are moved, though they're alike" {
  expect outline(
    keyed_row("a", "k=0 x=1") + keyed_row("b", "k=0 y=1"),
    keyed_row("a", "k=0 y=1") + keyed_row("b", "k=0 x=1"),
  ) == "move 6, move 3"
}

test "a renamed root keeps its named fields, though an element with its old name has them too" {
  fields = columns_of("x=1 y=2")
  comparison = Comparison(load("<r>{fields}</r>"), load("<s>{fields}<r>{fields}</r></s>"))
  expect comparison.pairing.new_of(1) == 1 and comparison.pairing.new_of(2) == 2
}

fn servers(first_port: Int, second_port: Int) -> Text {
  tls = `<param name="tls">off</param>`
  "<r><server id='a'><param name='port'>{first_port}</param>{tls}</server>"
    + "<server id='b'><param name='port'>{second_port}</param>{tls}</server></r>"
}

test "a named field's new value is an edit, even if it turns up in another record" {
  expect report_of(servers(80, 81), servers(81, 80)) == """
    key      r/server by @id
    key      server/param by @name
    edited   /r/server[@id="a"]/param[@name="port"]: "80" -> "81"
    edited   /r/server[@id="b"]/param[@name="port"]: "81" -> "80"
    0 removed, 0 added, 2 edited, 0 moved

    """
}

test "a named field that its parent no longer has is followed to another" {
  (no, up) = (`<string name="no">No</string>`, `<string name="up">Up</string>`)
  before =
    "<r><group id='a'><string name='ok'>OK</string>{no}</group><group id='b'>{up}</group></r>"
  after =
    "<r><group id='a'>{no}</group><group id='b'>{up}<string name='ok'>Okay</string></group></r>"
  expect report_of(before, after) == """
    key      r/group by @id
    key      group/string by @name
    edited   /r/group[@id="a"]/string[@name="ok"]: "OK" -> "Okay"
    moved    /r/group[@id="a"]/string[@name="ok"]: now after string[@name="up"] in /r/group[@id="b"]
    0 removed, 0 added, 1 edited, 1 moved

    """
}

test "quantities that are raised to each other's values are edits" {
  before = table_of(["id=1 qty=5", "id=2 qty=6", "id=3 qty=7"])
  expect report_of(before, table_of(["id=1 qty=6", "id=2 qty=7", "id=3 qty=8"])) == """
    key      t/row by field[@name="id"]
    key      row/field by @name
    edited   /t/row[field[@name="id"]="1"]/field[@name="qty"]: "5" -> "6"
    edited   /t/row[field[@name="id"]="2"]/field[@name="qty"]: "6" -> "7"
    edited   /t/row[field[@name="id"]="3"]/field[@name="qty"]: "7" -> "8"
    0 removed, 0 added, 3 edited, 0 moved

    """
}

test "a named field that's renamed under its parent is edited" {
  before = "<settings>{columns_of("size=9 colour=red")}</settings>"
  expect report_of(before, before.replace("colour", "color")) == """
    key      settings/field by @name
    edited   /settings/field[@name="colour"]/@name: "colour" -> "color"
    0 removed, 0 added, 1 edited, 0 moved

    """
}

test "a column can still be renamed, however many rows with no key have it" {
  before = rows_of(["size=9 fit=a colour=red"]).repeat(12)
  expect outline(before, before.replace("colour", "color"))
    .split(',')
    .all(change => change.trim().starts_with("update"))
}

test "named fields whose names are row numbers are still edited in place" {
  expect outline(columns_of("1=a 2=b"), columns_of("1=b 2=a")) == "update 1, update 2"
  expect outline("<p name='1'><a/><b/></p><p name='2'><c/><d/></p>", "<p name='1'><c/><d/></p>")
    == "remove 1, update 4"
}
