import ../answers { compare, outline }
import ../comparison { Comparison }
import ../document { load }
import ../samples { Line, Value, columns_of, keyed_row, order_lines, rows_of, table_of, text_form }

test "a named field that a removed row and an added one happen to share isn't a move" {
  before = table_of(["id=1 qty=7", "id=2 qty=5", "id=3 qty=5"])
  after = table_of(["id=2 qty=5", "id=3 qty=5", "id=4 qty=7"])
  expect outline(before, after) == "remove 2, add to 1, add to 11, add to 11"
}

test "a named field that leaves a row for another is moved" {
  before = table_of(["id=1 qty=5 x=1", "id=2 qty=5 y=1"])
  expect outline(before, table_of(["id=1 qty=5 y=1", "id=2 qty=5 x=1"])) == "move 9, move 5"
}

fn move_count(before: Str, after: Str) -> Int {
  compare("<r>{before}</r>", "<r>{after}</r>").changes.count(change => change is :move(_))
}

test "a shared value is no move between rows that have an attribute for their key" {
  kept = keyed_row("a", "k=0 qty=5")
  expect move_count(kept + keyed_row("b", "k=0 qty=7"), kept + keyed_row("c", "k=0 qty=7")) == 0
}

test "a shared value is no move in a dump so small that no name comes back" {
  (customer, order) =
    (table_of(["customer=2 name=Bob city=Rome"]), table_of(["customer=2 total=5"]))
  expect move_count("<a>{customer}</a><b/>", "<a/><b>{order}</b>") == 0
  expect move_count(table_of(["a=1 b=2 c=3", "x=1"]), table_of(["a=4 b=5 c=3", "x=1"])) == 0
}

test "records that are known by @name are still followed from a removed group to an added one" {
  kept = keyed_row("b", "k=0")
  expect move_count(kept + keyed_row("a", "x=1 y=2 z=3"), kept + keyed_row("c", "x=1")) == 1
  expect move_count(
    table_of(["a=1 b=2 c=3 d=4", "x=1"]),
    table_of(["a=1", "b=2", "c=3", "d=4", "x=1"]),
  ) == 4

  (dev, live) = (columns_of("host=a port=1"), columns_of("host=b port=2"))
  expect move_count("<dev>{dev}</dev><live>{live}</live>", "<qa>{dev}</qa><live>{live}</live>") == 2
}

test "settings that are put in a wrapper are still moved, though one was edited" {
  settings = "<s>{columns_of("x=1 y=2 z=3")}</s>"
  expect outline(settings, "<w>{settings.replace("3", "4")}</w>")
    == "remove 1, add to 0, add to 5, move 2, move 3, move 4, update 4"
}

// Puts `key` at the end of each row's start tag, with a number in place of N.
fn with_keys(lines: [Line], key: Str, first_number: Int) -> Document {
  parts = order_lines(lines, text_form).split_text("<row").list()
  var xml: Text = parts[0]
  for n in 1..parts.size {
    xml.add("<row{key.replace("N", "{first_number + n}")}{parts[n]}")
  }

  load(xml)
}

test "no field goes from a removed row to an added one, whatever the rows are known by" (
  first: List<Line>,
  second: List<Line>,
  shift: Value,
) {
  key = each("", " id='N'", "><field name='id'>N</field")
  comparison = Comparison(with_keys(first, key, 0), with_keys(second, key, shift))
  (before, after, pairing) = (comparison.before, comparison.after, comparison.pairing)
  for old_id in 0..before.size() {
    if before.name(old_id) != "field" { continue }
    new_id = pairing.new_of(old_id) else continue
    old_row = before.parent(old_id) else panic("a field is in a row")
    new_row = after.parent(new_id) else panic("a field is in a row")
    expect pairing.new_of(old_row) is not none or pairing.old_of(new_row) is not none
  }
}

test "a shared value is no move between rows whose given key is one of their named fields" {
  (before, after) = (rows_of(["a=1 b=2 c=3", "x=1"]), rows_of(["a=4 b=5 c=3", "x=1"]))
  expect not outline(before, after, [`r/row by field[@name="a"]`])
    .split(',')
    .any(change => change.trim().starts_with("move"))

  // With an attribute for its key, it's a group of records.
  kept = keyed_row("b", "k=0")
  expect outline(kept + keyed_row("a", "x=1 y=2 z=3"), kept + keyed_row("c", "x=1"), ["r/p by @id"])
    == "remove 3, add to 0, move 4"
}
