// Which records are matched under --key. coverage.tests has the keys that are refused.
import random
import ./answers { outline, report_of }
import ./samples { Sample, Value, child_form, columns_of, dealt, named_table }

test "records with the same given key are one, however little else they share" {
  before = `<p a="1" b="1" x="u" y="u"/><p a="1" b="2" x="v" y="v"/>`
  after = `<p a="1" b="1" x="v" y="v"/><p a="1" b="2" x="u" y="u"/>`
  expect outline(before, after, ["r/p by @a + @b"]) == "update 1, update 1, update 2, update 2"
  expect outline(`<p a="1"/><p/>`, `<p xmlns="urn:x" a="1"/><p/>`, ["r/p by @a"]) == "update 1"
}

test "records whose given keys differ are different, though they're alike or the only ones" {
  (record, others) = (`<p a="1" b="" x="u" y="u" z="u"/>`, each("", `<p a="2"/>`))
  changed = record.replace(`b=""`, each(`b=" "`, ""))
  expect outline(record + others, changed + others, ["r/p by @a + @b"]) == "remove 1, add to 0"
}

test "a record that lacks every part is matched by its likeness" {
  (keyless, keyed, others) = (`<p x="u" y="u"/>`, `<p a="1" x="u" y="u"/>`, each("", `<p a="2"/>`))
  expect outline(keyless + others, keyed + others, ["r/p by @a"]) == "update 1"
  expect outline(keyed + others, keyless + others, ["r/p by @a"]) == "update 1"
}

test "a given key that a parent has in both exports is one record, whatever came from elsewhere" {
  (spare, rest) = (`<p a="1" x="new"/>`, "<p/><p/>")
  expect outline("<s>{spare}{rest}</s><t><p a='1' x='old'/></t>", "<s>{rest}</s><t>{spare}</t>", [
    "t/p by @a",
  ]) == "remove 2, update 6"
}

test "a given key is only followed among the records that it covers" {
  (one, two) = (`<p a="2"/>`, `<p a="3"/>`)
  before = "<t n='x'><p a='1'>u</p>{one}</t><t n='y'>{two}</t>"
  after = "<t n='x'>{one}</t><t n='y'>{two}<p a='1'>v</p></t>"
  expect outline(before, after, ["t/p by @a"]) == "move 2, update 2"
  expect outline(before, after, [`t[@n="x"]/p by @a`]) == "remove 2, add to 4"
  expect outline(before, after, [`t[@n="x"]/p by @a`, "t/p by @a"]) == "remove 2, add to 4"
}

// Deals records to four groups, whose ids may overlap. A fifth leaves only @id fit to be the key.
fn grouped(deals: [(Value, Value, Sample)]) -> Text {
  var groups = List.filled(4, Map<Int, Text>())
  for (group, id, sample) in deals {
    number = 4 * id + (sample.id else 0)
    groups[group][number] = "<p id='{number}' x='{sample.x else 0}'>{sample.text else 0}</p>"
  }

  var xml = "<g id='fixed'><p id='a' x='0'/><p id='b' x='0'/></g>"
  for n, group in groups { xml.add("<g id='{n}'>{group.values().join("")}</g>") }
  xml
}

test "naming the @id that would be discovered changes nothing" (
  first: List<(Value, Value, Sample)>,
  second: List<(Value, Value, Sample)>,
) {
  (before, after) = (grouped(first), grouped(second))
  expect outline(before, after, ["g/p by @id"]) == outline(before, after)
}

test "an unchanged record is followed into or out of what a given key covers" {
  keys: List<Str> =
    each([`t[@id="x"]/p by @id`], [`t[@id="y"]/p by @id`], [`t[@id="x"]/p by @id`, "t/p by @id"])
  (record, kept) = (`<p id="1" a="1"/>`, `<t id="k"><p id="7"/><p id="8"/></t>`)
  expect outline("<t id='x'>{record}</t>{kept}", "<t id='y'>{record}</t>{kept}", keys)
    == "remove 1, add to 0, move 2"

  // Nor is it edited into one with no key that took its place.
  expect outline(
    "<t id='x'>{record}</t><t id='y'/>{kept}",
    "<t id='x'><p a='1'/></t><t id='y'>{record}</t>{kept}",
    keys,
  ) == "add to 1, move 2"
}

test "a record that loses its copy to a given key keeps its own children" {
  (spare, rest) = ("<p a='1'><x>new</x></p>", "<p/><p/>")
  expect outline(
    "<s>{spare}{rest}</s><t><p a='1'><x>old</x></p></t><t/>",
    "<s>{rest}</s><t>{spare}</t><t/>",
    ["t/p by @a"],
  ) == "remove 2, update 8"

  // Here the key repeats, so it's only tried once the parents are matched.
  other = "<t id='y'><p a='1'/></t>"
  expect outline(
    "<s>{spare}{rest}</s><t id='x'><p a='1'><x>old</x></p></t>{other}",
    "<s>{rest}</s><t id='x'>{spare}</t>{other}",
    ["t/p by @a"],
  ) == "remove 2, update 8"
}

test "records that are dealt to other parents are only moved, whichever a given key covers" (
  homes: List<(Value, Value)>,
  seed: u64,
) {
  all_homes = homes + [(0, 0), (0, 0)]
  records = List.filled_by(all_homes.size, n => "<p x='{n / 3}' y='{n % 3}'/>")
  var rng = random.new(seed)
  names: List<Str> = ["g", "g", "g", "g"]
  before = dealt(records, all_homes.map(home => home.0), names, edit rng)
  after = dealt(records, all_homes.map(home => home.1), names, edit rng)
  (plain, tested) = ("g/p by @y + @x", `g[@id="0"]/p by @x + @y`)
  keys: List<Str> = each([plain], [tested], [plain, tested])
  expect outline(before, after, keys)
    .split(',')
    .all(change => change.is_empty() or change.trim().starts_with("move"))
}

test "a named field stays with its row, though the row's fields go to another key" {
  rest = [2, 3].map(n => "<p id='{n}' t='b'>{columns_of("x=0 y=0")}</p>").join("")
  expect outline(
    "<p id='1' t='a'>{columns_of("x=1 y=2")}</p>{rest}",
    "<p id='1' t='b'>{columns_of("x=2 y=1")}</p>{rest}",
    [`p[@t="a"]/field by @name`],
  ) == "update 1, update 2, update 3"
}

test "a field that a given key names is never renamed" {
  before = columns_of("size=9 colour=red")
  after = before.replace("colour", "color")
  expect outline(before, after) == "update 2"
  expect outline(before, after, ["r/field by @name"]) == "remove 2, add to 0"
}

test "a given field's name is no value, though fields that are named by @k have it too" {
  others = "<p><field k='x' name='z'/><field k='y' name='z'/></p>".repeat(2)
  (copies, row) = ("<p t='a'/>", "<p t='a'>{columns_of("x=1 y=1")}</p>")
  expect outline(row + copies + others, row.replace("1", "2") + copies + others, [
    `p[@t="a"]/field by @name`,
  ]) == "remove 1, add to 0, add to 11, add to 11"
}

test "a named field stays with its namesake, though its given key turns up in another namespace" {
  (plain, spaced) = ("<f name='x'>1</f>", "<f xmlns='urn:n' name='x'>1</f>")
  keys: List<Str> = ["p/f by @name", `p[@t="b"]/{}f by @name`]
  expect outline("<p t='a'>{plain}</p>", "<p t='b'>{spaced}{plain.replace("1", "2")}</p>", keys)
    == "update 1, add to 1, update 2"
}

test "a row isn't followed by its given key to a table that the key doesn't cover" {
  (users, orders) = (
    ["id=1 who=Ann", "id=2 who=Bob", "id=3 who=Cy"],
    ["id=3 total=30", "id=4 total=40", "id=5 total=50"],
  )
  before = named_table("users", child_form, users[..2]) + named_table("orders", child_form, orders)
  after = named_table("users", child_form, users) + named_table("orders", child_form, orders[1..])
  expect report_of("<db>{before}</db>", "<db>{after}</db>", [`table[@name="orders"]/row by id`])
    == """
      key      table[@name="orders"]/row by id
      key      db/table by @name
      key      table/row by id
      removed  /db/table[@name="orders"]/row[id="3"]: id="3" total="30"
      added    /db/table[@name="users"]/row[id="3"]: id="3" who="Cy"
      1 removed, 1 added, 0 edited, 0 moved

      """
}

test "a key further down follows its record to another parent" {
  (e1, e2, e3) = (entry(5, "E1"), entry(6, "E2"), entry(7, "E3"))
  expect report_of(
    "<bank><day id='1'>{e1}{e2}</day><day id='2'>{e3}</day></bank>",
    "<bank><day id='1'>{e1}</day><day id='2'>{e3}{entry(9, "E2")}</day></bank>",
    ["day/e by refs/id"],
  ) == """
    key      day/e by refs/id
    key      bank/day by @id
    edited   /bank/day[@id="1"]/e[refs/id="E2"]/amt: "6" -> "9"
    moved    /bank/day[@id="1"]/e[refs/id="E2"]: now after e[refs/id="E3"] in /bank/day[@id="2"]
    0 removed, 0 added, 1 edited, 1 moved

    """
}

fn entry(amount: Int, id: Str) -> Text { "<e><amt>{amount}</amt><refs><id>{id}</id></refs></e>" }
