import ./answers { compare, ids_in, key_of, partners, report_of }
import ./document { load }
import ./keys { discover }
import ./samples { Triple, Value, counted, numbered }

fn is_row_number(before: Str, after: Str) -> Bool {
  labels = discover(load("<r>{before}</r>"), load("<r>{after}</r>")).old_labels
  labels.any(label => label is some(key) and key.is_row_number())
}

// Writes a section's records, given their numbers.
fn section(name: Str, numbers: Str) -> Text {
  "<{name}>{numbers.words().map(n => if n == "-" { "<p/>" } else { "<p n='{n}'/>" }).join("")}</{name}>"
}

test "a row number counts from 0 or 1 under every parent, in both exports" {
  counted = section("a", "1 2 3")
  (numbers, is_count) = each(
    ("1 2", true),
    ("0 1", true),
    ("001 002", true),
    ("", true),
    ("4 5", false),
    ("2 1", false),
    ("1 3", false),
    ("1 -", false),
  )
  both = counted + section(each("a", "b"), numbers)
  expect is_row_number(both, counted) == is_count and is_row_number(counted, both) == is_count
}

test "a field that's named like an identifier is no row number" {
  counted = section("a", "1 2 3").replace("n=", each("id=", "p_id=", "customer_id="))
  expect not is_row_number(counted, counted)
}

test "a row number can still beat an id that pairs only half of the old records" {
  before = "<p n='1' to_id='a' x=''/><p n='2' to_id='b' x=''/><p n='3' to_id='c' x=''/><p n='4' to_id='d' x=''/>"
  expect key_of(before, before.replace("'a'", "'y'")) == :attribute("to_id")
  expect key_of(before, before.replace("'a'", "'y'").replace("'b'", "'z'")) == :attribute("n")
}

test "a row number is no key once the rows are reordered, even if nothing else is unique" {
  before = `<p row="1" x="a" y="a"/><p row="2" x="a" y="b"/><p row="3" x="b" y="a"/>`
  after = `<p row="1" x="b" y="a"/><p row="2" x="a" y="a"/><p row="3" x="a" y="b"/>`
  expect key_of(before, before) == :attribute("row") and key_of(before, after) is none
}

test "a row number doesn't beat an id that pairs most of the records" {
  people = [(17, "Ann", "Oslo"), (23, "Di", "Oslo"), (31, "Ed", "Rome"), (40, "Bob", "Rome")]
  var before = "<r>"
  for at, (id, name, city) in people {
    values = "<customer_id>{id}</customer_id><name>{name}</name><city>{city}</city>"
    before.add("<c row='{at + 1}'>{values}</c>")
  }

  before.add("</r>")
  expect report_of(before, before.replace("40", "52").replace("Bob", "Cy")) == """
    key      r/c by customer_id
    removed  /r/c[customer_id="40"]: @row="4" customer_id="40" name="Bob" city="Rome"
    added    /r/c[customer_id="52"]: @row="4" customer_id="52" name="Cy" city="Rome"
    1 removed, 1 added, 0 edited, 0 moved

    """
}

test "a row number that's the key names records, but doesn't match them" {
  kept: List<Str> = [
    "part=A site=X qty=5",
    "part=A site=Y qty=6",
    "part=B site=X qty=5",
    "part=B site=Y qty=7",
    "part=C site=X qty=5",
    "part=C site=Y qty=6",
  ]
  before = numbered("r", kept + ["part=D site=Z qty=8", "part=E site=W qty=9"])
  after = numbered("r", kept + ["part=E site=W qty=9", "part=F site=V qty=3"])
    .replace("'A' site='Y' qty='6'", "'A' site='Y' qty='60'")
  expect report_of(before, after) == """
    key      r/p by @row
    removed  /r/p[@row="7"]: @part="D" @qty="8" @row="7" @site="Z"
    added    /r/p[@row="8"]: @part="F" @qty="3" @row="8" @site="V"
    edited   /r/p[@row="2"]/@qty: "6" -> "60"
    edited   /r/p[@row="8"]/@row: "8" -> "7"
    1 removed, 1 added, 2 edited, 0 moved

    """
}

fn counter() -> Str {
  each("<p row='V'>", "<p n='V'>", "<p><line>V</line>", "<p><f name='n'>V</f><f name='unit'/>")
}

test "records with a row number are matched as they are when no field can be the key" (
  kept: List<Triple>,
  first: List<Triple>,
  second: List<Triple>,
  starts_at_one: Bool,
) {
  // The copies rule out each field but the row number. The spoilers rule out that too.
  (form, plain) = (counter(), "<a>x</a><b>x</b><c>x</c>")
  copies: List<Text> = [plain, plain]
  spoilers = counted(form, 999, [plain]).repeat(2)
  lists = [first, second].map(
    rest => counted(
      form,
      if starts_at_one { 1 } else { 0 },
      copies + (kept + rest).map(row => row.values()),
    )
  )
  without_key = partners(compare("<r>{lists[0]}{spoilers}</r>", "<r>{lists[1]}{spoilers}</r>"), "p")
  expect partners(compare("<r>{lists[0]}</r>", "<r>{lists[1]}</r>"), "p")
    == without_key[..without_key.size - 2]
}

test "customers are matched by their ids if most are still there, whatever their row numbers" (
  gone: List<u8>,
  added: Value,
  has_names: Bool,
) {
  old_ids = List.filled_by(9, n => 10 * n)
  new_ids = old_ids.filter(id => not gone.first_items(4).any(n => n % 9 == id / 10))
    + List.filled_by(added, n => 100 + n)
  form = counter()
  lists = [old_ids, new_ids].map(ids => counted(form, 1, ids.map(id => {
    "<customer_id>{id}</customer_id><on>1</on>" + if has_names { "<who>N{id}</who>" } else { "" }
  })))

  comparison = compare("<r>{lists[0]}</r>", "<r>{lists[1]}</r>")
  new_records = ids_in(comparison.after, "p")
  expect partners(comparison, "p") == old_ids.map(id => new_ids.find(id).map(at => new_records[at]))
}
