// Makes NEW from OLD by changes that are known, and expects each record to be matched with itself.
import random
import ./answers { compare, ids_in, partners }
import ./comparison { Comparison }
import ./document { Document, Id, load }
import ./fields { Field, Kind }
import ./samples { Sample, Value, tree_of }

// How a store or a department is told from the others.
type Naming = unique_id | restarted_id | no_key

fn Naming.attribute(self, above: Int, number: Int) -> Text {
  match self {
    :unique_id => "id='{above}-{number}'"
    :restarted_id => "id='{number}'"
    :no_key => ""
  }
}

// An amount's digits give its region, store, department and item. A corrected one ends in a sign.
fn chain(namings: (Naming, Naming), stores: [Int], corrected: [(Value, Value)]) -> Document {
  var xml = ""
  for region in 1..=2 {
    xml.add("<region id='{region}'>")
    for store in stores {
      xml.add("<store {namings.0.attribute(region, store)}>")
      for dept in 0..4 {
        xml.add("<dept {namings.1.attribute(10 * region + store, dept)}>")
        for item in 0..3 {
          sign = if item == 0 and corrected.any(it => it.0 == store and it.1 == dept) {
            "+"
          } else {
            ""
          }

          xml.add("<item what='w{item}' amount='{region}{store}{dept}{item}{sign}'/>")
        }

        xml.add("</dept>")
      }

      xml.add("</store>")
    }

    xml.add("</region>")
  }

  load("<r>{xml}</r>")
}

fn items_by_amount(tree: Document) -> Map<Str, Id> {
  var items = Map<Str, Id>()
  for id, element in tree.elements {
    if element.content.attributes.get("amount") is some(amount) { items[amount[..4]] = id }
  }

  items
}

test "a corrected amount is an edit, however its parents are known and wherever they went" (
  namings: (Naming, Naming),
  corrected: List<(Value, Value)>,
  shift: Bool,
  seed: u64,
) {
  var stores = List.filled_by(3, n => Int(n) + if shift { 1 } else { 0 }), rng = random.new(seed)
  rng.shuffle(edit stores)
  comparison = Comparison(chain(namings, [0, 1, 2], []), chain(namings, stores, corrected))
  new_items = items_by_amount(comparison.after)
  for amount, old_id in items_by_amount(comparison.before) {
    if new_items.get(amount) is some(new_id) { expect comparison.pairing.new_of(old_id) == new_id }
  }
}

// A row number is written as `form` is, with its value for V.
fn counter() -> Str {
  each("<p row='V'>", "<p n='V'>", "<p><line>V</line>", "<p><f name='n'>V</f><f name='unit'/>")
}

fn counted(form: Str, start: Int, records: [Text]) -> Text {
  List
    .filled_by(records.size, at => form.replace("V", "{start + at}") + records[at] + "</p>")
    .join("")
}

data Row { a: Value, b: Value, c: Value }

fn Row.values(self) -> Text { "<a>{@a}</a><b>{@b}</b><c>{@c}</c>" }

test "records with a row number are matched as they are when no field can be the key" (
  kept: List<Row>,
  first: List<Row>,
  second: List<Row>,
  starts_at_one: Bool,
) {
  // The copies rule out each field but the row number. The spoilers rule out that too.
  (form, plain) = (counter(), "<a>x</a><b>x</b><c>x</c>")
  copies: List<Text> = [plain, plain]
  spoilers = counted(form, 999, [plain]).repeat(2)
  lists = [first, second].map(
    rest => counted(
      form,
      if starts_at_one { 1 } else { 0 },
      copies + (kept + rest).map(row => row.values()),
    )
  )
  without_key = partners(compare("<r>{lists[0]}{spoilers}</r>", "<r>{lists[1]}{spoilers}</r>"), "p")
  expect partners(compare("<r>{lists[0]}</r>", "<r>{lists[1]}</r>"), "p")
    == without_key[..without_key.size - 2]
}

test "customers are matched by their ids if most are still there, whatever their row numbers" (
  gone: List<u8>,
  added: Value,
  has_names: Bool,
) {
  old_ids = List.filled_by(9, n => 10 * n)
  new_ids = old_ids.filter(id => not gone.first_items(4).any(n => n % 9 == id / 10))
    + List.filled_by(added, n => 100 + n)
  form = counter()
  lists = [old_ids, new_ids].map(ids => counted(form, 1, ids.map(id => {
    "<customer_id>{id}</customer_id><on>1</on>" + if has_names { "<who>N{id}</who>" } else { "" }
  })))

  comparison = compare("<r>{lists[0]}</r>", "<r>{lists[1]}</r>")
  new_records = ids_in(comparison.after, "p")
  expect partners(comparison, "p") == old_ids.map(id => new_ids.find(id).map(at => new_records[at]))
}

// What keeps a section's titles from being as good a key as its numbers.
type Titles = unique | repeated | corrected | absent

data Section { titles: Titles, size: Value }

// Each section has two tickets more than its size. The one numbered 7 is in the section at `home`.
fn tracker(sections: [Section], home: Int, is_new: Bool) -> List<Text> {
  List.filled_by(sections.size, at => {
    var tickets = List.filled_by(sections[at].size + 2, n => {
      title = match sections[at].titles {
        :repeated => "title='same'"
        :corrected if is_new and n == 0 => "title='corrected {at}'"
        :unique | :corrected => "title='{at} {n}'"
        :absent => ""
      }

      "<p number='{at + 1}0{n}' {title} state='{at}' by='me'/>"
    })

    if at == home {
      tickets.push("<p number='7' title='mine' state='{at}' by='me'/>")
    }

    "<s{at}>{tickets.join("")}</s{at}>"
  })
}

test "a ticket is followed to another section, in whichever order the sections come" (
  sections: (Section, Section, Section),
) {
  listed = [sections.0, sections.1, sections.2]
  order = each([0, 1, 2], [0, 2, 1], [1, 0, 2], [1, 2, 0], [2, 0, 1], [2, 1, 0])
  trees = [tracker(listed, 0, false), tracker(listed, 1, true)].map(
    written => load("<r>{order.map(at => written[at]).join("")}</r>")
  )
  ids = trees.map(
    tree => tree.elements.find_where(it => it.content.attributes.get("number") == "7")
      else panic("each export has the ticket")
  )
  expect Comparison(trees[0], trees[1]).pairing.new_of(ids[0]) == ids[1]
}

test "another name for NEW's root never changes which elements are matched" (
  first: List<Sample>,
  second: List<Sample>,
) {
  // Other elements are named a and b too.
  (old_name, new_name) = each(("r", "s"), ("r", "a"), ("a", "b"), ("a", "s"))
  before = tree_of(first, old_name)
  expect partners(Comparison(before, tree_of(second, new_name)))
    == partners(Comparison(before, tree_of(second, old_name)))
}

// The records are in two parents of this name, or in one.
fn filed(parent: Str, halves: (List<Row>, List<Row>), is_split: Bool) -> Text {
  lists = [halves.0, halves.1].map(rows => counted("<p row='V'>", 1, rows.map(row => row.values())))
  if not is_split { return "<{parent}>{lists[0]}</{parent}>" }
  "<{parent}>{lists[0]}</{parent}><{parent}>{lists[1]}</{parent}>"
}

type Rows = List<Row> where 1 <= it.size <= 4

test "a parent's new name never changes its records' key" (
  first: (Rows, Rows),
  second: (Rows, Rows),
  is_split: Bool,
) {
  before = load("<r>{filed("jan", first, is_split)}</r>")
  keys = ["jan", "feb"].map(
    name => Comparison(before, load("<r>{filed(name, second, is_split)}</r>")).found.keys
  )
  expected = keys[0].get(Kind { parent: "jan", name: "p" })
  expect keys[1].get(Kind { parent: each("jan", "feb"), name: "p" }) == expected
}

fn months(months: [(Str, Str)]) -> Document {
  written = months.map(((name, records)) => {
    listed = records.words().map(word => "<p a='{word[..1]}' id='{word[1..]}' on='1'/>").join("")
    "<{name}>{listed}</{name}>"
  })

  load("<r>{written.join("")}</r>")
}

test "a month that drops out isn't taken for one that comes in, for the amounts that they share" {
  found = Comparison(
    months([("jan", "x1 y2"), ("feb", "x3 y4")]),
    months([("feb", "x3 y4"), ("mar", "x5 y6")]),
  ).found
  expect found.keys.values() == List.filled(3, Field.attribute("id"))
}

test "each of several renamed parents is weighed against the one that has its records" {
  lists = ["a", "b"].map(
    list => [0, 1].map(
      raise => [1, 2].map(n => "<p a='{list}{n + raise}' b='{list}{n}' c='{list}{n}'/>").join("")
    )
  )
  stays = each("", "<z><p/><p/></z>")
  found = Comparison(
    load("<r><u>{lists[0][0]}</u><v>{lists[1][0]}</v>{stays}</r>"),
    load("<r><w>{lists[1][1]}</w><x>{lists[0][1]}</x>{stays}</r>"),
  ).found
  expect found.keys.values() == List.filled(4, Field.attribute("b"))
}

test "an amount doesn't beat the real key under parents that were all renamed" {
  days =
    [1, 2, 3].map(n => "<day id='{n}'><p what='a' amount='{n}1'/><p what='b' amount='{n}2'/></day>")
  before = "<r>{days.join("")}</r>"
  keys = Comparison(load(before), load(before.replace("day", "date").replace("11", "5"))).found.keys
  expect keys[Kind { parent: each("day", "date"), name: "p" }] == Field.attribute("what")
}
