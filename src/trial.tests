import random
import ./answers { discover_beside, report_of }
import ./comparison { Comparison }
import ./document { Document, load }
import ./fields { Kind }
import ./keys { discover }
import ./samples { Value }

test "a key may be unique only within its parent" {
  first = `<o id="1"><p a="1" b="x" c="0"/><p a="2" b="y" c="1"/><p a="3" b="z" c="1"/></o>`
  second = `<o id="2"><p a="1" b="y" c="2"/><p a="2" b="x" c="3"/></o>`
  renumbered = `<o id="2"><p a="1" b="x" c="3"/><p a="2" b="y" c="2"/></o>`
  found = discover(load("<r>{first}{second}</r>"), load("<r>{renumbered}{first}</r>"))
  expect found.keys[Kind { parent: "o", name: "p" }] == :attribute("b")
}

test "a key that's only unique within its parent is weighed under the parent's given key" {
  first = `<o id="1"><p a="1" b="x" c="0"/><p a="2" b="y" c="1"/><p a="3" b="z" c="1"/></o>`
  second = `<o id="2"><p a="1" b="y" c="2"/><p a="2" b="x" c="3"/></o>`
  renumbered = `<o id="2"><p a="1" b="x" c="3"/><p a="2" b="y" c="2"/></o>`
  found = discover_beside("r/o by @id + p[@c=\"0\"]/@b", first + second, renumbered + first)
  expect found.keys[Kind { parent: "o", name: "p" }] == :attribute("b")
}

fn items_of(store: Int, dept: Int) -> Text {
  ["A", "B", "C"].map(sku => "<item sku='{sku}' sales='{store}{dept}{sku[0] - '@'}'/>").join("")
}

test "an amount doesn't beat the real key where the parents' ids start again" {
  stores = [1, 2, 3].map(store => {
    depts = [1, 2].map(dept => "<dept id='{dept}'>{items_of(store, dept)}</dept>")
    "<store id='{store}'>{depts.join("")}</store>"
  })

  before = "<r>{stores.join("")}</r>"
  expect report_of(before, before.replace("'111'", "'5'")) == """
    key      r/store by @id
    key      store/dept by @id
    key      dept/item by @sku
    edited   /r/store[@id="1"]/dept[@id="1"]/item[@sku="A"]/@sales: "111" -> "5"
    0 removed, 0 added, 1 edited, 0 moved

    """
}

test "a corrected rate is one edit, under days that have no key" {
  days = [1, 2, 3, 4].map(day => {
    rates = [("USD", "1.{1087 + 10 * day}"), ("GBP", "0.84{day + 1}2"), ("CHF", "0.93{day}5")].map(
      ((currency, rate)) => "<Cube currency='{currency}' rate='{rate}'/>"
    )
    "<Cube time='2026-12-0{day}'>{rates.join("")}</Cube>"
  })

  before = "<Cube>{days.join("")}</Cube>"
  expect report_of(before, before.replace("0.8442", "0.8599")) == """
    key      Cube/Cube by @currency
    edited   /Cube/Cube[3]/Cube[@currency="GBP"]/@rate: "0.8442" -> "0.8599"
    0 removed, 0 added, 1 edited, 0 moved

    """
}

// How a store or a department is told from the others.
type Naming = unique_id | restarted_id | no_key

fn Naming.attribute(self, above: Int, number: Int) -> Text {
  match self {
    :unique_id => "id='{above}-{number}'"
    :restarted_id => "id='{number}'"
    :no_key => ""
  }
}

// An amount's digits give its region, store, department and item. A corrected one ends in a sign.
fn chain(namings: (Naming, Naming), stores: [Int], corrected: [(Value, Value)]) -> Document {
  var xml = ""
  for region in 1..=2 {
    xml.add("<region id='{region}'>")
    for store in stores {
      xml.add("<store {namings.0.attribute(region, store)}>")
      for dept in 0..4 {
        xml.add("<dept {namings.1.attribute(10 * region + store, dept)}>")
        for item in 0..3 {
          sign = if item == 0 and corrected.any(it => it.0 == store and it.1 == dept) {
            "+"
          } else {
            ""
          }

          xml.add("<item what='w{item}' amount='{region}{store}{dept}{item}{sign}'/>")
        }

        xml.add("</dept>")
      }

      xml.add("</store>")
    }

    xml.add("</region>")
  }

  load("<r>{xml}</r>")
}

fn items_by_amount(tree: Document) -> Map<Str, Id> {
  var items = Map<Str, Id>()
  for id, element in tree.elements {
    if element.content.attributes.get("amount") is some(amount) { items[amount[..4]] = id }
  }

  items
}

test "a corrected amount is an edit, however its parents are known and wherever they went" (
  namings: (Naming, Naming),
  corrected: List<(Value, Value)>,
  shift: Bool,
  seed: u64,
) {
  var stores = List.filled_by(3, n => Int(n) + if shift { 1 } else { 0 }), rng = random.new(seed)
  rng.shuffle(edit stores)
  comparison = Comparison(chain(namings, [0, 1, 2], []), chain(namings, stores, corrected))
  new_items = items_by_amount(comparison.after)
  for amount, old_id in items_by_amount(comparison.before) {
    if new_items.get(amount) is some(new_id) { expect comparison.pairing.new_of(old_id) == new_id }
  }
}

test "an amount doesn't beat the real key under parents that were all renamed" {
  days =
    [1, 2, 3].map(n => "<day id='{n}'><p what='a' amount='{n}1'/><p what='b' amount='{n}2'/></day>")
  before = "<r>{days.join("")}</r>"
  keys = Comparison(load(before), load(before.replace("day", "date").replace("11", "5"))).found.keys
  expect keys[Kind { parent: each("day", "date"), name: "p" }] == Field.attribute("what")
}
