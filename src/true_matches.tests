// Makes NEW from OLD by changes that are known, and expects each record to be matched with itself.
import random
import ./comparison { Comparison }
import ./document { Document, Id, load }
import ./samples { Value }

// How a store or a department is told from the others.
type Naming = unique_id | restarted_id | no_key

fn Naming.attribute(self, above: Int, number: Int) -> Text {
  match self {
    :unique_id => "id='{above}-{number}'"
    :restarted_id => "id='{number}'"
    :no_key => ""
  }
}

// An amount's digits give its region, store, department and item. A corrected one ends in a sign.
fn chain(namings: (Naming, Naming), stores: [Int], corrected: [(Value, Value)]) -> Document {
  var xml = ""
  for region in 1..=2 {
    xml.add("<region id='{region}'>")
    for store in stores {
      xml.add("<store {namings.0.attribute(region, store)}>")
      for dept in 0..4 {
        xml.add("<dept {namings.1.attribute(10 * region + store, dept)}>")
        for item in 0..3 {
          sign = if item == 0 and corrected.any(it => it.0 == store and it.1 == dept) {
            "+"
          } else {
            ""
          }

          xml.add("<item what='w{item}' amount='{region}{store}{dept}{item}{sign}'/>")
        }

        xml.add("</dept>")
      }

      xml.add("</store>")
    }

    xml.add("</region>")
  }

  load("<r>{xml}</r>")
}

fn items_by_amount(tree: Document) -> Map<Str, Id> {
  var items = Map<Str, Id>()
  for id, element in tree.elements {
    if element.content.attributes.get("amount") is some(amount) { items[amount[..4]] = id }
  }

  items
}

test "a corrected amount is an edit, however its parents are known and wherever they went" (
  namings: (Naming, Naming),
  corrected: List<(Value, Value)>,
  shift: Bool,
  seed: u64,
) {
  var stores = List.filled_by(3, n => Int(n) + if shift { 1 } else { 0 }), rng = random.new(seed)
  rng.shuffle(edit stores)
  comparison = Comparison(chain(namings, [0, 1, 2], []), chain(namings, stores, corrected))
  new_items = items_by_amount(comparison.after)
  for amount, old_id in items_by_amount(comparison.before) {
    if new_items.get(amount) is some(new_id) { expect comparison.pairing.new_of(old_id) == new_id }
  }
}
