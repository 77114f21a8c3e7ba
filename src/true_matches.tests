// Makes NEW from OLD by changes that are known, and expects each record to be matched with itself.
import random
import ./comparison { Comparison }
import ./document { Document, Id, load }
import ./fields { Field, Kind }
import ./samples { Value }

// How a store or a department is told from the others.
type Naming = unique_id | restarted_id | no_key

fn Naming.attribute(self, above: Int, number: Int) -> Text {
  match self {
    :unique_id => "id='{above}-{number}'"
    :restarted_id => "id='{number}'"
    :no_key => ""
  }
}

// An amount's digits give its region, store, department and item. A corrected one ends in a sign.
fn chain(namings: (Naming, Naming), stores: [Int], corrected: [(Value, Value)]) -> Document {
  var xml = ""
  for region in 1..=2 {
    xml.add("<region id='{region}'>")
    for store in stores {
      xml.add("<store {namings.0.attribute(region, store)}>")
      for dept in 0..4 {
        xml.add("<dept {namings.1.attribute(10 * region + store, dept)}>")
        for item in 0..3 {
          sign = if item == 0 and corrected.any(it => it.0 == store and it.1 == dept) {
            "+"
          } else {
            ""
          }

          xml.add("<item what='w{item}' amount='{region}{store}{dept}{item}{sign}'/>")
        }

        xml.add("</dept>")
      }

      xml.add("</store>")
    }

    xml.add("</region>")
  }

  load("<r>{xml}</r>")
}

fn items_by_amount(tree: Document) -> Map<Str, Id> {
  var items = Map<Str, Id>()
  for id, element in tree.elements {
    if element.content.attributes.get("amount") is some(amount) { items[amount[..4]] = id }
  }

  items
}

test "a corrected amount is an edit, however its parents are known and wherever they went" (
  namings: (Naming, Naming),
  corrected: List<(Value, Value)>,
  shift: Bool,
  seed: u64,
) {
  var stores = List.filled_by(3, n => Int(n) + if shift { 1 } else { 0 }), rng = random.new(seed)
  rng.shuffle(edit stores)
  comparison = Comparison(chain(namings, [0, 1, 2], []), chain(namings, stores, corrected))
  new_items = items_by_amount(comparison.after)
  for amount, old_id in items_by_amount(comparison.before) {
    if new_items.get(amount) is some(new_id) { expect comparison.pairing.new_of(old_id) == new_id }
  }
}

// What keeps a section's titles from being as good a key as its numbers.
type Titles = unique | repeated | corrected | absent

data Section { titles: Titles, size: Value }

// Each section has two tickets more than its size. The one numbered 7 is in the section at `home`.
fn tracker(sections: [Section], home: Int, is_new: Bool) -> List<Text> {
  List.filled_by(sections.size, at => {
    var tickets = List.filled_by(sections[at].size + 2, n => {
      title = match sections[at].titles {
        :repeated => "title='same'"
        :corrected if is_new and n == 0 => "title='corrected {at}'"
        :unique | :corrected => "title='{at} {n}'"
        :absent => ""
      }

      "<p number='{at + 1}0{n}' {title} state='{at}' by='me'/>"
    })

    if at == home {
      tickets.push("<p number='7' title='mine' state='{at}' by='me'/>")
    }

    "<s{at}>{tickets.join("")}</s{at}>"
  })
}

test "a ticket is followed to another section, in whichever order the sections come" (
  sections: (Section, Section, Section),
) {
  listed = [sections.0, sections.1, sections.2]
  order = each([0, 1, 2], [0, 2, 1], [1, 0, 2], [1, 2, 0], [2, 0, 1], [2, 1, 0])
  trees = [tracker(listed, 0, false), tracker(listed, 1, true)].map(
    written => load("<r>{order.map(at => written[at]).join("")}</r>")
  )
  ids = trees.map(
    tree => tree.elements.find_where(it => it.content.attributes.get("number") == "7")
      else panic("each export has the ticket")
  )
  expect Comparison(trees[0], trees[1]).pairing.new_of(ids[0]) == ids[1]
}

test "an amount doesn't beat the real key under parents that were all renamed" {
  days =
    [1, 2, 3].map(n => "<day id='{n}'><p what='a' amount='{n}1'/><p what='b' amount='{n}2'/></day>")
  before = "<r>{days.join("")}</r>"
  keys = Comparison(load(before), load(before.replace("day", "date").replace("11", "5"))).found.keys
  expect keys[Kind { parent: each("day", "date"), name: "p" }] == Field.attribute("what")
}
