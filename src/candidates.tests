import ./answers { key_of, report_of }
import ./comparison { Comparison }
import ./document { load }
import ./samples { Value }

test "numbers that were handed out again lose to a field that follows its record" {
  name = each("row", "id")
  before = "<p {name}='1' mail='a' age='7'/><p {name}='2' mail='b' age='8'/>"
  after = "<p {name}='1' mail='b' age='8'/><p {name}='2' mail='a' age='7'/><p {name}='3' mail='c' age='7'/>"
  expect key_of(before, after) == :attribute("mail")
}

test "an identifier beats a field that pairs a little better by chance" {
  before = `<p a="x" cost="5" p_id="1"/><p a="x" cost="6" p_id="2"/>`
  expect key_of(before, before.replace(`"2"`, `"3"`)) == :attribute("p_id")
}

test "a name settles a tie" {
  before = `<p a="1" name="x"/><p a="2" name="y"/>`
  expect key_of(before, `<p a="2" name="x"/><p a="1" name="y"/>`) == :attribute("name")
}

test "an element that never repeats has no key, unless it can borrow one" {
  expect key_of(`<p id="1"/>`, `<p id="2"/>`) is none
  expect key_of(`<p b="1"/>`, `<o><p b="1"/><p b="2"/></o>`) == :attribute("b")
}

test "a closed ticket is followed, though the shorter section comes first" {
  closed = "<t number='1' title='A' state='done'/><t number='2' title='B' state='done'/>"
  open = "<t number='4' title='D' state='new'/><t number='5' title='D' state='new'/>"
  ticket = "<t number='3' title='C' state='new'/>"
  expect report_of(
    "<r><closed>{closed}</closed><open>{ticket}{open}</open></r>",
    "<r><closed>{closed}{ticket.replace("new", "done")}</closed><open>{open}</open></r>",
  ) == """
    key      closed/t by @number
    key      open/t by @number
    edited   /r/open/t[@number="3"]/@state: "new" -> "done"
    moved    /r/open/t[@number="3"]: now after t[@number="2"] in /r/closed
    0 removed, 0 added, 1 edited, 1 moved

    """
}

// What keeps a section's titles from being as good a key as its numbers.
type Titles = unique | repeated | corrected | absent

data Section { titles: Titles, size: Value }

// Each section has two tickets more than its size. The one numbered 7 is in the section at `home`.
fn tracker(sections: [Section], home: Int, is_new: Bool) -> List<Text> {
  List.filled_by(sections.size, at => {
    var tickets = List.filled_by(sections[at].size + 2, n => {
      title = match sections[at].titles {
        :repeated => "title='same'"
        :corrected if is_new and n == 0 => "title='corrected {at}'"
        :unique | :corrected => "title='{at} {n}'"
        :absent => ""
      }

      "<p number='{at + 1}0{n}' {title} state='{at}' by='me'/>"
    })

    if at == home {
      tickets.push("<p number='7' title='mine' state='{at}' by='me'/>")
    }

    "<s{at}>{tickets.join("")}</s{at}>"
  })
}

test "a ticket is followed to another section, in whichever order the sections come" (
  sections: (Section, Section, Section),
) {
  listed = [sections.0, sections.1, sections.2]
  order = each([0, 1, 2], [0, 2, 1], [1, 0, 2], [1, 2, 0], [2, 0, 1], [2, 1, 0])
  trees = [tracker(listed, 0, false), tracker(listed, 1, true)].map(
    written => load("<r>{order.map(at => written[at]).join("")}</r>")
  )
  ids = trees.map(
    tree => tree.elements.find_where(it => it.content.attributes.get("number") == "7")
      else panic("each export has the ticket")
  )
  expect Comparison(trees[0], trees[1]).pairing.new_of(ids[0]) == ids[1]
}
