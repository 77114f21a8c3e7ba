import ./answers { outcome_of }
import ./changes { Removal, Update, replay }
import ./coverage { Refusal }
import ./document { load, load_indented }

fn text_edit(element: Id, from: Str, to: Str) -> Change {
  :update(Update { element, part: :text, from, to })
}

test "the change list has the ignored fields' changes too, and numbers the whole export" {
  before = `<r><c id="1"><s><t>Mon</t><u/></s><v>5</v></c><c id="2"><s/><s/><v>6</v></c></r>`
  after = `<r><c id="1"><s><t>Tue</t><u/></s><v>5</v></c><c id="2"><s/><v>7</v></c></r>`
  outcome = outcome_of(load_indented(before), load_indented(after), ["c/s"])
  expect outcome.shown.changes == [text_edit(4, "6", "7")]
  expect outcome.changes()
    == [:remove(Removal { element: 8 }), text_edit(3, "Mon", "Tue"), text_edit(9, "6", "7")]
  expect replay(load(before), outcome.changes()) == load(after)
}

test "the change list pairs the records that the report does, though a stamp could be their key" {
  before = "<r><c><at>1</at><v>a</v></c><c><at>2</at><v>b</v></c></r>"
  after = "<r><c><at>2</at><v>a</v></c><c><at>1</at><v>b</v></c></r>"
  outcome = outcome_of(load_indented(before), load_indented(after), ["c/at"])
  expect outcome.shown.changes.is_empty()
  expect outcome.changes() == [text_edit(2, "1", "2"), text_edit(5, "2", "1")]
}

test "indentation is told once the fields are gone" {
  (before, after) = each(
    ("<c><v/> <s/>\n</c>", "<c><v/>\n</c>"),
    ("<c xml:space='preserve'>\n<v/></c>", "<c><v/></c>"),
  )
  outcome = outcome_of(load_indented(before), load_indented(after), ["c/s", "c/@space"])
  expect outcome.shown.changes.is_empty() and replay(load(before), outcome.changes()) == load(after)
}

test "equal exports have no changes, even if joining makes indentation in just one" {
  before = "<r><c> <s/>\n</c><c> <s/></c></r>"
  after = "<r><c> <s/></c><c> <s/>\n</c></r>"
  expect load(before) == load(after)
    and outcome_of(load_indented(before), load_indented(after), ["c/s"]).changes().is_empty()
}

test "a key doesn't see ignored fields" {
  xml = `<r><p id="1" at="x"><s>1</s></p><p id="1" old="y"/></r>`
  expect outcome_of(load_indented(xml), load_indented(xml), [`r/p[@old="y"]`], ["r/p by @id"])
    .changes()
    .is_empty()
  (ignore, part) = each(("p/@at", "@at"), ("p/s", "s"))
  _ = outcome_of(
    load_indented(xml),
    load_indented(xml),
    [ignore],
    ["r/p by @old + {part}"],
  ) catch Refusal(refusal) {
    expect refusal.reason == "none of its records has {part}, in either export"
    return
  }

  panic("the key was accepted")
}
