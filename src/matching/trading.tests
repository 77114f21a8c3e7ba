import ../answers { report_of }
import ../comparison { Comparison }
import ../document { load }
import ../report { report }
import ../samples { Value }

test "editing the first of two copies is one edit" {
  (same, edited) = ("<r b='2' c='3' d='4'/>", "<r b='2' c='3' d='5'/>")
  expect report_of("<t>{same}{same}</t>", "<t>{edited}{same}</t>") == """
    edited   /t/r[1]/@d: "4" -> "5"
    0 removed, 0 added, 1 edited, 0 moved

    """
}

fn totals(before: [Text], after: [Text]) -> Text {
  comparison = Comparison(load("<r>{before.join("")}</r>"), load("<r>{after.join("")}</r>"))
  report(comparison).lines().last() else panic("a report has a line")
}

test "editing one record among copies is one edit, even if it becomes a copy of another" (
  values: List<Value>,
  place: u8,
  raise: Value,
) {
  form = each("<p a='x' b='V'/>", "<p><a>x</a><b>V</b></p>")
  numbers = values + [0, 0]
  before = numbers.map(n => form.replace("V", "{n}"))
  var after = copy before
  at = Int(place) % numbers.size
  after[at] = form.replace("V", "{(numbers[at] + 1 + raise) % 5}")
  expect totals(before, after) == "0 removed, 0 added, 1 edited, 0 moved"
}

type Fate = kept | edited | deleted | joined_by_another

test "copies that are edited, deleted and added to bring no move" (records: List<(Value, Fate)>) {
  var before: List<Text> = ["<p a='x' b='x' c='x'/>", "<p a='x' b='x' c='x'/>"], after = copy before
  for (n, fate) in records.first_items(40) {
    record = "<p a='{n}' b='{n}' c='old {n}'/>"
    before.push(record)
    after.extend(match fate {
      :kept => [record]
      :edited => [record.replace("old", "new")]
      :deleted => []
      :joined_by_another => [record, "<q/>"]
    })
  }

  expect before == after or totals(before, after).ends_with(" 0 moved")
}
