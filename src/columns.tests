import ./answers { report_of }
import ./samples { table_of }

fn bob_replaced_by_cy(form: Str) -> Text {
  before = table_of(
    ["who=Ann city=Oslo", "who=Ann city=Bern", "who=Di city=Oslo", "who=Bob city=Rome"],
    form,
  )
  report_of(before, before.replace("Bob", "Cy").replace("Rome", "Lima"))
}

test "the types of a row's named fields aren't values that it shares" {
  expect bob_replaced_by_cy("<field name='N' type='text'>V</field>") == """
    key      row/field by @name
    removed  /t/row[4]: field@name="who" field@type="text" field="Bob" field@name="city" field@type="text" field="Rome"
    added    /t/row[4]: field@name="who" field@type="text" field="Cy" field@name="city" field@type="text" field="Lima"
    1 removed, 1 added, 0 edited, 0 moved

    """
}

test "the types of a row's plain children aren't values that it shares" {
  expect bob_replaced_by_cy("<N type='text'>V</N>") == """
    removed  /t/row[4]: who@type="text" who="Bob" city@type="text" city="Rome"
    added    /t/row[4]: who@type="text" who="Cy" city@type="text" city="Lima"
    1 removed, 1 added, 0 edited, 0 moved

    """
}

test "an attribute that varies down its column is a value that rows share" {
  before = table_of(
    [
      "who=Ann city=Oslo fee=5",
      "who=Ann city=Bern fee=5",
      "who=Di city=Oslo fee=6",
      "who=Bob city=Rome fee=7",
    ],
    "<field name='N' type='text'>V</field>",
  )
    .replace("'fee' type='text'", "'fee' type='int' unit='EUR'")
    .replace("EUR'>7", "USD'>7")
  expect report_of(before, before.replace("Rome", "Lima").replace("7", "9")) == """
    key      row/field by @name
    edited   /t/row[4]/field[@name="city"]: "Rome" -> "Lima"
    edited   /t/row[4]/field[@name="fee"]: "7" -> "9"
    0 removed, 0 added, 2 edited, 0 moved

    """
}
