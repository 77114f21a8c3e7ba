// Which rows of named fields are matched, above all where no key pairs them (rule 9).
import ./answers { ids_in, outline, partners, report_of }
import ./comparison { Comparison }
import ./document { load }
import ./samples {
  Line, child_form, columns_of, order_lines, rows_of, spelled, table_of, text_form, value_form,
}

test "rows whose named ids differ are different, however alike" {
  before = table_of(["id=1 qty=5 unit=ea", "id=2 qty=5 unit=ea"])
  expect report_of(before, table_of(["id=2 qty=5 unit=ea", "id=3 qty=5 unit=ea"])) == """
    key      t/row by field[@name="id"]
    key      row/field by @name
    removed  /t/row[field[@name="id"]="1"]: field@name="id" field="1" field@name="qty" field="5" field@name="unit" field="ea"
    added    /t/row[field[@name="id"]="3"]: field@name="id" field="3" field@name="qty" field="5" field@name="unit" field="ea"
    1 removed, 1 added, 0 edited, 0 moved

    """
}

test "a named id that repeats isn't the key" {
  before = table_of(["id=1 mail=a qty=5", "id=2 mail=b qty=5"])
  expect report_of(before, table_of(["id=1 mail=a qty=5", "id=1 mail=b qty=5"])) == """
    key      t/row by field[@name="mail"]
    key      row/field by @name
    edited   /t/row[field[@name="mail"]="b"]/field[@name="id"]: "2" -> "1"
    0 removed, 0 added, 1 edited, 0 moved

    """
}

fn shop(second_customer: Str, second_total: Int) -> Text {
  customers = rows_of(["customer_id=1 name=Ann city=Oslo", second_customer])
  orders = rows_of([
    "order_id=10 customer_id=1 total=30",
    "order_id=11 customer_id=1 total={second_total}",
  ])
  "<db><table name='customers'>{customers}</table><table name='orders'>{orders}</table></db>"
}

test "a deleted row and an inserted one aren't one edited row, though no column is the key" {
  before = shop("customer_id=2 name=Bob city=Rome", 45)
  expect report_of(before, shop("customer_id=3 name=Cy city=Lima", 50)) == """
    key      db/table by @name
    key      row/field by @name
    removed  /db/table[@name="customers"]/row[2]: field@name="customer_id" field="2" field@name="name" field="Bob" field@name="city" field="Rome"
    added    /db/table[@name="customers"]/row[2]: field@name="customer_id" field="3" field@name="name" field="Cy" field@name="city" field="Lima"
    edited   /db/table[@name="orders"]/row[2]/field[@name="total"]: "45" -> "50"
    1 removed, 1 added, 1 edited, 0 moved

    """
}

fn ending_in(last: Str, form: Str = text_form) -> Text {
  table_of(["order=1 sku=A qty=5", "order=1 sku=B qty=5", last], form)
}

test "the names of a row's fields aren't values that it shares" {
  expect report_of(ending_in("order=2 sku=A qty=7"), ending_in("order=3 sku=C qty=9")) == """
    key      row/field by @name
    removed  /t/row[3]: field@name="order" field="2" field@name="sku" field="A" field@name="qty" field="7"
    added    /t/row[3]: field@name="order" field="3" field@name="sku" field="C" field@name="qty" field="9"
    1 removed, 1 added, 0 edited, 0 moved

    """
}

test "rows that share half of their named fields are one edited row" {
  before = table_of([
    "order=1 sku=A qty=5 bin=x",
    "order=1 sku=B qty=5 bin=x",
    "order=2 sku=A qty=7 bin=y",
  ])
  expect report_of(before, before.replace(">7<", ">9<").replace(">y<", ">z<")) == """
    key      row/field by @name
    edited   /t/row[3]/field[@name="qty"]: "7" -> "9"
    edited   /t/row[3]/field[@name="bin"]: "y" -> "z"
    0 removed, 0 added, 2 edited, 0 moved

    """
}

test "equal values under different names aren't shared" {
  others = rows_of(["from=A to=B", "from=A to=C", "from=D to=C"])
  (before, after) = (rows_of(["from=E to=F"]), rows_of(["from=F to=E"]))
  expect report_of("<t>{others}{before}</t>", "<t>{others}{after}</t>") == """
    key      row/field by @name
    removed  /t/row[4]: field@name="from" field="E" field@name="to" field="F"
    added    /t/row[4]: field@name="from" field="F" field@name="to" field="E"
    1 removed, 1 added, 0 edited, 0 moved

    """
}

test "a value that a removed row and an added one share is no move, though they have no key" {
  expect report_of(ending_in("order=2 sku=A qty=7"), ending_in("order=3 sku=C qty=7")) == """
    key      row/field by @name
    removed  /t/row[3]: field@name="order" field="2" field@name="sku" field="A" field@name="qty" field="7"
    added    /t/row[3]: field@name="order" field="3" field@name="sku" field="C" field@name="qty" field="7"
    1 removed, 1 added, 0 edited, 0 moved

    """
}

test "a named field's @value counts for its row's similarity" {
  after =
    table_of(["order=1 sku=A qty=5", "order=1 sku=B qty=6", "order=3 sku=C qty=9"], value_form)
  expect report_of(ending_in("order=2 sku=A qty=7", value_form), after) == """
    key      row/field by @name
    removed  /t/row[3]: field@name="order" field@value="2" field@name="sku" field@value="A" field@name="qty" field@value="7"
    added    /t/row[3]: field@name="order" field@value="3" field@name="sku" field@value="C" field@name="qty" field@value="9"
    edited   /t/row[2]/field[@name="qty"]/@value: "5" -> "6"
    1 removed, 1 added, 1 edited, 0 moved

    """
}

fn compare_lines(first: [Line], second: [Line], form: Str) -> Comparison {
  Comparison(load(order_lines(first, form)), load(order_lines(second, form)))
}

test "rows with no key are matched just as they would be with plain children" (
  first: List<Line>,
  second: List<Line>,
) {
  expect partners(compare_lines(first, second, text_form), "row")
    == partners(compare_lines(first, second, child_form), "row")
}

test "rows with no key and no value in common are never one edited row" (
  first: List<Line>,
  second: List<Line>,
) {
  form: Text = each(text_form, value_form, text_form.replace("V", "V and so on"), "{text_form} ")
  comparison = compare_lines(first, second, form)
  (before, after) = (comparison.before, comparison.after)
  for old_row in ids_in(comparison.before, "row") {
    new_row = comparison.pairing.new_of(old_row) else continue
    expect before.children(old_row)
      .any(old_id => after.children(new_row).any(id => before.content(old_id) == after.content(id)))
  }
}

test "rows that share only words, or the spaces between their fields, aren't one edited row" {
  (old_row, new_row) = each(
    (
      spelled(text_form, "name", "Ann Lee") + spelled(text_form, "city", "New York"),
      spelled(text_form, "name", "Bob Lee") + spelled(text_form, "city", "New Delhi"),
    ),
    (
      " {columns_of("name=Ann")} {columns_of("city=Oslo")} ",
      " {columns_of("name=Bob")} {columns_of("city=Rome")} ",
    ),
  )
  others = rows_of(["name=Cy city=Lima", "name=Cy city=Lima"])
  expect outline("<row>{old_row}</row>{others}", "<row>{new_row}</row>{others}")
    == "remove 1, add to 0, add to 10, add to 10"
}

test "words still count once rows have a value in common" {
  row =
    "<row>{columns_of("a=1")}{spelled(text_form, "b", "w x")}{spelled(text_form, "c", "y x")}</row>"
  others = rows_of(["a=1 b=2 c=3", "a=1 b=2 c=3"])
  expect outline(row + others, row.replace(" x", " z") + others) == "update 3, update 4"
}
