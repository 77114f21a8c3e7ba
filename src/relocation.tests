import ./answers { ids_in, outline }
import ./comparison { Comparison }
import ./document { load }
import ./samples { Value, columns_of, rows_of }

test "a deleted row isn't moved to another table that has just reached its id" {
  (ann, bob) = ("id=1 name=Ann active=1", "id=2 name=Bob active=1")
  orders = [1, 2, 3, 4, 5, 6].map(id => rows_of(["id={id} total=5 active=1"]))
  before = "<t id='users'>{rows_of([ann])}</t><t id='orders'>{orders.join("")}</t>"
  after = before.replace(orders[1], "").replace(rows_of([ann]), rows_of([ann, bob]))
  expect outline(before, after) == "remove 11, add to 1, add to 31, add to 31, add to 31"
}

// The ids that a table has, once its oldest rows are purged.
data Span { purged: Value, size: Value }

// Both tables have the id 0, and the second is much the longer.
fn counted_tables(spans: (Span, Span), form: Str) -> Document {
  var xml = ""
  for (table, span, step) in [("users", spans.0, 1), ("products", spans.1, 9)] {
    rows = List.filled_by(span.size * step + 1, n => {
      id = if n == 0 { 0 } else { span.purged + n }
      "<row>{columns_of("id={id} name={table}{id / 2} on=1", form)}</row>"
    })

    xml.add("<t id='{table}'>{rows.join("")}</t>")
  }

  load("<db>{xml}</db>")
}

test "tables that each count their own ids never trade rows" (
  first: (Span, Span),
  second: (Span, Span),
) {
  form = each("<field name='N' T>V</field>", "<N T>V</N>").replace("T", each("", "type='text'"))
  trees = [first, second].map(spans => counted_tables(spans, form))
  comparison = Comparison(trees[0], trees[1])
  for old_row in ids_in(comparison.before, "row") {
    new_row = comparison.pairing.new_of(old_row) else continue
    old_table = trees[0].parent(old_row) else panic("a row is in a table")
    expect comparison.pairing.new_of(old_table) == trees[1].parent(new_row)
  }
}

test "where some ids repeat, a record is still followed if most of its other values agree" {
  (same, record) = ("<p id='0'/>", "<p id='1' a='x' b='x' c='x'/>")
  rest = [2, 3, 4].map(id => record.replace("1", "{id}")).join("")
  before = "<g id='a'>{record}{same}</g><g id='b'>{same}{rest}</g>"
  after = "<g id='a'>{same}</g><g id='b'>{record.replace("c='x'", "c='y'")}{same}{rest}</g>"
  expect outline(before, after) == "move 2, update 2"
}

test "where some given keys repeat, a record is followed if most of its values beside them agree" {
  form = each("<N>V</N>", "<f name='N' value='V'/>")
  parts = if form == "<N>V</N>" { "a + b" } else { `f[@name="a"]/@value + f[@name="b"]/@value` }
  (same, record) = (p_of(form, "a=0 b=0"), p_of(form, "a=1 b=0 x=1 y=1 z=1"))
  rest = [2, 3, 4].map(n => p_of(form, "a={n} b=0 x=2 y=2 z=2")).join("")
  (values, is_followed) = each(("x=1 y=1 z=3", true), ("x=1 y=3 z=3", false))
  changes = outline(
    "<g id='a'>{record}{same}</g><g id='b'>{same}{rest}</g>",
    "<g id='a'>{same}</g><g id='b'>{p_of(form, "a=1 b=0 {values}")}{same}{rest}</g>",
    ["g/p by {parts}"],
  )
  expect changes.starts_with(if is_followed { "move 2" } else { "remove 2" })
}

fn p_of(form: Str, values: Str) -> Text { "<p>{columns_of(values, form)}</p>" }

test "an empty key beside an attribute counts against a record if it's discovered, but not if it's given" {
  (same, record) = ("<p><id>0</id></p>", "<p><id u='g'/><a>1</a><b>1</b></p>")
  rest = "<p><id u='kg'>2</id><a>1</a><b>1</b></p><p><id>3</id><a>1</a><b>1</b></p>"
  before = "<g id='a'>{record}{same}</g><g id='b'>{same}{rest}</g>"
  after = "<g id='a'>{same}</g><g id='b'>{record.replace("<b>1", "<b>2")}{same}{rest}</g>"
  expect outline(before, after).starts_with("remove 2")
  expect outline(before, after, ["g/p by id"]) == "move 2, update 5"
}
