// The way that a column is written mustn't change the answer.
import random
import ./answers { compare, partners, report_of }
import ./comparison { Comparison }
import ./document { Id }
import ./samples { DumpRow, Line, Value, dump, order_lines, table_of, value_form }

// A dump's rows often have a key, and order lines never do.
type Rows = dumped(List<DumpRow>, List<DumpRow>) | ordered(List<Line>, List<Line>)

fn Rows.compared(self, form: Str) -> Comparison {
  match self {
    :dumped(first, second) => compare(dump(first, form), dump(second, form))
    :ordered(first, second) => compare(order_lines(first, form), order_lines(second, form))
  }
}

const types = "null='no' type='text'"

test "a type beside each value changes nothing" (rows: Rows) {
  form = each("<N T>V</N>", "<f name='N' T>V</f>", "<f name='N' value='V' T/>")
  expect partners(rows.compared(form.replace("T", types)))
    == partners(rows.compared(form.replace("T", "")))
}

// Each list begins with two copies of a tag, so the tags have no key.
fn tag_list(form: Str, tags: [(Value, Value)]) -> Text {
  values: List<Text> = ["x", "x"] + tags.map(tag => "{tag.0} {tag.1}")
  "<tags>{values.map(value => form.replace("V", value)).join("")}</tags>"
}

fn expect_types_change_nothing(first: [(Value, Value)], second: [(Value, Value)]) {
  form = each("<tag T>V</tag>", "<tag v='V' T/>")
  (typed, plain) = (form.replace("T", types), form.replace("T", ""))
  expect partners(compare(tag_list(typed, first), tag_list(typed, second)))
    == partners(compare(tag_list(plain, first), tag_list(plain, second)))
}

test "a type changes nothing when the cells are themselves compared" (
  first: List<(Value, Value)>,
  second: List<(Value, Value)>,
) {
  expect_types_change_nothing(first, second)
}

test "a type doesn't decide which cells of a long list are compared" {
  second = List.filled_by(36, n => (Value(if n == 1 or n >= 32 { 2 } else { 1 }), Value(1)))
  expect_types_change_nothing([(0, 2), (1, 0)], second)
}

type NameAttribute = name | key | k
type ValueAttribute = value | val | v | content

// With no attribute for the value, it's the text.
fn form_of(name: NameAttribute, value: ValueAttribute?) -> Text {
  holder = value else return "<f {name.name}='N'>V</f>"
  "<f {name.name}='N' {holder.name}='V'/>"
}

test "each spelling of a dump gives the same answer, if its names come back" (
  rows: Rows,
  name: NameAttribute,
  value: ValueAttribute?,
) {
  if rows is :dumped(first, second) and first.size < 2 and second.size < 2 { return }

  // A caption could key the columns just as well as their names do.
  start = each("<f ", "<f caption='N' ")
  usual = form_of(:name, value.map(_ => ValueAttribute.value))
  expect partners(rows.compared(form_of(name, value).replace("<f ", start)))
    == partners(rows.compared(usual.replace("<f ", start)))
}

test "a column that's renamed is edited in each spelling" {
  form = form_of(each(NameAttribute.all), each(none, some(each(ValueAttribute.all))))
  before = table_of(["size=1 fit=a colour=red", "size=2 fit=b colour=tan"], form)
  expect partners(compare(before, before.replace("colour", "color")))
    == List.filled_by(9, id => some(Id(id)))
}

// The values are so few that each row has far more likely partners than it's compared with.
fn crowded_rows(edit rng: random.Rng) -> List<Text> {
  var rows: List<Text> = List.filled(120, "")
  for column in 0..8 {
    var values = List.filled_by(rows.size, n => n % 3)
    rng.shuffle(edit values)
    for n, value in values { rows[n].add("c{column}={value} ") }
  }

  rows
}

test "each spelling of a long dump gives the same answer, though its values are equally rare" (
  name: NameAttribute,
  value: ValueAttribute,
  seed: Value,
) {
  var rng = random.new(u64(seed))
  tables = [crowded_rows(edit rng), crowded_rows(edit rng)]
  answers = [form_of(name, value), form_of(:name, :value)].map(form => {
    written = tables.map(rows => table_of(rows.map(row => row[..]), form))
    partners(compare(written[0], written[1]))
  })

  expect answers[0] == answers[1]
}

test "columns that are written with @value are keyed by @name" {
  before = table_of(
    [
      "host=alpha port=80 user=ann timeout=5",
      "host=beta port=81 user=bob timeout=6",
      "host=gamma port=82 user=cy timeout=7",
    ],
    value_form,
  )
  expect report_of(before, before.replace("'6'", "'60'")) == """
    key      row/field by @name
    edited   /t/row[2]/field[@name="timeout"]/@value: "6" -> "60"
    0 removed, 0 added, 1 edited, 0 moved

    """
}

test "columns that are written with @val are keyed by @name" {
  before = table_of(
    ["host=alpha port=80 timeout=5", "host=beta port=81 timeout=6", "host=gamma port=82 timeout=7"],
    "<field name='N' val='V'/>",
  )
    .replace("row>", "server>")
    .replace("t>", "r>")
  expect report_of(before, before.replace("'6'", "'60'")) == """
    key      server/field by @name
    edited   /r/server[2]/field[@name="timeout"]/@val: "6" -> "60"
    0 removed, 0 added, 1 edited, 0 moved

    """
}

test "columns that are written with @k and @v are named fields" {
  before = table_of(
    ["who=Ann city=Oslo qty=5", "who=Di city=Bern qty=6", "who=Bob city=Rome qty=7"],
    "<tag k='N' v='V'/>",
  )
  after = before.replace("6", "8").replace("Bob", "Cy").replace("Rome", "Lima")
  expect report_of(before, after) == """
    key      row/tag by @k
    removed  /t/row[3]: tag@k="who" tag@v="Bob" tag@k="city" tag@v="Rome" tag@k="qty" tag@v="7"
    added    /t/row[3]: tag@k="who" tag@v="Cy" tag@k="city" tag@v="Lima" tag@k="qty" tag@v="7"
    edited   /t/row[2]/tag[@k="qty"]/@v: "6" -> "8"
    1 removed, 1 added, 1 edited, 0 moved

    """
}

test "records whose @key never comes back aren't named fields" {
  (first, kept) = ("<g><item key='a'>A</item><item key='b'>B</item></g>", "<item key='c'>C</item>")
  before = "<r>{first}<g>{kept}<item key='d'>D</item><item key='e'>E</item></g></r>"
  after = "<r>{first}<g>{kept}<item key='x'>X</item><item key='y'>Y</item></g></r>"
  expect report_of(before, after) == """
    key      g/item by @key
    removed  /r/g[2]: item@key="d" item="D" item@key="e" item="E"
    added    /r/g[2]: item@key="x" item="X" item@key="y" item="Y"
    moved    /r/g[2]/item[@key="c"]: now first in /r/g[2]
    1 removed, 1 added, 0 edited, 1 moved

    """
}
