// The way that a column is written mustn't change the answer.
import random
import ./answers { compare, partners }
import ./comparison { Comparison }
import ./document { Id }
import ./samples { DumpRow, Line, Value, dump, order_lines, table_of }

// A dump's rows often have a key, and order lines never do.
type Rows = dumped(List<DumpRow>, List<DumpRow>) | ordered(List<Line>, List<Line>)

fn Rows.compared(self, form: Str) -> Comparison {
  match self {
    :dumped(first, second) => compare(dump(first, form), dump(second, form))
    :ordered(first, second) => compare(order_lines(first, form), order_lines(second, form))
  }
}

const types = "null='no' type='text'"

test "a type beside each value changes nothing" (rows: Rows) {
  form = each("<N T>V</N>", "<f name='N' T>V</f>", "<f name='N' value='V' T/>")
  expect partners(rows.compared(form.replace("T", types)))
    == partners(rows.compared(form.replace("T", "")))
}

// Each list begins with two copies of a tag, so the tags have no key.
fn tag_list(form: Str, tags: [(Value, Value)]) -> Text {
  values: List<Text> = ["x", "x"] + tags.map(tag => "{tag.0} {tag.1}")
  "<tags>{values.map(value => form.replace("V", value)).join("")}</tags>"
}

fn expect_types_change_nothing(first: [(Value, Value)], second: [(Value, Value)]) {
  form = each("<tag T>V</tag>", "<tag v='V' T/>")
  (typed, plain) = (form.replace("T", types), form.replace("T", ""))
  expect partners(compare(tag_list(typed, first), tag_list(typed, second)))
    == partners(compare(tag_list(plain, first), tag_list(plain, second)))
}

test "a type changes nothing when the cells are themselves compared" (
  first: List<(Value, Value)>,
  second: List<(Value, Value)>,
) {
  expect_types_change_nothing(first, second)
}

test "a type doesn't decide which cells of a long list are compared" {
  second = List.filled_by(36, n => (Value(if n == 1 or n >= 32 { 2 } else { 1 }), Value(1)))
  expect_types_change_nothing([(0, 2), (1, 0)], second)
}

type NameAttribute = name | key | k
type ValueAttribute = value | val | v | content

// With no attribute for the value, it's the text.
fn form_of(name: NameAttribute, value: ValueAttribute?) -> Text {
  holder = value else return "<f {name.name}='N'>V</f>"
  "<f {name.name}='N' {holder.name}='V'/>"
}

test "each spelling of a dump gives the same answer, if its names come back" (
  rows: Rows,
  name: NameAttribute,
  value: ValueAttribute?,
) {
  if rows is :dumped(first, second) and first.size < 2 and second.size < 2 { return }

  // A caption could key the columns just as well as their names do.
  start = each("<f ", "<f caption='N' ")
  usual = form_of(:name, value.map(_ => ValueAttribute.value))
  expect partners(rows.compared(form_of(name, value).replace("<f ", start)))
    == partners(rows.compared(usual.replace("<f ", start)))
}

test "a column that's renamed is edited in each spelling" {
  form = form_of(each(NameAttribute.all), each(none, some(each(ValueAttribute.all))))
  before = table_of(["size=1 fit=a colour=red", "size=2 fit=b colour=tan"], form)
  expect partners(compare(before, before.replace("colour", "color")))
    == List.filled_by(9, id => some(Id(id)))
}

// The values are so few that each row has far more likely partners than it's compared with.
fn crowded_rows(edit rng: random.Rng) -> List<Text> {
  var rows: List<Text> = List.filled(120, "")
  for column in 0..8 {
    var values = List.filled_by(rows.size, n => n % 3)
    rng.shuffle(edit values)
    for n, value in values { rows[n].add("c{column}={value} ") }
  }

  rows
}

test "each spelling of a long dump gives the same answer, though its values are equally rare" (
  name: NameAttribute,
  value: ValueAttribute,
  seed: Value,
) {
  var rng = random.new(u64(seed))
  tables = [crowded_rows(edit rng), crowded_rows(edit rng)]
  answers = [form_of(name, value), form_of(:name, :value)].map(form => {
    written = tables.map(rows => table_of(rows.map(row => row[..]), form))
    partners(compare(written[0], written[1]))
  })

  expect answers[0] == answers[1]
}
