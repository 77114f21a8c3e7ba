// The way that a column is written mustn't change the answer.
import ./comparison { Comparison }
import ./document { Id, load }
import ./samples { DumpRow, Line, Value, dump, order_lines, spelled }

// Lists what each old element became, which settles the removals, additions, edits and moves.
fn partners(exports: [Text]) -> List<Id?> {
  comparison = Comparison(load(exports[0]), load(exports[1]))
  List.filled_by(comparison.before.size(), id => comparison.pairing.new_of(id))
}

// A dump's rows often have a key, and order lines never do.
type Rows = dumped(List<DumpRow>, List<DumpRow>) | ordered(List<Line>, List<Line>)

fn Rows.partners(self, form: Str) -> List<Id?> {
  partners(match self {
    :dumped(first, second) =>
      [first, second].map(rows => dump(rows, (name, value) => spelled(form, name, value)))
    :ordered(first, second) =>
      [first, second].map(rows => order_lines(rows, (name, value) => spelled(form, name, value)))
  })
}

const types = "null='no' type='text'"

test "a type beside each value changes nothing" (rows: Rows) {
  form = each("<N T>V</N>", "<f name='N' T>V</f>", "<f name='N' value='V' T/>")
  expect rows.partners(form.replace("T", types)) == rows.partners(form.replace("T", ""))
}

// Each list begins with two copies of a tag, so the tags have no key.
fn tag_list(form: Str, tags: [(Value, Value)]) -> Text {
  values: List<Text> = ["x", "x"] + tags.map(tag => "{tag.0} {tag.1}")
  "<tags>{values.map(value => form.replace("V", value)).join("")}</tags>"
}

test "a type changes nothing when the cells are themselves compared" (
  first: List<(Value, Value)>,
  second: List<(Value, Value)>,
) {
  form = each("<tag T>V</tag>", "<tag v='V' T/>")
  expect partners([first, second].map(tags => tag_list(form.replace("T", types), tags)))
    == partners([first, second].map(tags => tag_list(form.replace("T", ""), tags)))
}
