import ./answers { discover_beside, key_of }
import ./document { load }
import ./keys { discover }
import ./naming { Names }
import ./samples { DumpRow, Value, child_form, columns_of, dump, text_form, value_form }

test "a named field is ruled out if one record has it twice, or has children in it" {
  good = "<p>{columns_of("id=1 qty=5")}</p><p>{columns_of("id=2 qty=5")}</p>"
  expect key_of(good, good) == :named("field", "name", "id")
  bad = each(
    good.replace("id'>2", "id'>2</field><field name='id'>3"),
    good.replace(">2<", "><b/><"),
  )
  expect key_of(good, bad) is none and key_of(bad, good) is none
}

test "a field that's named by @name, @key or @k can be its row's key" {
  by = each("name", "key", "k")
  rows = [1, 2].map(n => "<p><f {by}='id'>{n}</f><f {by}='qty'>5</f></p>").join("")
  expect key_of(rows, rows) == :named("f", by, "id")
}

test "columns that have two names are keyed by the more promising" {
  (first, second, key) = each(("k", "name", "name"), ("key", "name", "key"), ("k", "key", "key"))
  rows = "<p><f {first}='a' {second}='A'/><f {first}='b' {second}='B'/></p>".repeat(2)
  expect keys_of_f(rows, rows)[0] == :attribute(key)
}

test "no other key makes a named field" {
  attributes = each(("col='id'", "col='qty'"), ("id='1' name='id'", "id='2' name='qty'"))
  rows = [1, 2].map(n => "<p><f {attributes.0}>{n}</f><f {attributes.1}>5</f></p>").join("")
  expect key_of(rows, rows) is none
}

test "a child is there twice unless its namesakes are named fields" {
  inside = each("x", "<b/>")
  rows = [1, 2].map(n => "<p><f name='a'>{inside}</f><f name='b'>x</f><f>{n}</f></p>").join("")
  expect key_of(rows, rows) == if inside == "x" { some(Field.child("f")) } else { none }
}

// Lists each row's key, with its field as the report writes it, for both documents.
fn row_keys(first: [DumpRow], second: [DumpRow], form: Str) -> List<(Text, Text, Bool)?> {
  (before, after) = (load(dump(first, form)), load(dump(second, form)))
  (found, names) = (discover(before, after), Names(before, after))
  var keys = List<(Text, Text, Bool)?>()
  for (tree, labels) in [(before, found.old_labels), (after, found.new_labels)] {
    for id, label in labels {
      if tree.name(id) != "row" { continue }
      keys.push(
        label.map(
          key => (
            names.field(key.field() else panic("no key is given")),
            key.value,
            key.is_certain(),
          )
        )
      )
    }
  }

  keys
}

test "a named field fares as a plain child of that name does" (
  first: List<DumpRow>,
  second: List<DumpRow>,
) {
  plain = row_keys(first, second, child_form)
  expect row_keys(first, second, text_form) == plain.map(
    key => key.map(((name, value, is_certain)) => ("field[@name=\"{name}\"]", value, is_certain))
  )
}

test "a dump's columns are keyed by @name once a name comes back" (
  first: List<DumpRow>,
  second: List<DumpRow>,
) {
  // No row has a value twice, so @value could be the key too.
  trees = [first, second].map(rows => load(dump(rows, value_form.replace("V", "NV"))))
  if first.size > 1 or second.size > 1 {
    expect discover(trees[0], trees[1]).keys[Kind { parent: "row", name: "field" }] == by_name
  }
}

// Lists the keys of `p/f` and `q/f`.
fn keys_of_f(before: Str, after: Str) -> List<Field?> {
  keys = discover(load("<r>{before}</r>"), load("<r>{after}</r>")).keys
  ["p", "q"].map(parent => keys.get(Kind { parent, name: "f" }).map(field => field))
}

const by_value_attribute: Field = :attribute("value")

// Both of these are renamed by `renamed`, so @value pairs more of them than @name does.
const options = "<p><f name='a' value='1'/><f name='b' value='2'/></p>"
fn renamed(xml: Str) -> Text { xml.replace("name='", "name='new-") }

test "@value may be the key unless a name comes back among elements with no children" {
  expect keys_of_f(options, renamed(options))[0] == by_value_attribute
  twice = options + options.replace("value='", "value='0")
  expect keys_of_f(twice, renamed(options))[0] == by_name
  expect keys_of_f(options, renamed(twice))[0] == by_name

  parents = twice.replace("/>", "><b/></f>")
  expect keys_of_f(parents, renamed(parents))[0] == by_value_attribute
  one_parent = twice.replace("'1'/>", "'1'><b/></f>")
  expect keys_of_f(one_parent, renamed(one_parent))[0] == by_name
}

test "@value may be the key if @name can't" {
  tags = options.replace("'b'", "'a'") + options.replace("value='", "value='0")
  expect keys_of_f(tags, tags)[0] == by_value_attribute
}

test "@value isn't borrowed from another kind if a name comes back" {
  rows = "<q><f name='a' value='3'/></q><q><f name='a' value='4'/></q>"
  expect keys_of_f(options + rows, renamed(options) + rows) == [some(by_value_attribute), none]
}

// A column that may have no name, or its neighbor's.
data Column { name: Value?, value: u8 }
type ShortDump = List<(Column, Column)> where it.size <= 3

// This counts the names in what was drawn. The proof of rule 8 takes its counts from the tables.
test "columns with missing or repeated names are keyed by @name if they can be, once one comes back" (
  first: ShortDump,
  second: ShortDump,
) {
  trees = [first, second].map(
    rows => load("<r>{rows.map(row => "<p>{written(row.0)}{written(row.1)}</p>").join("")}</r>")
  )
  names = [first, second].map(
    rows => rows.flat_map(row => [row.0, row.1].filter_map(column => column.name))
  )
  rows = first + second
  could_be_key = names[0].size + names[1].size > rows.size
    and rows.all(row => row.0.name is none or row.0.name != row.1.name)
  key = discover(trees[0], trees[1]).keys.get(Kind { parent: "p", name: "f" })
  if not could_be_key {
    expect key != by_name
  } else if names.any(used => Set.of(used).size < used.size) {
    expect key == by_name
  }
}

fn written(column: Column) -> Text {
  name = column.name else return "<f value='{column.value}'/>"
  "<f name='{name}' value='{column.value}'/>"
}

test "naming @name, @key or @k alone makes named fields, which can be their rows' key" {
  by = each("name", "key", "k")
  rows = [1, 2].map(n => "<p><f {by}='id'>{n}</f><f {by}='qty'>5</f></p>").join("")
  expect discover_beside("p/f by @{by}", rows, rows).keys.values() == [:named("f", by, "id")]
  expect discover_beside("p/f by @{by} + @{by}", rows, rows).keys.is_empty()
}

fn makes_a_named_field(key: Str, before: Str, after: Str) -> Bool {
  is_named_field(load("<r>{before}</r>"), discover_beside(key, before, after).old_labels, 2)
}

test "a given key makes no named field where discovering it wouldn't" {
  row = "<p><f name='a' k='a' col='a'/><f name='b' k='b' col='b'/></p>"
  expect makes_a_named_field("p/f by @name", row, row)
  expect not makes_a_named_field("p/f by @k", row, row)
  expect makes_a_named_field("p/f by @k", row, row + row)
  expect not makes_a_named_field("p/f by @k", row, row + row.replace("/>", "><b/></f>"))
  expect not makes_a_named_field("p/f by @col", row, row + row)

  spaced = row.replace("name=", "xmlns:n='urn:n' n:name=")
  expect not makes_a_named_field(each("p/f by @name", `p/f by @{urn:n}name`), spaced, spaced)
}

test "rule 8 doesn't bind a given key, and its records aren't named fields like the others" {
  rows = [1, 2, 3]
    .map(n => "<p n='{n / 3}'><f name='id' value='{n}'>{n}</f><f name='b' value='x'/></p>")
    .join("")
  found = discover_beside(`p[@n="1"]/f by @value`, rows, rows)
  expect found.keys[Kind { parent: "p", name: "f" }] == by_name
  expect found.old_labels[4]?.value == "2" and found.old_labels[7] is none
  expect found.old_labels[8]?.value == "3"
}
