// Generated documents. They have few names and values, so that two of them have much in common.
import ./document { Content, Document, Row }

pub type Name = a | b | id
pub type Value = Int where 0 <= it <= 3
pub type Climb = Int where 0 <= it <= 2

// An element that's a child of the one before it, or of the ancestor `climb` levels above that.
pub data Sample { climb: Climb, name: Name, id: Value?, x: Value?, text: Value?, has_tail: Bool }

pub fn tree_of(samples: [Sample], root_name: Str = "r") -> Document {
  var rows: List<Row> = [Row { depth: 0, content: Content { name: root_name } }], depth = 0
  for sample in samples {
    depth = max(depth + 1 - sample.climb, 1)
    var content = Content { name: sample.name.name }
    if sample.id is some(value) { content.attributes["id"] = "{value}" }
    if sample.x is some(value) { content.attributes["x"] = "{value}" }
    if sample.text is some(value) { content.text = "{value}" }
    if sample.has_tail { content.tail = "tail" }
    rows.push(Row { depth, content })
  }

  Document.of_rows(rows)
}

// A row of a database dump, in one of two tables. It lacks the columns that are none.
pub data DumpRow { is_archived: Bool, id: Value?, qty: Value?, index: Value?, mail: Value? }

// Writes a column as <field name="qty">5</field>.
pub fn as_named_field(name: Str, value: Str) -> Text { "<field name='{name}'>{value}</field>" }

pub fn as_value_attribute(name: Str, value: Str) -> Text {
  "<field name='{name}' value='{value}'/>"
}

pub fn as_plain_child(name: Str, value: Str) -> Text { "<{name}>{value}</{name}>" }

// Writes the named fields that are given as in "id=1 qty=5".
pub fn columns_of(settings: Str) -> Text {
  settings.words().map(word => as_named_field(word.cut('=').0, word.cut('=').1 else "")).join("")
}

pub fn rows_of(rows: [Str]) -> Text { rows.map(row => "<row>{columns_of(row)}</row>\n").join("") }

pub fn table_of(rows: [Str]) -> Text { "<t>\n{rows_of(rows)}</t>\n" }

// Like table_of, but each column is written as `form` is, with its name for N and its value for V.
pub fn table_spelled(form: Str, rows: [Str]) -> Text {
  var xml = "<t>"
  for row in rows {
    cells = row.words().map(word => spelled(form, word.cut('=').0, word.cut('=').1 else ""))
    xml.add("<row>{cells.join("")}</row>")
  }

  xml + "</t>"
}

pub fn spelled(form: Str, name: Str, value: Str) -> Text {
  form.replace("N", name).replace("V", value)
}

// Each row also has two columns that never change, so that `field` always repeats.
pub fn dump(rows: [DumpRow], column: fn(Str, Str) -> Text) -> Text {
  var tables: List<Text> = ["", ""]
  for row in rows {
    var columns = ""
    for (name, value) in [
      ("id", row.id),
      ("qty", row.qty),
      ("index", row.index),
      ("mail", row.mail),
    ] {
      if value is some(number) { columns.add(column(name, "{number}")) }
    }

    columns.add(column("unit", "ea") + column("bin", "1"))
    tables[if row.is_archived { 1 } else { 0 }].add("<row>{columns}</row>")
  }

  "<db><t id='live'>{tables[0]}</t><t id='archive'>{tables[1]}</t></db>"
}

// A row in one of two tables. Unlike a DumpRow, it may have no value in common with another.
pub data Line { is_archived: Bool, order: Value, sku: Value, qty: Value, note: Value? }

// Each table begins with two copies of a row, so no column is a key. A note of 0 is left empty.
pub fn order_lines(lines: [Line], column: fn(Str, Str) -> Text) -> Text {
  copies = "<row>{column("order", "x")}{column("sku", "x")}{column("qty", "x")}</row>".repeat(2)
  var tables: List<Text> = [copies, copies]
  for line in lines {
    var columns = column("order", "{line.order}") + column("sku", "{line.sku}")
    columns.add(column("qty", "{line.qty}"))
    if line.note is some(note) {
      columns.add(column("note", if note == 0 { "" } else { "{note}" }))
    }

    tables[if line.is_archived { 1 } else { 0 }].add("<row>{columns}</row>")
  }

  "<db><t id='live'>{tables[0]}</t><t id='archive'>{tables[1]}</t></db>"
}
