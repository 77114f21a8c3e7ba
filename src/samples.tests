// Generated documents. They have few names and values, so that two of them have much in common.
import random
import ./document { Content, Document, Row }

pub type Name = a | b | id
pub type Value = Int where 0 <= it <= 3
pub type Climb = Int where 0 <= it <= 2

// An element that's a child of the one before it, or of the ancestor `climb` levels above that.
pub data Sample { climb: Climb, name: Name, id: Value?, x: Value?, text: Value?, has_tail: Bool }

pub fn tree_of(samples: [Sample], root_name: Str = "r") -> Document {
  var rows: List<Row> = [Row { depth: 0, content: Content { name: root_name } }], depth = 0
  for sample in samples {
    depth = max(depth + 1 - sample.climb, 1)
    var content = Content { name: sample.name.name }
    if sample.id is some(value) { content.attributes["id"] = "{value}" }
    if sample.x is some(value) { content.attributes["x"] = "{value}" }
    if sample.text is some(value) { content.text = "{value}" }
    if sample.has_tail { content.tail = "tail" }
    rows.push(Row { depth, content })
  }

  Document.of_rows(rows)
}

// A row of a database dump, in one of two tables. It lacks the columns that are none.
pub data DumpRow { is_archived: Bool, id: Value?, qty: Value?, index: Value?, mail: Value? }

// The usual forms of a column. A form has N for the column's name, and V for its value.
pub const text_form = "<field name='N'>V</field>"
pub const value_form = "<field name='N' value='V'/>"
pub const child_form = "<N>V</N>"

pub fn spelled(form: Str, name: Str, value: Str) -> Text {
  form.replace("N", name).replace("V", value)
}

// Writes the columns that are given as in "id=1 qty=5".
pub fn columns_of(settings: Str, form: Str = text_form) -> Text {
  settings.words().map(word => spelled(form, word.cut('=').0, word.cut('=').1 else "")).join("")
}

pub fn rows_of(rows: [Str], form: Str = text_form) -> Text {
  rows.map(row => "<row>{columns_of(row, form)}</row>\n").join("")
}

pub fn table_of(rows: [Str], form: Str = text_form) -> Text { "<t>\n{rows_of(rows, form)}</t>\n" }

// Each row also has two columns that never change, so that `field` always repeats.
pub fn dump(rows: [DumpRow], form: Str) -> Text {
  var tables: List<Text> = ["", ""]
  for row in rows {
    var columns = ""
    for (name, value) in [
      ("id", row.id),
      ("qty", row.qty),
      ("index", row.index),
      ("mail", row.mail),
    ] {
      if value is some(number) { columns.add(spelled(form, name, "{number}")) }
    }

    columns.add(columns_of("unit=ea bin=1", form))
    tables[if row.is_archived { 1 } else { 0 }].add("<row>{columns}</row>")
  }

  "<db><t id='live'>{tables[0]}</t><t id='archive'>{tables[1]}</t></db>"
}

// A row in one of two tables. Unlike a DumpRow, it may have no value in common with another.
pub data Line { is_archived: Bool, order: Value, sku: Value, qty: Value, note: Value? }

// Each table begins with two copies of a row, so no column is a key. A note of 0 is left empty.
pub fn order_lines(lines: [Line], form: Str) -> Text {
  copies = "<row>{columns_of("order=x sku=x qty=x", form)}</row>".repeat(2)
  var tables: List<Text> = [copies, copies]
  for line in lines {
    var columns = columns_of("order={line.order} sku={line.sku} qty={line.qty}", form)
    if line.note is some(note) {
      columns.add(spelled(form, "note", if note == 0 { "" } else { "{note}" }))
    }

    tables[if line.is_archived { 1 } else { 0 }].add("<row>{columns}</row>")
  }

  "<db><t id='live'>{tables[0]}</t><t id='archive'>{tables[1]}</t></db>"
}

// Writes a record that has an @id, and the named fields that are given as in "qty=5".
pub fn keyed_row(id: Str, settings: Str) -> Text { "<p id='{id}'>{columns_of(settings)}</p>" }

// Deals records out to groups. Record n is in the group at index n of `homes`.
pub fn dealt(records: [Text], homes: [Value], group_names: [Str], edit rng: random.Rng) -> Text {
  var groups = List.filled(4, List<Text>())
  for n, home in homes { groups[home].push(records[n]) }

  var written = List<Text>()
  for n, edit group in groups {
    rng.shuffle(edit group)
    written.push("<{group_names[n]} id='{n}'>{group.join("")}</{group_names[n]}>")
  }

  rng.shuffle(edit written)
  written.join("")
}

// Writes a table whose rows are given as in "id=1 who=Ann", with each column as `form` is.
pub fn named_table(name: Str, form: Str, rows: [Str]) -> Text {
  "<table name='{name}'>{rows_of(rows, form)}</table>"
}

// Each record begins as `form` does, with its row number for V.
pub fn counted(form: Str, start: Int, records: [Text]) -> Text {
  List
    .filled_by(records.size, at => form.replace("V", "{start + at}") + records[at] + "</p>")
    .join("")
}

pub data Triple { a: Value, b: Value, c: Value }

pub fn Triple.values(self) -> Text { "<a>{@a}</a><b>{@b}</b><c>{@c}</c>" }

// Writes a list whose records are given as in "part=A qty=5", and are numbered from 1 in @row.
pub fn numbered(root_name: Str, records: [Str]) -> Text {
  var xml = "<{root_name}>"
  for at, record in records {
    xml.add("<p row='{at + 1}' {record.replace("=", "='").replace(" ", "' ")}'/>")
  }

  xml + "</{root_name}>"
}

pub fn two_orders(parent: Str, first_qty: Int) -> Text {
  ann = "<p qty='{first_qty}'><mail>ann</mail><tel>1</tel></p>"
  "<{parent}>{ann}<p qty='{first_qty + 1}'><mail>bob</mail><tel>2</tel></p></{parent}>"
}
