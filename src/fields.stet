// Lays out each kind of element as a table, with a column for each attribute and child.
import ./document { Document, Id, local_name, root }

// Elements are of one kind if they have the same name, and so do their parents.
pub data Kind { parent: Text, name: Text }

pub type Field = attribute(Text) | child(Text) | named(element: Text, name: Text)

// The key that makes a child with no children a named field, as in <field name="qty">5</field>.
pub const by_name: Field = :attribute("name")

// Returns what a person would call the field.
pub fn Field.short_name(self) -> Str {
  match self {
    :attribute(name) | :child(name) => local_name(name)
    :named(_, name) => name
  }
}

// A child that has children of its own has no value.
pub data Cell { record: Id, parent: Id, value: Str? }

pub data Table {
  records: List<Id> = [],
  has_siblings: Bool = false,
  columns: Map<Field, List<Cell>> = Map(),
}

pub fn kind_of(tree: Document, id: Id) -> Kind? {
  Kind { parent: tree.name(try tree.parent(id)), name: tree.name(id) }
}

// `named` has the kinds whose key is @name.
pub fn fields_of(tree: Document, id: Id, named: Set<Kind>) -> List<(Field, Str?)> {
  var fields = List<(Field, Str?)>()
  for name, value in tree.content(id).attributes { fields.push((:attribute(name), value[..])) }
  for child in tree.children(id) {
    value: Str? = if tree.children(child).is_empty() { tree.content(child).text[..] } else { none }
    element = tree.name(child)
    if tree.content(child).attributes.get("name") is some(name)
        and named.has(Kind { parent: tree.name(id), name: element }) {
      fields.push((:named(element, name), value))

      // One with children is no named field, so it counts as a plain child too.
      if value is not none { continue }
    }

    fields.push((:child(element), value))
  }

  fields
}

// A kind is listed after the kind of the element that first holds it.
pub fn tables_of(tree: Document, named: Set<Kind>) -> Map<Kind, Table> {
  var tables = Map<Kind, Table>()
  for parent in root..tree.size() {
    for record in tree.children(parent) {
      kind = Kind { parent: tree.name(parent), name: tree.name(record) }
      edit table = tables.get_or_insert(kind, Table {})
      if table.records.last() is some(last) and tree.parent(last) == parent {
        table.has_siblings = true
      }

      table.records.push(record)
      for (field, value) in fields_of(tree, record, named) {
        table.columns.get_or_insert(field, []).push(Cell { record, parent, value })
      }
    }
  }

  tables
}

pub fn Table.column(self, field: Field) -> [Cell] { @columns.get(field) else return [] }

// Two cells clash if one record has both, or if siblings have the same value in them.
pub spec fn clash(a: Cell, b: Cell) -> Bool {
  a.record == b.record or (a.parent == b.parent and a.value == b.value)
}

pub spec fn has_no_clash(column: [Cell]) -> Bool {
  every j in 0..column.size {
    every i in 0..j { not clash(column[i], column[j]) }
  }
}

pub fn never_repeats(column: [Cell]) -> Bool {
  claim result == has_no_clash(column)

  var records = Set<Id>(), values = Set<(Id, Str?)>()
  for at, cell in column {
    invariant every i in 0..at {
      records.has(column[i].record) and values.has((column[i].parent, column[i].value))
    }

    invariant every record in records {
      any i in 0..at { column[i].record == record }
    }

    invariant every value in values {
      any i in 0..at { (column[i].parent, column[i].value) == value }
    }

    if records.has(cell.record) or values.has((cell.parent, cell.value)) { return false }
    records.add(cell.record)
    values.add((cell.parent, cell.value))
  }

  true
}
