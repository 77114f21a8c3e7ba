// Lays out each kind of element as a table, with a column for each attribute and child.
import ./coverage { Covers }
import ./document { Document, Id, local_name, root }

// Elements are of one kind if they have the same name, and so do their parents.
pub data Kind { parent: Text, name: Text }

pub type Field = attribute(Text) | child(Text) | named(element: Text, by: Text, name: Text)

// Kinds of named fields (see named_fields.stet), each with the attribute that holds their names.
pub type NamedBy = Map<Kind, Text>

// What's settled about a document before its tables are laid out. They leave out the records that a
// given key covers.
pub data Layout { named_by: read NamedBy, covers: read Covers }

// Returns the attribute that would hold a child's name, if it were a named field.
fn Layout.child_named_by(self, tree: Document, parent: Id, child: Id) -> Str? {
  if @covers.get(child) is some(cover) { return (try cover.named_by)[..] }
  (try @named_by.get(Kind { parent: tree.name(parent), name: tree.name(child) }))[..]
}

// Returns what a person would call the field.
pub fn Field.short_name(self) -> Str {
  match self {
    :attribute(name) | :child(name) => local_name(name)
    :named(_, _, name) => name
  }
}

// A child that has children of its own has no value.
pub data Cell { record: Id, parent: Id, value: Str? }

pub type Table {
  pub readonly records: List<Id> = [],
  pub readonly has_siblings: Bool = false,
  pub readonly columns: Map<Field, List<Cell>> = Map(),

  // These also count the records that are left out.
  pub readonly kind_occurs: Bool = false,
  pub readonly kind_repeats: Bool = false,
  last_parent: Id? = none,  // `tables_of` tells siblings by it.
}

pub fn kind_of(tree: Document, id: Id) -> Kind? {
  Kind { parent: tree.name(try tree.parent(id)), name: tree.name(id) }
}

// An element is of this kind, and no given key covers it.
pub spec fn is_of_kind(tree: Document, id: Id, kind: Kind, covers: Covers) -> Bool {
  id < tree.size()
    and not covers.has(id)
    and tree.parent(id) is some(parent)
    and tree.name(parent) == kind.parent
    and tree.name(id) == kind.name
}

// Says whether a record has this value in this field, by looking at the tree alone.
pub spec fn holds(tree: Document, id: Id, field: Field, value: Str, layout: Layout) -> Bool {
  id < tree.size() and match field {
    :attribute(name) => tree.content(id).attributes.get(name) == value
    :child(_) | :named(_, _, _) => any child in tree.children(id) {
      gives(tree, id, child, field, value, layout)
    }
  }
}

spec fn gives(tree: Document, id: Id, child: Id, field: Field, value: Str, layout: Layout) -> Bool {
  if id >= tree.size() or child >= tree.size() { return false }
  content = tree.content(child)
  named_by: Text? = match layout.covers.get(child) {
    some(cover) => cover.named_by
    none => layout.named_by.get(Kind { parent: tree.name(id), name: content.name })
  }

  is_named = named_by is some(attribute) and content.attributes.has(attribute)
  tree.children(child).is_empty() and content.text == value and match field {
    :attribute(_) => false
    :child(element) => content.name == element and not is_named
    :named(element, by, name) =>
      content.name == element and named_by == by and content.attributes.get(by) == name
  }
}

pub fn fields_of(tree: Document, id: Id, layout: Layout) -> List<(Field, Str?)> {
  from tree
  claim every (field, value) in result {
    if value is some(text) { holds(tree, id, field, text, layout) }
  }

  claim every field: Field {
    every value: Str {
      if holds(tree, id, field, value, layout) { result.has((field, value)) }
    }
  }

  var fields: List<(Field, Str?)> =
    tree.content(id).attributes.map((name, value) => (Field.attribute(name), some(value[..])))
  for at, child in tree.children(id) {
    invariant every done in 0..at {
      every field: Field {
        every text: Str {
          if gives(tree, id, tree.children(id)[done], field, text, layout) {
            fields.has((field, text))
          }
        }
      }
    }

    value: Str? = if tree.children(child).is_empty() { tree.content(child).text[..] } else { none }
    element = tree.name(child)
    if layout.child_named_by(tree, id, child) is some(by)
        and tree.content(child).attributes.get(by) is some(name) {
      fields.push((:named(element, by, name), value))

      // One with children is no named field, so it counts as a plain child too.
      if value is not none { continue }
    }

    fields.push((:child(element), value))
  }

  fields
}

// Each cell is a real value of a record of this kind.
pub spec fn is_true_to(table: Table, tree: Document, kind: Kind, layout: Layout) -> Bool {
  opaque
  every field: Field {
    every cell in table.column(field) {
      is_of_kind(tree, cell.record, kind, layout.covers)
        and tree.parent(cell.record) == cell.parent
        and if cell.value is some(value) { holds(tree, cell.record, field, value, layout) }
    }
  }
}

// None of the record's values is left out.
pub spec fn lists(table: Table, tree: Document, record: Id, layout: Layout) -> Bool {
  opaque
  every field: Field {
    every value: Str {
      if holds(tree, record, field, value, layout) and tree.parent(record) is some(parent) {
        table.column(field).has(Cell { record, parent, value })
      }
    }
  }
}

pub spec fn is_table_of(table: Table, tree: Document, kind: Kind, layout: Layout) -> Bool {
  is_true_to(table, tree, kind, layout) and every id in 0..tree.size() {
    if is_of_kind(tree, id, kind, layout.covers) { lists(table, tree, id, layout) }
  }
}

pub spec fn table_in(tables: Map<Kind, Table>, kind: Kind) -> Table {
  tables.get(kind) else Table {}
}

// A kind is listed after the kind of the element that first holds it.
pub fn tables_of(tree: Document, layout: Layout) -> Map<Kind, Table> {
  claim every kind: Kind { is_table_of(table_in(result, kind), tree, kind, layout) }

  var tables = Map<Kind, Table>()
  for parent in root..tree.size() {
    invariant every kind: Kind { is_true_to(table_in(tables, kind), tree, kind, layout) }
    invariant every kind: Kind {
      every id in 0..tree.size() {
        if is_of_kind(tree, id, kind, layout.covers)
            and tree.parent(id) is some(above)
            and above < parent {
          lists(table_in(tables, kind), tree, id, layout)
        }
      }
    }

    for at, record in tree.children(parent) {
      invariant every kind: Kind { is_true_to(table_in(tables, kind), tree, kind, layout) }
      invariant every kind: Kind {
        every id in 0..tree.size() {
          if is_of_kind(tree, id, kind, layout.covers)
              and tree.parent(id) is some(above)
              and (above < parent or tree.children(parent)[..at].has(id)) {
            lists(table_in(tables, kind), tree, id, layout)
          }
        }
      }

      kind = Kind { parent: tree.name(parent), name: tree.name(record) }
      edit table = tables.get_or_insert(kind, Table {})
      table.kind_occurs = true
      has_sibling = replace(edit table.last_parent, parent) == parent
      if has_sibling { table.kind_repeats = true }
      if layout.covers.has(record) { continue }
      if has_sibling { table.has_siblings = true }
      table.add(tree, record, parent, layout)
    }
  }

  tables
}

// Gives each of these kinds a table, even if it's empty.
pub fn add_kinds(edit tables: Map<Kind, Table>, kinds: [Kind]) {
  claim every kind: Kind {
    identical(table_in(tables, kind), table_in(old tables, kind))
  }

  for kind in kinds { _ = tables.get_or_insert(kind, Table {}) }
}

fn Table.add(edit self, tree: Document, record: Id, parent: Id, layout: Layout) {
  from tree
  proved require record < tree.size() and tree.parent(record) == parent
  claim lists(self, tree, record, layout)
  claim every id in 0..tree.size() {
    if lists(old self, tree, id, layout) { lists(self, tree, id, layout) }
  }

  claim every kind: Kind {
    if is_of_kind(tree, record, kind, layout.covers) and is_true_to(old self, tree, kind, layout) {
      is_true_to(self, tree, kind, layout)
    }
  }

  fields = fields_of(tree, record, layout)
  @records.push(record)
  for at, (field, value) in fields {
    invariant every other: Field {
      every cell: Cell {
        @column(other).has(cell)
          == ((old self).column(other).has(cell)
            or (cell.record == record
              and cell.parent == parent
              and fields[..at].has((other, cell.value))))
      }
    }

    @columns.get_or_insert(field, []).push(Cell { record, parent, value })
  }
}

pub fn Table.column(self, field: Field) -> [Cell] { @columns.get(field) else return [] }

// Two cells clash if one record has both, or if siblings have the same value in them.
pub spec fn clash(a: Cell, b: Cell) -> Bool {
  a.record == b.record or (a.parent == b.parent and a.value == b.value)
}

pub spec fn has_no_clash(column: [Cell]) -> Bool {
  every j in 0..column.size {
    every i in 0..j { not clash(column[i], column[j]) }
  }
}

pub fn never_repeats(column: [Cell]) -> Bool {
  claim result == has_no_clash(column)

  var records = Set<Id>(), values = Set<(Id, Str?)>()
  for at, cell in column {
    invariant every record in records {
      any i in 0..at { column[i].record == record }
    }

    invariant every value in values {
      any i in 0..at { (column[i].parent, column[i].value) == value }
    }

    if records.has(cell.record) or values.has((cell.parent, cell.value)) { return false }
    records.add(cell.record)
    values.add((cell.parent, cell.value))
  }

  true
}

// A key never repeats in either document, and most of the records have it.
pub spec fn is_eligible(field: Field, was: Table, now: Table) -> Bool {
  (old_cells, new_cells) = (was.column(field), now.column(field))
  holders = old_cells.size + new_cells.size
  holders > was.records.size + now.records.size - holders
    and has_no_clash(old_cells)
    and has_no_clash(new_cells)
    and (every cell in old_cells { cell.value is not none })
    and (every cell in new_cells { cell.value is not none })
}

pub fn can_be_key(field: Field, was: Table, now: Table) -> Bool {
  claim result == is_eligible(field, was, now)

  (old_cells, new_cells) = (was.column(field), now.column(field))
  2 * (old_cells.size + new_cells.size) > was.records.size + now.records.size
    and [old_cells, new_cells].all(cells => cells.all(cell => cell.value is not none))
    and never_repeats(old_cells)
    and never_repeats(new_cells)
}
