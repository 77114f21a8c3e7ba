// What makes a child a named field, as in <field name="qty">5</field>.
import ./coverage { Covers }
import ./document { Document }
import ./fields {
  Cell, Kind, Layout, Table, can_be_key, holds, is_eligible, is_of_kind, is_table_of,
  name_attributes,
}
import ./survey { KindView }

// Two elements of this kind that have no children have the same name in this attribute.
pub spec fn name_comes_back(tree: Document, kind: Kind, by: Text, covers: Covers) -> Bool {
  opaque
  any a in 0..tree.size() {
    any b in 0..a {
      is_of_kind(tree, a, kind, covers)
        and is_of_kind(tree, b, kind, covers)
        and tree.children(a).is_empty()
        and tree.children(b).is_empty()
        and tree.content(a).attributes.get(by) is some(name)
        and tree.content(b).attributes.get(by) == name
    }
  }
}

// @name, @key or @k could be this kind's key, and one of its names comes back.
pub spec fn are_columns(
  kind: Kind,
  before: Document,
  was: Table,
  after: Document,
  now: Table,
  old_covers: Covers,
  new_covers: Covers,
) -> Bool {
  any by in name_attributes {
    is_eligible(:attribute(by), was, now)
      and (name_comes_back(before, kind, by, old_covers)
        or name_comes_back(after, kind, by, new_covers))
  }
}

// Lists the attributes that name a dump's columns.
pub fn column_namers(was: KindView, now: KindView) -> List<Text> {
  name_attributes.filter(
    by => can_be_key(:attribute(by), was.table, now.table)
      and (reuses_a_name(was, by) or reuses_a_name(now, by))
  )
}

// Says whether two of the records that have no children have the same name in this attribute.
fn reuses_a_name(view: KindView, by: Text) -> Bool {
  claim every kind: Kind {
    if is_table_of(view.table, view.tree, kind, view.layout)
        and name_comes_back(view.tree, kind, by, view.layout.covers) {
      result
    }
  }

  cells =
    view.table.column(:attribute(by)).filter(cell => view.tree.children(cell.record).is_empty())
  prove every kind: Kind {
    if is_table_of(view.table, view.tree, kind, view.layout)
        and cells.all_distinct(cell => cell.value) {
      not name_comes_back(view.tree, kind, by, view.layout.covers)
    }
  } by {
    names_differ(view.tree, kind, by, view.table, view.layout, cells)
  }

  Set.of(cells.map(cell => cell.value)).size < cells.size
}

proof fn names_differ(
  tree: Document,
  kind: Kind,
  by: Text,
  table: Table,
  layout: Layout,
  cells: [Cell],
) {
  require is_table_of(table, tree, kind, layout), cells.all_distinct(cell => cell.value)
  require every cell in table.column(:attribute(by)) {
    if cell.record < tree.size() and tree.children(cell.record).is_empty() { cells.has(cell) }
  }

  claim not name_comes_back(tree, kind, by, layout.covers)

  prove every id in 0..tree.size() {
    if is_of_kind(tree, id, kind, layout.covers)
        and tree.children(id).is_empty()
        and tree.content(id).attributes.get(by) is some(name) {
      holds(tree, id, :attribute(by), name, layout)
        and any cell in cells { cell.record == id and cell.value == name }
    }
  }
}
