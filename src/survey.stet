// What's worked out about all the kinds, before any has its key.
import ./document { Document }
import ./fields { Kind, Layout, Table }
import ./labels { Label }
import ./renames { Tables, renamed_kinds }

// Both documents' tables, and how they correspond.
pub type Survey {
  pub readonly was: Tables,
  pub readonly now: Tables,
  renamed: Map<Kind, Kind>,
  shared_names: Set<Text>,
}

pub fn Survey.new(was: Tables, now: Tables) -> Survey {
  Survey {
    was,
    now,
    renamed: renamed_kinds(was, now),
    shared_names: element_names(was).intersection(element_names(now)),
  }
}

// A kind has a table even if only the other document has it.
fn element_names(tables: Tables) -> Set<Text> {
  occurring = tables.by_kind.keys().filter(kind => tables.by_kind[kind].kind_occurs)
  Set.of(occurring.map(kind => kind.name))
}

// One document's records of a kind, with all that it takes to weigh their fields.
pub data KindView {
  tree: read Document,
  table: read Table,
  // The kind that has these records under another parent's name, or else the same table.
  stand_in: read Table,
  labels: [Label?],
  layout: Layout,
  shared_names: read Set<Text>,  // The names that elements have in both documents.
}

// If this document lacks the kind, its records are looked for under their parent's other name.
pub fn KindView.or_stand_in(self) -> KindView {
  is_absent = @table.records.is_empty() and @table.columns.is_empty()
  KindView { ..self, table: if is_absent { @stand_in } else { @table } }
}

pub fn Survey.view(self, tables: Tables, kind: Kind, labels: [Label?]) -> KindView {
  KindView {
    tree: tables.tree,
    table: tables.by_kind[kind],
    stand_in: tables.by_kind[@renamed.get(kind) else kind],
    labels,
    layout: tables.layout,
    shared_names: @shared_names,
  }
}

// A kind in NEW that took another's place goes by that one.
pub fn Survey.original(self, kind: Kind) -> Kind {
  if @was.by_kind[kind].records.is_empty() { @renamed.get(kind) else kind } else { kind }
}

pub fn Survey.repeats(self, kind: Kind) -> Bool {
  [kind, @renamed.get(kind) else kind].any(
    it => @was.by_kind[it].has_siblings or @now.by_kind[it].has_siblings
  )
}

// The kinds that repeat go first, so that the others can borrow their keys. One that took
// another's place comes right after it, so that both have their labels before their children.
pub fn Survey.kinds(self) -> List<Kind> {
  claim every at, kind in result {
    every earlier in 0..at { result[earlier] != kind }
  }

  @was.by_kind.keys().sorted_by(kind => {
    place = @was.by_kind.position(@original(kind)) else panic("each kind has a table")
    (not @repeats(kind), place)
  })
}
