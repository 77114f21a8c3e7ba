// What's worked out about all the kinds, before any has its key.
part of keys

// Both documents' tables, and how they correspond.
data Survey { was: Tables, now: Tables, renamed: Map<Kind, Kind>, shared_names: Set<Text> }

fn Survey.new(was: Tables, now: Tables) -> Survey {
  names = [was, now].map(
    tables => Set.of(
      tables.by_kind.filter_map((kind, table) => table.last_parent.map(_ => kind.name))
    )
  )
  Survey {
    was,
    now,
    renamed: renamed_kinds(was, now),
    shared_names: names[0].intersection(names[1]),
  }
}

fn Survey.side(self, tables: Tables, kind: Kind, labels: [Label?]) -> Side {
  Side {
    tree: tables.tree,
    table: tables.by_kind[kind],
    stand_in: tables.by_kind[@renamed.get(kind) else kind],
    labels,
    layout: tables.layout,
    shared_names: @shared_names,
  }
}

// A kind in NEW that took another's place goes by that one.
fn Survey.original(self, kind: Kind) -> Kind {
  if @was.by_kind[kind].records.is_empty() { @renamed.get(kind) else kind } else { kind }
}

fn Survey.repeats(self, kind: Kind) -> Bool {
  [kind, @renamed.get(kind) else kind].any(
    it => @was.by_kind[it].has_siblings or @now.by_kind[it].has_siblings
  )
}

// The kinds that repeat go first, so that the others can borrow their keys. One that took
// another's place comes right after it, so that both have their labels before their children.
fn Survey.kinds(self) -> List<Kind> {
  @was.by_kind.keys().sorted_by(kind => {
    place = @was.by_kind.position(@original(kind)) else panic("each kind has a table")
    (not @repeats(kind), place)
  })
}

// Each section has its say before any has its key, so that their order doesn't matter.
fn Survey.namesakes(self, found: Discovery) -> Map<Text, Namesakes> {
  var by_record_name = Map.of_pairs(
    counters(@was.by_kind, @now.by_kind)
      .map((name, fields) => (name, Namesakes { counters: fields }))
  )
  originals = @was.by_kind.keys().filter(kind => @original(kind) == kind)
  for name, sections in originals.group_by(kind => kind.name) {
    if sections.size < 2 or not sections.any(kind => @repeats(kind)) { continue }
    edit namesakes = by_record_name.get_or_insert(name, Namesakes {})
    for kind in sections {
      was = @side(@was, kind, found.old_labels).or_stand_in()
      now = @side(@now, kind, found.new_labels).or_stand_in()
      fields = Set.of(all_fields(was, now))
      namesakes.add_support(candidates_among(fields, kind, was, now, namesakes.counters))
    }
  }

  by_record_name
}
