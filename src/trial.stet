// Pairs a kind's records by a field, as they would be if it were their key. A field that's only
// unique among siblings can't do that until it's known which parent became which.
import ./clues { Clues, pair_by_clues }
import ./digests { with_text }
import ./document { Id }
import ./fields { Cell, Field }
import ./survey { KindView }

// How far above a record to look for one with a key, as from a line through lines to its order.
const owner_levels = 4

// Only this many keys above a record count, or a deep document would take quadratic time.
const most_owners = 8

// An element that holds records. Its scope is a hash of the keys from there up to its owner's.
data Parent { records: [Id], owner: Id? = none, scope: u64 = 0 }

type Parents = Map<Id, Parent>

pub type Trial {
  was: KindView,
  now: KindView,
  old_parents: Parents,
  new_parents: Parents,
  old_by_new: Map<Id, Id>?,  // Parents that no key tells apart. It's worked out when it's needed.
}

// Each scope takes in more keys for as long as two owners share it, as departments do if their ids
// start again in each store.
pub fn Trial.new(was: KindView, now: KindView) -> Trial {
  var old_parents = parents_in(was), new_parents = parents_in(now)
  for _ in 1..most_owners {
    shared = shared_scopes(old_parents).union(shared_scopes(new_parents))
    if shared.is_empty() { break }
    widen(edit old_parents, was, shared)
    widen(edit new_parents, now, shared)
  }

  Trial { was, now, old_parents, new_parents, old_by_new: none }
}

fn parents_in(view: KindView) -> Parents {
  var parents: Parents = Map()
  for records in view.table.records.chunks_by(id => view.tree.parent(id)) {
    id = view.tree.parent(records[0]) else panic("the root is of no kind")
    parents[id] = with_owner(view, Parent { records }, id)
  }

  parents
}

// Adds the nearest key at or above `start` to a parent's scope. It skips those that can't match
// their records: row numbers, and the keys of elements whose name the other export lacks.
fn with_owner(view: KindView, parent: Parent, start: Id?) -> Parent {
  var above = start
  for _ in 0..owner_levels {
    id = above else break
    if view.labels[id] is some(key)
        and not key.is_row_number()
        and view.shared_names.has(view.tree.name(id)) {
      return Parent { ..parent, owner: id, scope: with_text(parent.scope, key.value) }
    }

    above = view.tree.parent(id)
  }

  Parent { ..parent, owner: none }
}

fn shared_scopes(parents: Parents) -> Set<u64> {
  var owners = Map<u64, Id?>(), shared = Set<u64>()
  for _, parent in parents {
    if owners.get_or_insert(parent.scope, parent.owner) != parent.owner { shared.add(parent.scope) }
  }

  shared
}

fn widen(edit parents: Parents, view: KindView, shared: Set<u64>) {
  from view

  for _, edit parent in parents {
    if shared.has(parent.scope) and parent.owner is some(owner) {
      parent = with_owner(view, parent, view.tree.parent(owner))
    }
  }
}

fn clues_in(view: KindView, parents: Parents) -> List<Clues> {
  parents.map((_, parent) => Clues(parent.scope, view.tree, parent.records, view.layout))
}

fn Trial.old_parent_of(edit self, new_parent: Id) -> Id? {
  if @old_by_new is none {
    @old_by_new = Map.of(
      pair_by_clues(clues_in(@was, @old_parents), clues_in(@now, @new_parents)),
      ((old_at, new_at)) => (@new_parents.key_at(new_at), @old_parents.key_at(old_at)),
    )
  }

  try (try @old_by_new).get(new_parent)
}

// `values` counts the values that both exports have. One that comes back under parents with no key
// counts once.
pub data Matches { pairs: List<(Id, Id)>, values: Size }

pub fn Trial.matches(edit self, field: Field) -> Matches {
  (old_cells, new_cells) = (@was.table.column(field), @now.table.column(field))
  is_global = is_unique_throughout(old_cells) and is_unique_throughout(new_cells)
  olds = old_cells.group_by(cell => identity(cell, @old_parents, is_global))
  news = new_cells.group_by(cell => identity(cell, @new_parents, is_global))
  var matches = Matches { pairs: [], values: 0 }
  for value, new_holders in news {
    old_holders = olds.get(value) else continue
    matches.values += 1
    if old_holders is [was] and new_holders is [now] {
      matches.pairs.push((was.record, now.record))
      continue
    }

    by_parent = Map.of(old_holders, cell => (cell.parent, cell.record))
    for cell in new_holders {
      old_parent = @old_parent_of(cell.parent) else continue
      if by_parent.get(old_parent) is some(old_id) { matches.pairs.push((old_id, cell.record)) }
    }
  }

  matches
}

fn is_unique_throughout(cells: [Cell]) -> Bool {
  Set.of(cells.map(cell => cell.value)).size == cells.size
}

fn identity(cell: Cell, parents: Parents, is_global: Bool) -> (u64, Str?) {
  from cell

  (if is_global { 0 } else { parents[cell.parent].scope }, cell.value)
}
