part of matching

spec fn exports_of(was: LabeledTree, now: LabeledTree) -> Exports {
  Exports { before: was.tree, after: now.tree, old_labels: was.labels, new_labels: now.labels }
}

spec fn Matcher.exports(self) -> Exports { exports_of(@was, @now) }

spec fn LabeledTree.has_identity(self, basis: Basis, id: Id, key: Identity) -> Bool {
  id < min(@tree.size(), @labels.size)
    and @labels[id] is some(label)
    and label.value == key.value
    and match key.family {
      :given(index) => basis is :given_key and label.given() == index
      :field(name, field) => basis is :field and name == @tree.name(id) and label.field() == field
    }
}

spec fn Matcher.has_visited(self, id: Id) -> Bool { id < @is_visited.size and @is_visited[id] }

// A pair that has been visited needs no second visit.
spec fn Matcher.visits_hold(self) -> Bool {
  every id: Id {
    if @has_visited(id) {
      @pairing.partner(id) is not none and @exports().keeps_children_of(@pairing, id)
    }
  }
}

// What holds while `descend` is pairing the children of these two.
spec fn Matcher.is_visiting(self, old_row: Id, new_row: Id) -> Bool {
  @pairing.partner(old_row) == new_row and every id: Id {
    (not @has_visited(id) or @pairing.partner(id) is not none)
      and if id < old_row or (id > old_row and @has_visited(id)) {
        @exports().keeps_children_of(@pairing, id)
      }
  }
}

// `pair_by_key` insists on these two.
spec fn Matcher.are_bound(self, basis: Basis, old_row: Id, new_row: Id, a: Id, b: Id) -> Bool {
  match basis {
    :given_key => @exports().are_keyed_alike(:given_key, old_row, new_row, a, b)
    :field => @exports().are_namesakes(old_row, new_row, a, b)
  }
}

// An earlier pair still stands, unless one of the two is bound to another.
spec fn Matcher.only_parts_bound(
  self,
  basis: Basis,
  old_row: Id,
  new_row: Id,
  earlier: Pairing,
) -> Bool {
  every a: Id {
    if earlier.partner(a) is some(b) and @pairing.partner(a) != b {
      any other: Id {
        @are_bound(basis, old_row, new_row, a, other)
          or @are_bound(basis, old_row, new_row, other, b)
      }
    }
  }
}

spec fn has_all_siblings(tree: Document, ids: [Id]) -> Bool {
  every id in ids {
    id < tree.size() and every other in 0..tree.size() {
      if tree.parent(other) == tree.parent(id) { ids.has(other) }
    }
  }
}

spec fn loses_none(earlier: Pairing, later: Pairing) -> Bool {
  every id: Id {
    earlier.partner(id) is none or later.partner(id) == earlier.partner(id)
  }
}

spec fn only_pairs(olds: [Id], earlier: Pairing, later: Pairing) -> Bool {
  every id: Id {
    later.partner(id) == earlier.partner(id) or (earlier.partner(id) is none and olds.has(id))
  }
}

// No pair is new, and each that's gone is a named field's, where neither parent has a partner.
spec fn lost_only_orphans(
  was: LabeledTree,
  now: LabeledTree,
  earlier: Pairing,
  later: Pairing,
) -> Bool {
  every old_id: Id {
    if later.partner(old_id) != earlier.partner(old_id) {
      later.partner(old_id) is none
        and earlier.partner(old_id) is some(new_id)
        and is_named(was.tree, was.labels, old_id)
        and every old_row: Id {
          if later.partner(old_row) is some(new_row) {
            not was.tree.is_child(old_id, old_row) and not now.tree.is_child(new_id, new_row)
          }
        }
    }
  }
}

proof fn gains_keep_children(both: Exports, earlier: Pairing, later: Pairing) {
  require loses_none(earlier, later)
  claim every row: Id {
    if earlier.partner(row) == later.partner(row) and both.keeps_children_of(earlier, row) {
      both.keeps_children_of(later, row)
    }
  }
}

// A child has just one parent, so no other row needs the pairs that `insist` takes back.
proof fn insisting_keeps_children(
  both: Exports,
  earlier: Pairing,
  later: Pairing,
  rows: (Id, Id),
  children: (Id, Id),
) {
  require earlier.partner(rows.0) == rows.1
  require both.before.is_child(children.0, rows.0), both.after.is_child(children.1, rows.1)
  require later.partner(children.0) == children.1
  require every id: Id {
    id == children.0
      or earlier.partner(id) == children.1
      or later.partner(id) == earlier.partner(id)
  }

  claim every row: Id {
    if later.partner(row) is none
        or (row != rows.0
          and earlier.partner(row) == later.partner(row)
          and both.keeps_children_of(earlier, row)) {
      both.keeps_children_of(later, row)
    }
  }
}
