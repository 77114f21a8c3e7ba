part of matching

spec fn exports_of(was: Side, now: Side) -> Exports {
  Exports { before: was.tree, after: now.tree, old_labels: was.labels, new_labels: now.labels }
}

spec fn Matcher.exports(self) -> Exports { exports_of(@was, @now) }

spec fn Side.has_identity(self, basis: Basis, id: Id, key: Identity) -> Bool {
  id < min(@tree.size(), @labels.size) and @labels[id] is some(label) and match key {
    :given(at, value) => basis is :given_key and label.given == at and label.value == value
    :found(name, field, value) =>
      basis is :field and name == @tree.name(id) and label.field == field and label.value == value
  }
}

spec fn Matcher.has_visited(self, id: Id) -> Bool { id < @is_visited.size and @is_visited[id] }

// A pair that has been visited needs no second visit.
spec fn Matcher.visits_hold(self) -> Bool {
  every id: Id {
    if @has_visited(id) {
      @pairing.partner(id) is not none and @exports().keeps_fields_of(@pairing, id)
    }
  }
}

// What holds while `descend` is pairing the children of these two.
spec fn Matcher.is_visiting(self, old_row: Id, new_row: Id) -> Bool {
  @pairing.partner(old_row) == new_row and every id: Id {
    (not @has_visited(id) or @pairing.partner(id) is not none)
      and if id < old_row or (id > old_row and @has_visited(id)) {
        @exports().keeps_fields_of(@pairing, id)
      }
  }
}

spec fn has_all_siblings(tree: Document, ids: [Id]) -> Bool {
  every id in ids {
    id < tree.size() and every other in 0..tree.size() {
      if tree.parent(other) == tree.parent(id) { ids.has(other) }
    }
  }
}

spec fn loses_none(earlier: Pairing, later: Pairing) -> Bool {
  every id: Id {
    earlier.partner(id) is none or later.partner(id) == earlier.partner(id)
  }
}

spec fn only_pairs(olds: [Id], earlier: Pairing, later: Pairing) -> Bool {
  every id: Id {
    later.partner(id) == earlier.partner(id) or (earlier.partner(id) is none and olds.has(id))
  }
}

proof fn gains_keep_fields(both: Exports, earlier: Pairing, later: Pairing) {
  require loses_none(earlier, later)
  claim every row: Id {
    if earlier.partner(row) == later.partner(row) and both.keeps_fields_of(earlier, row) {
      both.keeps_fields_of(later, row)
    }
  }
}

// A named field has just one namesake, so no other row needs the pairs that `insist` takes back.
proof fn insisting_keeps_fields(
  both: Exports,
  earlier: Pairing,
  later: Pairing,
  rows: (Id, Id),
  fields: (Id, Id),
) {
  require both.have_distinct_keys(), earlier.partner(rows.0) == rows.1
  require both.are_namesakes(rows.0, rows.1, fields.0, fields.1)
  require later.partner(fields.0) == fields.1
  require every id: Id {
    id == fields.0 or earlier.partner(id) == fields.1 or later.partner(id) == earlier.partner(id)
  }

  claim every row: Id {
    if later.partner(row) is none
        or (earlier.partner(row) == later.partner(row) and both.keeps_fields_of(earlier, row)) {
      both.keeps_fields_of(later, row)
    }
  }
}
