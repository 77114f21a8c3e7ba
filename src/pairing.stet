// Says which element of the old document became which of the new one.
import ./document { Document, Id, root }

pub type Pairing { new_by_old: List<Id?>, old_by_new: List<Id?> }
  // No element has two partners: each pair is recorded the same way from both sides.
  claim every old_id, partner in @new_by_old {
    if partner is some(new_id) { new_id < @old_by_new.size and @old_by_new[new_id] == old_id }
  }
  claim every new_id, partner in @old_by_new {
    if partner is some(old_id) { old_id < @new_by_old.size and @new_by_old[old_id] == new_id }
  }

pub spec fn Pairing.partner(self, old_id: Id) -> Id? {
  if old_id < @new_by_old.size { @new_by_old[old_id] } else { none }
}

// The roots are always a pair, even if their names differ.
pub fn Pairing.new(before: Document, after: Document) -> Pairing {
  claim every id: Id {
    result.partner(id) == if id == root { some(root) } else { none }
  }

  var pairing = Pairing {
    new_by_old: List.filled(before.size(), none),
    old_by_new: List.filled(after.size(), none),
  }

  pairing.offer(root, root)
  pairing
}

// Pairs two elements, unless either already has a partner. So the best evidence has to come first.
pub fn Pairing.offer(edit self, old_id: Id, new_id: Id) {
  claim every id: Id { id == old_id or @partner(id) == (old self).partner(id) }
  claim @partner(old_id)
    == if (old self).new_of(old_id) is none and (old self).old_of(new_id) is none {
      some(new_id)
    } else {
      (old self).partner(old_id)
    }

  if @new_by_old[old_id] is none and @old_by_new[new_id] is none {
    @new_by_old[old_id] = new_id
    @old_by_new[new_id] = old_id
  }
}

// Frees an old element and its partner.
pub fn Pairing.undo(edit self, old_id: Id) {
  claim every id: Id {
    @partner(id) == if id == old_id { none } else { (old self).partner(id) }
  }

  new_id = @new_by_old[old_id] else return
  @new_by_old[old_id] = none
  @old_by_new[new_id] = none
}

pub fn Pairing.new_of(self, old_id: Id) -> Id? { @new_by_old[old_id] }
pub fn Pairing.old_of(self, new_id: Id) -> Id? { @old_by_new[new_id] }
