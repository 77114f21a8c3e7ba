// Works out the changes that a pairing implies. Any pairing gives a correct list, and a better one
// only gives a shorter list.
import ./changes { Addition, Change, Part, Placement, Removal, Update, value_of }
import ./document { Content, Document, Id }
import ./pairing { Pairing }

// The list edits each value in which these two differ.
pub spec fn edits_all(list: [Change], element: Id, was: Content, now: Content) -> Bool {
  every part: Part {
    if value_of(was, part) != value_of(now, part) {
      any change in list {
        change is :update(update) and update.part == part and is_edit(update, element, was, now)
      }
    }
  }
}

spec fn is_edit(update: Update, element: Id, was: Content, now: Content) -> Bool {
  update.element == element
    and value_of(was, update.part) == update.from
    and value_of(now, update.part) == update.to
    and update.from != update.to
}

// An element with a partner is never removed, and it's only edited where the two differ.
pub spec fn is_called_for(
  change: Change,
  before: Document,
  after: Document,
  pairing: Pairing,
) -> Bool {
  match change {
    :remove(removal) => pairing.partner(removal.element) is none
    :update(update) => update.element < before.size()
      and pairing.partner(update.element) is some(new_id)
      and new_id < after.size()
      and is_edit(update, update.element, before.content(update.element), after.content(new_id))
    :add(_) | :move(_) => true
  }
}

pub fn changes_for(before: Document, after: Document, pairing: Pairing) -> List<Change> {
  claim every change in result { is_called_for(change, before, after, pairing) }
  claim every old_id in 0..before.size() {
    if pairing.partner(old_id) is some(new_id) and new_id < after.size() {
      edits_all(result, old_id, before.content(old_id), after.content(new_id))
    }
  }

  var list = List<Change>()
  for id, element in before.elements {
    parent = element.parent else continue
    if pairing.new_of(id) is none and pairing.new_of(parent) is not none {
      list.push(:remove(Removal { element: id }))
    }
  }

  numbers = numbers_in_changes(before, after, pairing)
  stays = staying(before, after, pairing)
  for id, new in after.elements {
    invariant every old_id in 0..before.size() {
      if pairing.partner(old_id) is some(new_id) and new_id < id {
        edits_all(list, old_id, before.content(old_id), after.content(new_id))
      }
    }

    element = numbers[id]
    is_added = pairing.old_of(id) is none
    if new.parent is some(above) and not stays[id] {
      (parent, position) = (numbers[above], after.position(id))
      list.push(
        if is_added {
          :add(Addition { element, parent, position, content: new.content })
        } else {
          :move(Placement { element, parent, position })
        }
      )
    }

    if is_added { continue }
    list.append(updates(element, before.content(element), new.content))
  }

  list
}

// Returns the number that the change list uses for each element of the new document.
pub fn numbers_in_changes(before: Document, after: Document, pairing: Pairing) -> List<Id> {
  claim result.size == after.size()
  claim every old_id: Id {
    if pairing.partner(old_id) is some(id) and id < after.size() { result[id] == old_id }
  }

  var numbers = List<Id>(), added = 0
  for id in 0..after.size() {
    numbers.push(pairing.old_of(id) else before.size() + added)
    if pairing.old_of(id) is none { added += 1 }
  }

  numbers
}

fn updates(element: Id, was: Content, now: Content) -> List<Change> {
  claim every change in result {
    change is :update(update) and is_edit(update, element, was, now)
  }

  claim edits_all(result, element, was, now)

  if was == now { return [] }
  var parts: List<Part> = [:name]
  for name, _ in was.attributes {
    invariant parts.has(:name)
    invariant every key, _ in was.attributes { _rest.has(key) or parts.has(:attribute(key)) }

    parts.push(:attribute(name))
  }

  for name, _ in now.attributes {
    invariant parts.has(:name) and every key, _ in was.attributes { parts.has(:attribute(key)) }
    invariant every key, _ in now.attributes { _rest.has(key) or parts.has(:attribute(key)) }

    if not was.attributes.has(name) { parts.push(:attribute(name)) }
  }

  parts.push(:text)
  parts.push(:tail)
  prove every part: Part {
    value_of(was, part) == value_of(now, part) or parts.has(part)
  }

  parts
    .filter(part => value_of(was, part) != value_of(now, part))
    .map(part => Change.update(Update {
      element,
      part,
      from: value_of(was, part),
      to: value_of(now, part),
    }))
}

// Says which elements of the new document need no move. Under each parent, those are as many of its
// old children as are still in their old order.
fn staying(before: Document, after: Document, pairing: Pairing) -> List<Bool> {
  var stays = List.filled(after.size(), false)
  for id, element in after.elements {
    old_parent = pairing.old_of(id) else continue
    kept = element.children
      .filter_map(child => pairing.old_of(child))
      .filter(old_child => before.parent(old_child) == old_parent)

    for old_child in longest_rising(kept) {
      stays[pairing.new_of(old_child) else panic("a pair is known from both sides")] = true
    }
  }

  stays
}

// Returns a longest increasing subsequence, by patience sorting.
pub fn longest_rising(ids: [Id]) -> List<Id> {
  // ends[n] is the index of the lowest id that ends a subsequence of n + 1 ids.
  var ends = List<Size>(), previous = List<Size?>()
  for at, id in ids {
    length = ends.partition_point(end => ids[end] < id)
    previous.push(ends.get(length - 1))
    if length == ends.size { ends.push(at) } else { ends[length] = at }
  }

  var rising = List<Id>(), next: Size? = ends.last()
  while next is some(at) {
    rising.push(ids[at])
    next = previous[at]
  }

  rising.reversed()
}
