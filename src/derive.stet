// Works out the changes that a pairing implies. Any pairing gives a correct list, and a better one
// only gives a shorter list.
import ./changes { Addition, Change, Part, Placement, Removal, Update, value_of }
import ./document { Content, Document, Id }
import ./pairing { Pairing }

pub fn changes_for(before: Document, after: Document, pairing: Pairing) -> List<Change> {
  var list = List<Change>()
  for id, element in before.elements {
    parent = element.parent else continue
    if pairing.new_of(id) is none and pairing.new_of(parent) is not none {
      list.push(:remove(Removal { element: id }))
    }
  }

  numbers = numbers_in_changes(before, after, pairing)
  stays = staying(before, after, pairing)
  for id, new in after.elements {
    element = numbers[id]
    is_added = pairing.old_of(id) is none
    if new.parent is some(above) and not stays[id] {
      (parent, position) = (numbers[above], after.position(id))
      list.push(
        if is_added {
          :add(Addition { element, parent, position, content: new.content })
        } else {
          :move(Placement { element, parent, position })
        }
      )
    }

    if is_added { continue }
    for update in updates(element, before.content(element), new.content) {
      list.push(:update(update))
    }
  }

  list
}

// Returns the number that the change list uses for each element of the new document.
pub fn numbers_in_changes(before: Document, after: Document, pairing: Pairing) -> List<Id> {
  var numbers = List<Id>(), added = 0
  for id in 0..after.size() {
    numbers.push(pairing.old_of(id) else before.size() + added)
    if pairing.old_of(id) is none { added += 1 }
  }

  numbers
}

fn updates(element: Id, was: Content, now: Content) -> List<Update> {
  if was == now { return [] }
  var parts: List<Part> = [:name]
  for name, _ in was.attributes { parts.push(:attribute(name)) }
  for name, _ in now.attributes {
    if not was.attributes.has(name) { parts.push(:attribute(name)) }
  }

  parts.push(:text)
  parts.push(:tail)
  parts
    .filter(part => value_of(was, part) != value_of(now, part))
    .map(part => Update { element, part, from: value_of(was, part), to: value_of(now, part) })
}

// Says which elements of the new document need no move. Under each parent, those are as many of its
// old children as are still in their old order.
fn staying(before: Document, after: Document, pairing: Pairing) -> List<Bool> {
  var stays = List.filled(after.size(), false)
  for id, element in after.elements {
    old_parent = pairing.old_of(id) else continue
    kept = element.children
      .filter_map(child => pairing.old_of(child))
      .filter(old_child => before.parent(old_child) == old_parent)

    for old_child in longest_rising(kept) {
      stays[pairing.new_of(old_child) else panic("a pair is known from both sides")] = true
    }
  }

  stays
}

// Returns a longest increasing subsequence, by patience sorting.
fn longest_rising(ids: [Id]) -> List<Id> {
  // ends[n] is the index of the lowest id that ends a subsequence of n + 1 ids.
  var ends = List<Size>(), previous = List<Size?>()
  for at, id in ids {
    length = ends.partition_point(end => ids[end] < id)
    previous.push(ends.get(length - 1))
    if length == ends.size { ends.push(at) } else { ends[length] = at }
  }

  var rising = List<Id>(), next: Size? = ends.last()
  while next is some(at) {
    rising.push(ids[at])
    next = previous[at]
  }

  rising.reversed()
}
