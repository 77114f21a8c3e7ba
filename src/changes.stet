// A change list, and how it's replayed.
//
// A change names an element by its number. The old document's elements keep their Ids, and added
// ones are numbered on from there, so no change shifts the numbers that another one uses.
import json { Json }
import ./document { Content, Document, Id, Row, root }

// One of the values in an element's Content.
pub type Part = name | attribute(Text) | text | tail

// An attribute's value is none where the element doesn't have it.
pub data Update { element: Id, part: Part, from: Text?, to: Text? }

// `position` is the element's index among its siblings once all the changes are made.
pub data Placement { element: Id, parent: Id, position: Size }

pub data Addition { element: Id, parent: Id, position: Size, content: Content }

// An element is removed along with all that hasn't moved out of it.
pub data Removal { element: Id }

pub type Change = update(Update) | add(Addition) | remove(Removal) | move(Placement)

pub Change is Json {
  tag = :member("op")
  is_saved = true
}

pub table Problem | message: LogLine {
  unknown         | "isn't in the document"
  stale           | "doesn't have the value that's to be changed"
  missing_value   | "is given no value for a part that every element has"
  misnumbered     | "is added out of turn"
  is_root         | "is the root, which can't be moved or removed"
  taken_twice     | "is added, moved or removed more than once"
  bad_position    | "is put at a position that's taken or out of range"
  lost            | "is changed, but doesn't end up in the tree"
}

// The list doesn't fit the document.
pub data Misfit { element: Id, problem: Problem }

pub fn value_of(content: Content, part: Part) -> Str? {
  match part {
    :name => content.name
    :attribute(name) => try content.attributes.get(name)
    :text => content.text
    :tail => content.tail
  }
}

fn apply_update(edit content: Content, update: Update) {
  element = update.element
  if value_of(content, update.part) != update.from { fail Misfit { element, problem: :stale } }
  match (update.part, update.to) {
    (:name, some(value)) => content.name = value
    (:text, some(value)) => content.text = value
    (:tail, some(value)) => content.tail = value
    (:attribute(name), some(value)) => content.attributes[name] = value
    (:attribute(name), none) => content.attributes.swap_remove(name)
    (:name | :text | :tail, none) => fail Misfit { element, problem: :missing_value }
  }
}

// An element, while the changes are being made.
type Draft {
  content: Content,
  has_left: Bool = false,  // It's no longer where the old document had it.
  must_remain: Bool = false,
  arrivals: List<Placement> = [],
}

fn draft_of(drafts: [Draft], element: Id) -> edit Draft fails Misfit {
  drafts.get(element) else fail Misfit { element, problem: :unknown }
}

fn take_out(edit drafts: [Draft], element: Id) {
  if element == root { fail Misfit { element, problem: :is_root } }
  edit draft = draft_of(edit drafts, element)
  if draft.has_left { fail Misfit { element, problem: :taken_twice } }
  draft.has_left = true
}

fn place(edit drafts: [Draft], placement: Placement) {
  take_out(edit drafts, placement.element)
  drafts[placement.element].must_remain = true
  draft_of(edit drafts, placement.parent).arrivals.push(placement)
}

// Puts each arrival at its position, and fills the gaps with the children that stayed, in order.
fn arrange(stayed: [Id], arrivals: [Placement]) -> List<Id> {
  var children = List<Id>(), next = 0
  for arrival in arrivals.sorted_by(arrival => arrival.position) {
    gap = arrival.position - children.size
    if not 0 <= gap <= stayed.size - next {
      fail Misfit { element: arrival.element, problem: :bad_position }
    }

    children.extend(stayed[next..next + gap])
    children.push(arrival.element)
    next += gap
  }

  children.extend(stayed[next..])
  children
}

pub fn replay(before: Document, changes: [Change]) -> Document {
  var drafts = before.elements.map(element => Draft { content: element.content })

  // The additions come first, since an element may move into one that's listed later.
  for change in changes {
    :add(Addition { element, content, .. }) = change else continue
    if element != drafts.size { fail Misfit { element, problem: :misnumbered } }
    drafts.push(Draft { content })
  }

  for change in changes {
    match change {
      :update(update) => {
        edit draft = draft_of(edit drafts, update.element)
        apply_update(edit draft.content, update)
        draft.must_remain = true
      }
      :add(Addition { element, parent, position, .. }) =>
        place(edit drafts, Placement { element, parent, position })
      :remove(removal) => take_out(edit drafts, removal.element)
      :move(placement) => place(edit drafts, placement)
    }
  }

  assemble(before, drafts)
}

// Each element has one parent at most, and the root has none, so this visits none of them twice.
// One that was moved into itself, or into one that was removed, is never reached.
fn assemble(before: Document, take drafts: List<Draft>) -> Document {
  var rows = List<Row>(), pending: List<(Id, Size)> = [(root, 0)]
  while pending.pop() is some((id, depth)) {
    stayed = if id < before.size() {
      before.children(id).filter(child => not drafts[child].has_left)
    } else {
      []
    }

    edit draft = drafts[id]
    for child in reverse arrange(stayed, draft.arrivals) { pending.push((child, depth + 1)) }
    rows.push(Row { depth, content: replace(edit draft.content, Content { name: "" }) })
    draft.must_remain = false
  }

  if drafts.find_where(draft => draft.must_remain) is some(element) {
    fail Misfit { element, problem: :lost }
  }

  Document.of_rows(rows)
}
