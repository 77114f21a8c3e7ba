// A second replay, written from README.md alone. It's slow and recursive, and has to stay apart
// from changes.stet, with which it shares only the types.
import ./changes { Change, Update }
import ./document { Content, Document, Id }

pub data Tree { content: Content, children: List<Tree> }

pub fn nested(document: Document, id: Id = 0) -> Tree {
  element = document.elements[id]
  Tree {
    content: element.content,
    children: element.children.map(child => nested(document, child)),
  }
}

// Where an element is. One that no change has put there has no position.
data Seat { parent: Id, position: Size? }

// Returns none if the list doesn't fit.
pub fn plain_replay(before: Document, changes: [Change]) -> Tree? {
  var contents = before.elements.map(element => element.content)
  var seats = Map<Id, Seat>(), rehomed = List<Id>(), needed = List<Id>()
  for parent, element in before.elements {
    for child in element.children { seats[child] = Seat { parent, position: none } }
  }

  for change in changes {
    match change {
      :add(addition) => {
        if addition.element != contents.size { return none }
        contents.push(addition.content)
        seats[addition.element] = Seat { parent: addition.parent, position: addition.position }
        rehomed.push(addition.element)
        needed.push(addition.element)
      }
      :move(move) => {
        seats[move.element] = Seat { parent: move.parent, position: move.position }
        rehomed.push(move.element)
        needed.push(move.element)
      }
      :remove(removal) => {
        seats.swap_remove(removal.element)
        rehomed.push(removal.element)
      }
      :update(update) => needed.push(update.element)
    }
  }

  if rehomed.any(id => id == 0 or id >= contents.size) { return none }
  if Set.of(rehomed).size < rehomed.size { return none }
  if not needed.all(id => reaches_root(seats, id)) { return none }
  for change in changes {
    :update(update) = change else continue
    contents[update.element] = try updated(contents[update.element], update)
  }

  grown(contents, seats, 0)
}

fn reaches_root(seats: Map<Id, Seat>, id: Id) -> Bool {
  var at = id
  for _ in 0..seats.size { at = seats.get(at)?.parent else break }
  at == 0
}

fn updated(content: Content, update: Update) -> Content? {
  match update.part {
    :name => if update.from == content.name { return Content { ..content, name: try update.to } }
    :text => if update.from == content.text { return Content { ..content, text: try update.to } }
    :tail => if update.from == content.tail { return Content { ..content, tail: try update.to } }
    :attribute(name) => {
      var attributes = Map<Text, Text>(), had: Text? = none
      for key, value in content.attributes {
        if key == name { had = value } else { attributes[key] = value }
      }

      if update.to is some(value) { attributes[name] = value }
      if update.from == had { return Content { ..content, attributes } }
    }
  }

  none
}

// Each position goes to the child that asked for it, or else to the next of those that stayed.
fn grown(contents: [Content], seats: Map<Id, Seat>, id: Id) -> Tree? {
  members = seats.keys().filter(child => seats[child].parent == id)
  var stayed = members.filter(child => seats[child].position is none).sorted().reversed()
  var children = List<Tree>()
  for position in 0..members.size {
    asked = members.filter(child => seats[child].position == position)
    child = if asked is [only] { only } else { try stayed.pop() }
    children.push(try grown(contents, seats, child))
  }

  Tree { content: contents[id], children }
}
