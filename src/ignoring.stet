// Leaves the fields that the user named with --ignore out of an export.
import ./document { Content, Document, Id }
import ./given_key { Name, Step }

pub type Target = attribute(Name) | child(Step)

// One field of every element that's named `owner`.
pub data Ignore { written: Text, owner: Name, target: Target }

fn Ignore.is_attribute(self, owner: Str, name: Str) -> Bool {
  @target is :attribute(wanted) and @owner.matches(owner) and wanted.matches(name)
}

fn Ignore.is_child(self, owner: Str, child: Content) -> Bool {
  @target is :child(step) and @owner.matches(owner) and step.matches(child)
}

// What's left of an export.
pub data Pruned {
  tree: Document,
  origins: List<Id>,    // The Id that each element had in the whole export.
  is_gone: List<Bool>,  // By those Ids.
}

pub fn prune(whole: Document, ignores: [Ignore]) -> Pruned {
  var is_gone = List<Bool>(), origins = List<Id>()
  for id, element in whole.elements {
    is_gone.push(
      element.parent is some(parent)
        and (is_gone[parent] or ignores.any(it => it.is_child(whole.name(parent), element.content)))
    )
    if not is_gone[id] { origins.push(id) }
  }

  tree = whole.subset(origins, id => content_left(whole, id, ignores, is_gone))
  Pruned { tree, origins, is_gone }
}

fn content_left(whole: Document, id: Id, ignores: [Ignore], is_gone: [Bool]) -> Content {
  Content { name, attributes, text, tail } = whole.content(id)
  later_siblings = if whole.parent(id) is some(parent) {
    whole.children(parent)[whole.position(id) + 1..]
  } else {
    []
  }

  Content {
    name,
    attributes: attributes.filter((key, _) => not ignores.any(it => it.is_attribute(name, key))),
    text: joined(text, whole, whole.children(id), is_gone),
    tail: joined(tail, whole, later_siblings, is_gone),
  }
}

// Carries a run of text on past the elements that follow it, as far as the first one that stays.
fn joined(start: Str, whole: Document, following: [Id], is_gone: [Bool]) -> Text {
  var text: Text = start
  for id in following {
    if not is_gone[id] { break }
    text.add(whole.content(id).tail)
  }

  text
}
