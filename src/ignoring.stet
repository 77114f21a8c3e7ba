// Leaves the fields that the user named with --ignore out of an export.
import ./document { Content, Document, Id }
import ./given_key { Name, Step }

pub type Target = attribute(Name) | child(Step)

// One field of every element that's named `owner`.
pub data Ignore { written: Text, owner: Name, target: Target }

fn Ignore.is_attribute(self, owner: Str, name: Str) -> Bool {
  @target is :attribute(wanted) and @owner.matches(owner) and wanted.matches(name)
}

fn Ignore.is_child(self, owner: Str, child: Content) -> Bool {
  @target is :child(step) and @owner.matches(owner) and step.matches(child)
}

// What's left of an export.
pub data Pruned {
  tree: Document,
  origins: List<Id>,    // The Id that each element had in the whole export.
  is_gone: List<Bool>,  // By those Ids.
}

// It's an ignored child, or is inside one.
spec fn is_ignored(whole: Document, id: Id, ignores: [Ignore]) -> Bool {
  decreases id

  id < whole.size()
    and whole.parent(id) is some(parent)
    and (is_ignored(whole, parent, ignores) or any it in ignores {
      it.owner.matches(whole.name(parent))
        and it.target is :child(step)
        and step.matches(whole.content(id))
    })
}

spec fn keeps_other_attributes(whole: Content, left: Content, ignores: [Ignore]) -> Bool {
  every name: Text {
    left.attributes.get(name)
      == if any it in ignores {
        it.owner.matches(whole.name) and it.target is :attribute(wanted) and wanted.matches(name)
      } {
        none
      } else {
        whole.attributes.get(name)
      }
  }
}

// The text after each of these siblings, up to the first that isn't ignored.
spec fn freed_text(whole: Document, siblings: [Id], ignores: [Ignore]) -> [u8] {
  first = siblings.first() else return []
  if not is_ignored(whole, first, ignores) { return [] }
  whole.content(first).tail.bytes + freed_text(whole, siblings[1..], ignores)
}

spec fn keeps_text(whole: Document, id: Id, left: Content, ignores: [Ignore]) -> Bool {
  id < whole.size()
    and left.text.bytes
      == whole.content(id).text.bytes + freed_text(whole, whole.children(id), ignores)
    and if whole.parent(id) is some(parent) {
      every at, sibling in whole.children(parent) {
        if sibling == id {
          left.tail.bytes
            == whole.content(id).tail.bytes
              + freed_text(whole, whole.children(parent)[at + 1..], ignores)
        }
      }
    }
}

spec fn marks_ignored(is_gone: [Bool], whole: Document, ignores: [Ignore]) -> Bool {
  every id, mark in is_gone { mark == is_ignored(whole, id, ignores) }
}

// Rules 5 and 12: all that's ignored goes, and nothing else does.
pub fn prune(whole: Document, ignores: [Ignore]) -> Pruned {
  claim every id in 0..whole.size() { result.origins.has(id) == not is_ignored(whole, id, ignores) }
  claim result.tree.size() == result.origins.size
  claim every at, id in result.origins {
    id < whole.size()
      and every earlier in 0..at { result.origins[earlier] < id }
      and result.tree.parent(at).map(above => result.origins[above]) == whole.parent(id)
      and result.tree.name(at) == whole.name(id)
      and keeps_other_attributes(whole.content(id), result.tree.content(at), ignores)
      and keeps_text(whole, id, result.tree.content(at), ignores)
  }

  var is_gone = List<Bool>(), origins = List<Id>()
  for id, element in whole.elements {
    invariant is_gone.size == id and every done in 0..id {
      is_gone[done] == is_ignored(whole, done, ignores) and origins.has(done) == not is_gone[done]
    }

    invariant every at, origin in origins {
      origin < id and every earlier in 0..at { origins[earlier] < origin }
    }

    is_gone.push(
      element.parent is some(parent)
        and (is_gone[parent] or ignores.any(it => it.is_child(whole.name(parent), element.content)))
    )
    if not is_gone[id] { origins.push(id) }
  }

  tree = whole.subset(origins, id => content_left(whole, id, ignores, is_gone))
  Pruned { tree, origins, is_gone }
}

fn content_left(whole: Document, id: Id, ignores: [Ignore], is_gone: [Bool]) -> Content {
  claim result.name == whole.name(id)
  claim keeps_other_attributes(whole.content(id), result, ignores)
  claim if marks_ignored(is_gone, whole, ignores) { keeps_text(whole, id, result, ignores) }

  Content { name, attributes, text, tail } = whole.content(id)
  later_siblings = if whole.parent(id) is some(parent) {
    whole.children(parent)[whole.position(id) + 1..]
  } else {
    []
  }

  Content {
    name,
    attributes: attributes.filter((key, _) => not ignores.any(it => it.is_attribute(name, key))),
    text: joined(text, whole, whole.children(id), is_gone),
    tail: joined(tail, whole, later_siblings, is_gone),
  }
}

// Carries a run of text on past the elements that follow it, as far as the first one that stays.
fn joined(start: Str, whole: Document, following: [Id], is_gone: [Bool]) -> Text {
  claim every ignores: List<Ignore> {
    if marks_ignored(is_gone, whole, ignores) {
      result.bytes == start.bytes + freed_text(whole, following, ignores)
    }
  }

  var text: Text = start
  for at, id in following {
    invariant every ignores: List<Ignore> {
      if marks_ignored(is_gone, whole, ignores) {
        text.bytes + freed_text(whole, following[at..], ignores)
          == start.bytes + freed_text(whole, following, ignores)
      }
    }

    if not is_gone[id] { break }
    text.add(whole.content(id).tail)
  }

  text
}
