// Applies the given keys to two exports, and refuses one that can't identify its records.
import ./document { Document, Id }
import ./given_key { GivenKey, whole_key }
import ./named_fields { Reused, named_by_given_key, reused_names }
import ./naming { Names, Paths }

// A record goes to the given key with this index. It has no value if it lacks every part.
pub data Cover {
  key: Size,
  value: Text?,
  named_by: Text?,  // The attribute that makes it a named field, if it has no children.
}

pub type Covers = Map<Id, Cover>

pub data Given { keys: List<GivenKey> = [], old_covers: Covers = Map(), new_covers: Covers = Map() }

pub type Export = before | after

pub data Refusal { key: Text, export: Export?, reason: Text }

spec fn is_covered_by(tree: Document, id: Id, key: GivenKey) -> Bool {
  id < tree.size()
    and tree.parent(id) is some(parent)
    and key.covers(tree.content(parent), tree.name(id))
}

// This key covers a record, and beats any other that does.
spec fn goes_to(tree: Document, id: Id, keys: [GivenKey], at: Size) -> Bool {
  at < keys.size and is_covered_by(tree, id, keys[at]) and every other, key in keys {
    if other != at and is_covered_by(tree, id, key) { keys[at].has_test() and not key.has_test() }
  }
}

spec fn is_cover_of(tree: Document, id: Id, keys: [GivenKey], cover: Cover?) -> Bool {
  match cover {
    some(it) => goes_to(tree, id, keys, it.key)
      and keys[it.key].values(tree, id) returns values
      and whole_key(values) == it.value
      and if it.named_by is some(by) { tree.content(id).attributes.get(by) == it.value }
    none => every key in keys { not is_covered_by(tree, id, key) }
  }
}

// Each record that a key covers goes to the key that wins it, and is known by all of its parts.
pub spec fn are_covers_of(tree: Document, keys: [GivenKey], covers: Covers) -> Bool {
  opaque
  every id: Id { is_cover_of(tree, id, keys, covers.get(id)) }
}

// Siblings of one name go to the same key, and no two siblings have the same value in one.
pub spec fn are_distinct(tree: Document, covers: Covers) -> Bool {
  opaque
  every a in 0..tree.size() {
    every b in 0..tree.size() {
      if tree.parent(a) == tree.parent(b) and covers.get(a) is some(first) {
        (tree.name(a) != tree.name(b) or covers.get(b)?.key == first.key)
          and if covers.get(b) is some(second)
              and second.key == first.key
              and first.value is not none {
                (first.value == second.value) == (a == b)
              }
      }
    }
  }
}

pub fn apply_keys(keys: List<GivenKey>, before: Document, after: Document) -> Given {
  claim if succeeds {
    result.keys == keys
      and are_covers_of(before, keys, result.old_covers)
      and are_covers_of(after, keys, result.new_covers)
      and are_distinct(before, result.old_covers)
      and are_distinct(after, result.new_covers)
  }

  if keys.is_empty() { return Given {} }
  reused = reused_names(keys, [before, after])
  old_covers = Source { tree: before, export: :before }.covers(keys, reused)
  new_covers = Source { tree: after, export: :after }.covers(keys, reused)
  for at, key in keys {
    check_spelling(key, at, [(before, old_covers), (after, new_covers)])
  }

  Given { keys, old_covers, new_covers }
}

// A key that finds nothing is probably misspelt.
fn check_spelling(key: GivenKey, at: Size, sides: [(read Document, read Covers)]) {
  if not sides.any(((_, covers)) => covers.any((_, cover) => cover.key == at)) {
    if has_nothing_to_do(key, sides.map(side => side.0)) { return }
    fail Refusal { key: key.written, export: none, reason: "it covers no record in either export" }
  }

  for part in key.parts {
    is_found = sides.any(
      ((tree, covers)) => covers.any(
        (id, cover) => cover.key == at and not part.find(tree, id).is_empty()
      )
    )
    if is_found { continue }
    name = Names(sides[0].0, sides[1].0).part(part)
    reason = "none of its records has {name}, in either export"
    fail Refusal { key: key.written, export: none, reason }
  }
}

// Excuses a key that got no records, if they went to keys that beat it, or its tables are empty.
fn has_nothing_to_do(key: GivenKey, trees: [read Document]) -> Bool {
  var has_parents = false, are_empty = true
  for tree in trees {
    for parent in tree.elements {
      if not key.parent.matches(parent.content) { continue }
      if parent.children.any(id => key.record.matches(tree.name(id))) { return true }
      has_parents = true
      if not parent.children.is_empty() { are_empty = false }
    }
  }

  has_parents and are_empty
}

data Source { tree: read Document, export: Export }

fn Source.covers(self, keys: [GivenKey], reused: Reused) -> Covers {
  claim if succeeds {
    are_covers_of(@tree, keys, result) and are_distinct(@tree, result)
  }

  var covers: Covers = Map()
  indexes = List.filled_by(keys.size, at => Size(at))
  for parent, element in @tree.elements {
    invariant every id: Id {
      if id < @tree.size() and @tree.parent(id) is some(above) and above < parent {
        is_cover_of(@tree, id, keys, covers.get(id))
      } else {
        not covers.has(id)
      }
    }

    if element.children.is_empty() { continue }
    nearby = indexes.filter(at => keys[at].parent.matches(element.content))
    if nearby.is_empty() { continue }
    for done, id in element.children {
      invariant every other: Id {
        if other < @tree.size()
            and @tree.parent(other) is some(above)
            and (above < parent or element.children[..done].has(other)) {
          is_cover_of(@tree, other, keys, covers.get(other))
        } else {
          not covers.has(other)
        }
      }

      key = @key_for(id, keys, nearby) else continue
      value = @value(id, keys[key])
      covers[id] = Cover {
        key,
        value,
        named_by: named_by_given_key(@tree, id, keys[key], value, reused),
      }
    }
  }

  @check_distinct(covers, keys)
  covers
}

// `nearby` has the keys that name this record's parent. One with a test beats one with none.
fn Source.key_for(self, id: Id, keys: [GivenKey], nearby: [Size]) -> Size? {
  proved require id < @tree.size() and @tree.parent(id) is some(parent) and every at: Size {
    nearby.has(at) == (at < keys.size and keys[at].parent.matches(@tree.content(parent)))
  }

  claim if succeeds {
    match result {
      some(at) => goes_to(@tree, id, keys, at)
      none => every key in keys { not is_covered_by(@tree, id, key) }
    }
  }

  var tested: Size? = none, untested: Size? = none
  for done, at in nearby {
    invariant every other in 0..keys.size {
      (nearby[..done].has(other) and is_covered_by(@tree, id, keys[other]))
        == (other == if keys[other].has_test() { tested } else { untested })
    }

    invariant if tested is some(it) { it < keys.size and keys[it].has_test() }
    invariant if untested is some(it) { it < keys.size and not keys[it].has_test() }

    if not keys[at].record.matches(@tree.name(id)) { continue }
    edit holder = if keys[at].has_test() { tested } else { untested }
    if holder is some(rival) {
      fail @refusal(
        keys[at],
        "{@place(id)} is also covered by '{keys[rival].written}', and neither key beats the other",
      )
    }

    holder = at
  }

  tested else untested
}

fn Source.value(self, id: Id, key: GivenKey) -> Text? {
  whole_key(key.values(@tree, id)) catch e {
    fail @refusal(key, "{@names().part(e.part)} finds {e.finds} in {@place(id)}")
  }
}

fn Source.check_distinct(self, covers: Covers, keys: [GivenKey]) {
  claim if succeeds {
    every a, first in covers {
      every b, second in covers {
        if first.value is not none
            and (first.key, first.value) == (second.key, second.value)
            and @tree.parent(a) == @tree.parent(b) {
          a == b
        }
      }
    }
  }

  var holders = Map<(Id?, Size, Str), Id>()
  for id, cover in covers {
    invariant every done, it in covers {
      if not _rest.has(done) and it.value is some(held) {
        done < @tree.size() and holders.get((@tree.parent(done), it.key, held[..])) == done
      }
    }

    value = cover.value else continue
    first = holders.get_or_insert((@tree.parent(id), cover.key, value[..]), id)
    if first == id { continue }
    values = @names().brackets(keys[cover.key], value)
    fail @refusal(keys[cover.key], "{@place(first)} and {@place(id)} both have {values}")
  }
}

fn Source.refusal(self, key: GivenKey, reason: Str) -> Refusal {
  Refusal { key: key.written, export: @export, reason }
}

fn Source.names(self) -> Names { Names(@tree, @tree) }

// Names a record by its position, as in /prices/p[2], since its key is what's at fault.
fn Source.place(self, id: Id) -> Text {
  Paths(@tree, List.filled(@tree.size(), none), [], @names()).path(id)
}
