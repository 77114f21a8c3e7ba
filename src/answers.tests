// The ways in which the tests ask for the program's answer. Keys and ignores are given as they're
// written on the command line.
import ./comparison { Comparison }
import ./coverage { apply_keys }
import ./document { Document, Id, load }
import ./fields { Field, Kind }
import ./key_syntax { parse_ignore, parse_key }
import ./keys { Discovery, discover }
import ./outcome { Outcome }
import ./report { report }

pub fn compare(before: Str, after: Str, keys: [Str] = []) -> Comparison {
  Comparison.with_keys(load(before), load(after), keys.map(key => parse_key(key)))
}

pub fn outcome_of(before: Document, after: Document, ignores: [Text], keys: [Str] = []) -> Outcome {
  Outcome(before, after, keys.map(key => parse_key(key)), ignores.map(it => parse_ignore(it)))
}

pub fn report_of(before: Str, after: Str, keys: [Str] = []) -> Text {
  report(compare(before, after, keys))
}

// Puts each export in an <r>. Names each change and the old element that it's about, or the parent
// for an addition.
pub fn outline(before: Str, after: Str, keys: [Str] = []) -> Text {
  lines = compare("<r>{before}</r>", "<r>{after}</r>", keys).changes.map(change => match change {
    :update(update) => "update {update.element}"
    :add(addition) => "add to {addition.parent}"
    :remove(removal) => "remove {removal.element}"
    :move(placement) => "move {placement.element}"
  })

  lines.join(", ")
}

// Lists the elements of this name, or else all of them.
pub fn ids_in(tree: Document, name: Str? = none) -> List<Id> {
  List.filled_by(tree.size(), id => Id(id)).filter(id => name is none or tree.name(id) == name)
}

// Lists what each of those old elements became, which settles the removals, additions, edits and
// moves.
pub fn partners(comparison: Comparison, name: Str? = none) -> List<Id?> {
  ids_in(comparison.before, name).map(id => comparison.pairing.new_of(id))
}

// Puts each export in an <r>, and returns the key of r/p.
pub fn key_of(before: Str, after: Str) -> Field? {
  found = discover(load("<r>{before}</r>"), load("<r>{after}</r>"))
  try found.keys.get(Kind { parent: "r", name: "p" })
}

// Discovers the keys of the records that a given key leaves.
pub fn discover_beside(key: Str, before: Str, after: Str) -> Discovery {
  (was, now) = (load("<r>{before}</r>"), load("<r>{after}</r>"))
  discover(was, now, apply_keys([parse_key(key)], was, now))
}
