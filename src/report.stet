// Words a change list for a reader. It reads the list that was checked, so the two can't disagree.
import json
import ./changes { Change, Update }
import ./comparison { Comparison }
import ./derive { numbers_in_changes }
import ./document { Id, root }
import ./fields { Field, Kind }
import ./naming { Names, Paths }
import ./outcome { Outcome }

// Moves come last, since a reordered export has so many that they'd bury the rest.
type Section = removed | added | edited | moved

type Writer {
  comparison: read Comparison,
  names: read Names,
  was: Paths,
  now: Paths,
  new_ids: Map<Id, Id>,  // By the numbers in the change list.
}

const no_differences = "no differences\n"

pub fn diff_report(outcome: Outcome) -> Text {
  if outcome.changes().is_empty() { return no_differences }

  // Rule 5 forbids calling these exports the same.
  if outcome.shown.changes.is_empty() { return "only ignored fields differ\n" }
  outcome.ignores.map(ignore => line("ignored", ignore.written)).join("") + report(outcome.shown)
}

pub fn report(comparison: Comparison) -> Text {
  if comparison.changes.is_empty() { return no_differences }
  (before, after) = (comparison.before, comparison.after)
  names = Names(before, after)
  var new_ids = Map<Id, Id>()
  for id, number in numbers_in_changes(before, after, comparison.pairing) { new_ids[number] = id }
  writer = Writer {
    comparison,
    names,
    was: Paths(before, comparison.found.old_labels, comparison.given.keys, names),
    now: Paths(after, comparison.found.new_labels, comparison.given.keys, names),
    new_ids,
  }

  var text = ""
  for key in comparison.given.keys { text.add(line("key", key.written)) }
  for (kind, field) in discovered_keys(comparison) {
    kind_name = "{names.element(kind.parent)}/{names.element(kind.name)}"
    text.add(line("key", "{kind_name} by {names.field(field)}"))
  }

  entries = comparison.changes.filter_map(change => writer.entry(change))
  var totals = List<Text>()
  for section in Section.all {
    for (its_section, words) in entries {
      if its_section == section { text.add(line(section.name, words)) }
    }

    totals.push("{entries.count(entry => entry.0 == section)} {section.name}")
  }

  text + totals.join(", ") + "\n"
}

// Lists the keys under the names that the exports give their parents, those of the kinds that
// repeat first. Discovery knows both roots by OLD's name.
fn discovered_keys(comparison: Comparison) -> List<(Kind, Field)> {
  (keys, given) = (comparison.found.keys, comparison.given)
  parent_names = Set.of(keys.map((kind, _) => kind.parent))
  var most_siblings = Map<(Kind, Field), Int>()
  for (tree, covers) in [
    (comparison.before, given.old_covers),
    (comparison.after, given.new_covers),
  ] {
    for parent in root..tree.size() {
      known_as = if parent == root { comparison.before.name(root) } else { tree.name(parent) }
      if not parent_names.has(known_as) { continue }
      for name, records in tree.children(parent).group_by(id => tree.name(id)) {
        field = keys.get(Kind { parent: known_as, name }) else continue
        edit most =
          most_siblings.get_or_insert((Kind { parent: tree.name(parent), name }, field), 0)
        most = max(most, records.count(id => not covers.has(id)))
      }
    }
  }

  most_siblings.filter((_, most) => most > 0).keys().sorted_by(key => most_siblings[key] == 1)
}

// Escapes what a terminal would act on, so that a document can't forge or hide a line.
fn line(heading: Str, words: Str) -> Text {
  var text = heading.pad_end(9)
  for char in words.chars {
    if char.is_unsafe_to_print() or char is '\n' | '\t' {
      text.add("\\u{Int(char).hex(4)}")
    } else {
      text.push_char(char)
    }
  }

  text + "\n"
}

// An element that's added inside another gets no entry of its own.
fn Writer.entry(self, change: Change) -> (Section, Text)? {
  pairing = @comparison.pairing
  match change {
    :update(update) => (:edited, @edited(update))
    :move(placement) => (:moved, @moved(placement.element))
    :remove(removal) =>
      (:removed, with_preview(@was, removal.element, id => pairing.new_of(id) is none))
    :add(addition) => {
      if addition.parent >= @was.tree.size() { return none }
      (:added, with_preview(@now, @new_ids[addition.element], id => pairing.old_of(id) is none))
    }
  }
}

fn with_preview(paths: Paths, id: Id, is_inside: fn(Id) -> Bool) -> Text {
  preview = paths.preview(id, is_inside)
  if preview.is_empty() { paths.path(id) } else { "{paths.path(id)}: {preview}" }
}

fn Writer.edited(self, update: Update) -> Text {
  part = match update.part {
    :name => "/name()"
    :attribute(name) => "/{@names.attribute(name)}"
    :text => ""
    :tail => "/tail()"
  }

  "{@was.path(update.element)}{part}: {quoted(update.from)} -> {quoted(update.to)}"
}

fn quoted(value: Text?) -> Text { json.quote(value else return "(none)") }

fn Writer.moved(self, old_id: Id) -> Text {
  new_id = @new_ids[old_id]
  parent = @now.tree.parent(new_id) else panic("the root never moves")
  place = match @now.tree.children(parent).get(@now.tree.position(new_id) - 1) {
    some(previous) => "after {@now.step(previous)}"
    none => "first"
  }

  has_same_parent = @comparison.pairing.old_of(parent) == @was.tree.parent(old_id)
  "{@was.path(old_id)}: now {place}" + if has_same_parent { "" } else { " in {@now.path(parent)}" }
}
