// What `diff` finds. The report's comparison never sees an ignored field, but the change list has
// to give the second export (rule 1), so it covers those fields too.
import ./changes { Change }
import ./comparison { Comparison, check_changes, leads_to }
import ./derive { changes_for }
import ./document { Document, Id }
import ./given_key { GivenKey }
import ./ignoring { Ignore, prune }
import ./pairing { Pairing }

pub type Outcome {
  pub readonly ignores: List<Ignore>,
  pub readonly shown: Comparison,
  whole_changes: List<Change>?,  // With nothing ignored, those that are shown are all of them.
}

spec fn visible(whole: Document, ignores: [Ignore]) -> Document {
  if ignores.is_empty() { whole.unindented() } else { prune(whole, ignores).tree.unindented() }
}

// The exports still have their indentation, which can only be told once their text is joined.
pub fn Outcome.new(
  take before: Document,
  take after: Document,
  keys: List<GivenKey>,
  take ignores: List<Ignore>,
) -> Outcome {
  // Rules 1 and 5, of the whole exports.
  claim if succeeds {
    leads_to((old before).unindented(), result.changes(), (old after).unindented())
      and result.changes().is_empty() == ((old before).unindented() == (old after).unindented())
  }

  // Rules 5 and 12: what's shown comes from the keys and from what's left, and from nothing else.
  claim if succeeds {
    Comparison.with_keys(
      visible(old before, old ignores),
      visible(old after, old ignores),
      keys,
    ) returns shown and identical(result.shown, shown)
  }

  if ignores.is_empty() {
    shown = Comparison.with_keys(before.unindented(), after.unindented(), keys)
    return Outcome { ignores, shown, whole_changes: none }
  }

  was = prune(before, ignores)
  now = prune(after, ignores)
  shown = Comparison.with_keys(was.tree.unindented(), now.tree.unindented(), keys)
  old_export = WholeExport { tree: before.unindented(), origins: was.origins, is_gone: was.is_gone }
  new_export = WholeExport { tree: after.unindented(), origins: now.origins, is_gone: now.is_gone }
  whole_changes = changes_between(old_export, new_export, shown.pairing)
  Outcome { ignores, shown, whole_changes }
}

// The changes between the whole exports. There are none just if those are equal.
pub fn Outcome.changes(self) -> [Change] {
  if @whole_changes is some(list) { list } else { @shown.changes }
}

// An export with its ignored fields. `origins` has its Id for each element that the report sees.
data WholeExport { tree: Document, origins: [Id], is_gone: [Bool] }

fn WholeExport.gone_children(self, id: Id) -> Map<Str, List<Id>> {
  @tree.children(id).filter(child => @is_gone[child]).group_by(child => @tree.name(child))
}

fn changes_between(before: WholeExport, after: WholeExport, shown: Pairing) -> List<Change> {
  claim leads_to(before.tree, result, after.tree)
  claim result.is_empty() == (before.tree == after.tree)

  // Joining can turn white space into indentation, so `shown` may not pair equal exports in full.
  changes: List<Change> = if before.tree == after.tree {
    []
  } else {
    changes_for(before.tree, after.tree, widened(shown, before, after))
  }

  check_changes(before.tree, changes, after.tree)
  changes
}

// Keeps the report's pairs. Under each pair, the ignored children of one name are paired in order.
fn widened(shown: Pairing, before: WholeExport, after: WholeExport) -> Pairing {
  var pairing = Pairing(before.tree, after.tree)
  for id, origin in before.origins {
    if shown.new_of(id) is some(partner) { pairing.offer(origin, after.origins[partner]) }
  }

  for old_id in 0..before.tree.size() {
    new_id = pairing.new_of(old_id) else continue
    candidates = after.gone_children(new_id)
    for name, old_children in before.gone_children(old_id) {
      new_children = candidates.get(name) else continue
      for at, child in old_children.first_items(new_children.size) {
        pairing.offer(child, new_children[at])
      }
    }
  }

  pairing
}
