// Two documents and the changes between them. The matching is all heuristics, so its answer is
// replayed here, and the claim says that no Comparison can skip that check.
import ./changes { Change, Misfit, replay }
import ./derive { changes_for }
import ./document { Document }
import ./keys { Discovery, discover }
import ./matching { pair_elements }
import ./pairing { Pairing }

pub type Comparison {
  pub readonly before: Document,
  pub readonly after: Document,
  pub readonly found: Discovery,
  pub readonly pairing: Pairing,
  pub readonly changes: List<Change>,
}
  claim leads_to(@before, @changes, @after)
  // This holds even if the replay is wrong.
  claim @changes.is_empty() == (@before == @after)

pub fn leads_to(before: Document, changes: [Change], after: Document) -> Bool {
  (replay(before, changes) catch Misfit(_) { return false }) == after
}

pub fn Comparison.new(take before: Document, take after: Document) -> Comparison {
  claim result.before == old before and result.after == old after

  found = discover(before, after)
  pairing = pair_elements(before, after, found)
  changes = changes_for(before, after, pairing)
  if not leads_to(before, changes, after) { panic("the changes don't lead to the second document") }
  if changes.is_empty() != (before == after) { panic("only equal documents have no changes") }
  Comparison { before, after, found, pairing, changes }
}
