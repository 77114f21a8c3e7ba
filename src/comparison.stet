// Two documents and the changes between them. The matching is all heuristics, so its answer is
// replayed here, and the claim says that no Comparison can skip that check.
part proofs/comparison

import ./changes { Change, Misfit, replay }
import ./coverage { Covers, Given, Refusal, apply_keys, are_covers_of, are_distinct }
import ./derive { changes_for, edits_all, is_called_for }
import ./document { Document, Id, root }
import ./given_key { GivenKey }
import ./keys { Discovery, are_labels_of, discover, is_key_in }
import ./labels { Label, tell_siblings_apart }
import ./matching { pair_elements }
import ./pairing { Pairing }
import ./pairing_rules { Exports, exports }
import ./row_numbers { are_trusted }

pub type Comparison {
  pub readonly before: Document,
  pub readonly after: Document,
  aligned: ProofOnly<Document>,  // `after`, as the keys and the matching see it.
  pub readonly given: Given,
  pub readonly found: Discovery,
  pub readonly pairing: Pairing,
  pub readonly changes: List<Change>,
}
  claim leads_to(@before, @changes, @after)
  // This holds even if the replay is wrong.
  claim @changes.is_empty() == (@before == @after)
  // Rule 14.
  claim root < @before.size() and @aligned.is_renamed(@after, @before.name(root))
  // Rule 3.
  claim every kind, field in @found.keys {
    is_key_in(@before, kind, field, @found.layout(@given.old_covers))
      and is_key_in(@aligned, kind, field, @found.layout(@given.new_covers))
  }
  claim are_labels_of(@before, @found.old_labels, @found.keys, @found.layout(@given.old_covers))
  claim are_labels_of(@aligned, @found.new_labels, @found.keys, @found.layout(@given.new_covers))
  claim every change in @changes { is_called_for(change, @before, @after, @pairing) }
  // Rule 7.
  claim edits_named_fields(exports(@before, @after, @found), @pairing, @changes)
  // Rule 11.
  claim exports(@before, @after, @found).keeps_given_keys_apart(@pairing)
  claim exports(@before, @after, @found).keeps_children(@pairing)
  // Rule 3.
  claim exports(@before, @after, @found).have_distinct_keys()
  claim exports(@before, @aligned, @found.without_row_numbers(@before, @aligned))
    .have_distinct_keys()
  claim are_distinct(@before, @given.old_covers) and are_distinct(@aligned, @given.new_covers)
  claim are_covers_of(@before, @given.keys, @given.old_covers)
  claim are_covers_of(@after, @given.keys, @given.new_covers)
  // Rules 13 and 14. Rules 8 and 9 are claimed of these two functions.
  claim identical(@found, discover(@before, @aligned, @given))
    and identical(
      @pairing,
      pair_elements(@before, @aligned, @given, @found.without_row_numbers(@before, @aligned)),
    )

pub spec fn edits_named_fields(both: Exports, pairing: Pairing, changes: [Change]) -> Bool {
  every old_row: Id {
    every old_id: Id {
      every new_id: Id {
        if pairing.partner(old_row) is some(new_row)
            and both.are_namesakes(old_row, new_row, old_id, new_id) {
          pairing.partner(old_id) == new_id
            and edits_all(changes, old_id, both.before.content(old_id), both.after.content(new_id))
        }
      }
    }
  }
}

pub fn leads_to(before: Document, changes: [Change], after: Document) -> Bool {
  (replay(before, changes) catch Misfit(_) { return false }) == after
}

pub fn Comparison.new(take before: Document, take after: Document) -> Comparison {
  claim result.before == old before and result.after == old after

  Comparison.with_keys(before, after, []) catch Refusal(_) { panic("only a key can be refused") }
}

pub fn Comparison.with_keys(
  take before: Document,
  take after: Document,
  keys: List<GivenKey>,
) -> Comparison {
  claim if succeeds {
    result.before == old before and result.after == old after and result.given.keys == keys
  }

  given = apply_keys(keys, before, after)

  // The roots always match, so nothing that decides the other matches gets to see a new name.
  root_name: Text = after.name(root)
  aligned = after.with_root_name(before.name(root))
  proof covers_stay_distinct(aligned, old after, before.name(root), given.new_covers)
  found = discover(before, aligned, given)
  trusted = found.without_row_numbers(before, aligned)
  proof trusted_labels_differ(before, found.old_labels, trusted.old_labels)
  proof trusted_labels_differ(aligned, found.new_labels, trusted.new_labels)
  pairing = pair_elements(before, aligned, given, trusted)
  spec seen = exports(before, aligned, trusted)
  restored = aligned.with_root_name(root_name)
  proof labels_still_differ(seen.after, restored, before.name(root), found.new_labels)
  proof rules_carry_over(seen, exports(before, restored, found), before.name(root), pairing)
  changes = changes_for(before, restored, pairing)
  check_changes(before, changes, restored)
  Comparison {
    before,
    after: restored,
    aligned: proof_only(seen.after),
    given,
    found,
    pairing,
    changes,
  }
}

pub fn check_changes(before: Document, changes: [Change], after: Document) {
  if not leads_to(before, changes, after) { panic("the changes don't lead to the second document") }
  if changes.is_empty() != (before == after) { panic("only equal documents have no changes") }
}
