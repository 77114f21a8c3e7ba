part of comparison

// The root has no siblings, so its name can't make two of them clash.
proof fn covers_stay_distinct(aligned: Document, tree: Document, name: Str, covers: Covers) {
  require aligned.is_renamed(tree, name), are_distinct(tree, covers)
  claim are_distinct(aligned, covers)
}

proof fn labels_still_differ(aligned: Document, tree: Document, name: Str, labels: [Label?]) {
  require aligned.is_renamed(tree, name), tell_siblings_apart(aligned, labels)
  claim tell_siblings_apart(tree, labels)
}

proof fn trusted_labels_differ(tree: Document, labels: [Label?], trusted: [Label?]) {
  require are_trusted(tree, labels, trusted), tell_siblings_apart(tree, labels)
  claim tell_siblings_apart(tree, trusted)
}

// Rules 7 and 11 don't look at the root's name, or at a label that the matching doesn't see.
proof fn rules_carry_over(seen: Exports, whole: Exports, name: Str, pairing: Pairing) {
  require identical(seen.before, whole.before), seen.after.is_renamed(whole.after, name)
  require are_trusted(seen.before, whole.old_labels, seen.old_labels)
  require are_trusted(seen.after, whole.new_labels, seen.new_labels)
  require seen.keeps_children(pairing), seen.keeps_given_keys_apart(pairing)
  claim whole.keeps_children(pairing) and whole.keeps_given_keys_apart(pairing)

  prove every old_row: Id {
    every new_row: Id {
      every a: Id {
        every b: Id {
          seen.are_namesakes(old_row, new_row, a, b) == whole.are_namesakes(old_row, new_row, a, b)
        }
      }
    }
  }

  prove every old_row: Id {
    whole.keeps_children_of(pairing, old_row) == seen.keeps_children_of(pairing, old_row)
  }
}
