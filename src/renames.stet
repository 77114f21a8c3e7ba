// Finds the kinds that took the place of others, as feb/p does that of jan/p. Neither has records
// in both exports, so its key can only be weighed against the other's records.
import ./clues { Clues, pair_by_clues }
import ./document { Document }
import ./fields { Kind, Layout, Table }

// One export's tables. It has one for each kind in either export.
pub data Tables { tree: read Document, by_kind: read Map<Kind, Table>, layout: Layout }

fn Tables.has(self, kind: Kind) -> Bool { not @by_kind[kind].records.is_empty() }

fn Tables.clues(self, kind: Kind) -> Clues { Clues(0, @tree, @by_kind[kind].records, @layout) }

// Pairs kinds that only OLD has with kinds that only NEW has, and maps each of a pair to the other.
pub fn renamed_kinds(was: Tables, now: Tables) -> Map<Kind, Kind> {
  var others = Map<Kind, Kind>()
  for _, sections in was.by_kind.keys().group_by(kind => kind.name) {
    gone = sections.filter(kind => was.has(kind) and not now.has(kind))
    come = sections.filter(kind => now.has(kind) and not was.has(kind))
    if gone.is_empty() or come.is_empty() { continue }

    // One month may drop out as another comes in. If a third stays, it's a better guide to their
    // keys than what those two share by chance.
    has_guide = sections.any(kind => was.has(kind) and now.has(kind))
    (olds, news) = (gone.map(kind => was.clues(kind)), come.map(kind => now.clues(kind)))
    for (old_at, new_at) in pair_by_clues(olds, news) {
      (old_kind, new_kind) = (gone[old_at], come[new_at])
      if not share_a_field(was.by_kind[old_kind], now.by_kind[new_kind]) { continue }
      if has_guide and not share_most_values(olds[old_at], news[new_at]) { continue }
      others[old_kind] = new_kind
      others[new_kind] = old_kind
    }
  }

  others
}

fn share_a_field(a: Table, b: Table) -> Bool { a.columns.any((field, _) => b.columns.has(field)) }

fn share_most_values(a: Clues, b: Clues) -> Bool {
  (left, right) = (Set.of(a.hashes), Set.of(b.hashes))
  4 * left.count(hash => right.has(hash)) >= 3 * min(left.size, right.size)
}
