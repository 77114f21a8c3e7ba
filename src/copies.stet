// Decides which of several copies was the one that was edited. Copies are paired before the edits
// are known, so the one that's left over for an edit may be the wrong one, and would have to move.
import diff
import graph
import ./derive { longest_rising }
import ./document { Id }

// How a child looks when two lists of siblings are lined up. Copies look the same.
pub type Token = paired(old_id: Id) | free(digest: u64)

// Takes pairs of indexes, in the order of the new list. Returns the same pairs but for which copy
// is in each, if that needs fewer moves.
pub fn with_fewer_moves(
  olds: [Token],
  news: [Token],
  pairs: [(Size, Size)],
) -> List<(Size, Size)>? {
  staying = staying_count(pairs)
  if staying == pairs.size { return none }
  var numbers = Map<Token, Bool>()
  old_sorts = olds.map(item => Size(numbers.position_or_insert(item, true)))
  new_sorts = news.map(item => Size(numbers.position_or_insert(item, true)))

  // The lists are lined up again, with each record looking like what it was edited into.
  var wanted = Map<(Size, Size), Int>(), families = graph.UnionFind()
  for (old_at, new_at) in pairs {
    wanted.increment((old_sorts[old_at], new_sorts[new_at]))
    _ = families.union(old_sorts[old_at], new_sorts[new_at])
  }

  var dealt = List<(Size, Size)>()
  old_families = old_sorts.map(sort => families.find(sort))
  for item in diff.items(old_families, new_sorts.map(sort => families.find(sort))) {
    :same(old_at, new_at) = item else continue
    edit count = wanted.get((old_sorts[old_at], new_sorts[new_at])) else continue
    if count == 0 { continue }
    count -= 1
    dealt.push((old_at, new_at))
  }

  // The pairs that didn't line up get the copies that are left.
  var old_spares = spares(old_sorts, dealt.map(pair => pair.0))
  var new_spares = spares(new_sorts, dealt.map(pair => pair.1))
  for (old_sort, new_sort), count in wanted {
    for _ in 0..count {
      old_at = old_spares[old_sort].pop() else panic("each pair had a copy of its own")
      new_at = new_spares[new_sort].pop() else panic("each pair had a copy of its own")
      dealt.push((old_at, new_at))
    }
  }

  dealt.sort_by(pair => pair.1)
  if staying_count(dealt) > staying { dealt } else { none }
}

fn staying_count(pairs: [(Size, Size)]) -> Size { longest_rising(pairs.map(pair => pair.0)).size }

// Lists the indexes of each sort that aren't taken, the last first.
fn spares(sorts: [Size], taken: [Size]) -> Map<Size, List<Size>> {
  var indexes = Map<Size, List<Size>>()
  used = Set.of(taken)
  for at, sort in reverse sorts {
    if not used.has(at) { indexes.get_or_insert(sort, []).push(at) }
  }

  indexes
}
