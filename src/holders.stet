// Finds the values that belong to just one element, or one group, on each side.

// Maps each value to the one that has it, or to none if several do.
pub fn sole_holders<T: Key + Copy>(items: [(T, Size)]) -> Map<T, Size?> {
  claim every value, holder in result {
    if holder is some(at) { items.has((value, at)) }
  }

  var holders = Map<T, Size?>()
  for (value, at) in items {
    edit holder = holders.get_or_insert(value, at)
    if holder != at { holder = none }
  }

  holders
}

// Pairs the holders of each value that has just one on each side, in the order of the old values.
pub fn singletons<T: Key + Copy>(olds: Map<T, Size?>, news: Map<T, Size?>) -> List<(Size, Size)> {
  claim every (old_at, new_at) in result {
    any value, holder in olds { holder == old_at and (news.get(value) else none) == new_at }
  }

  olds.filter_map((value, old_at) => (try old_at, try (try news.get(value))))
}
