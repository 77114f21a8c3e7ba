fn pairs_of(olds: [(u64, List<u64>)], news: [(u64, List<u64>)]) -> List<(Size, Size)> {
  sides = [olds, news].map(groups => groups.map(((family, hashes)) => Clues { family, hashes }))
  pair_by_clues(sides[0], sides[1]).sorted()
}

test "an unchanged group is found, though all of its values are common" {
  expect pairs_of([(0, [1, 2]), (0, [2, 1])], [(0, [2, 1]), (0, [1, 2])]) == [(0, 1), (1, 0)]
}

test "a changed group goes to the one that has the most of its own values" {
  expect pairs_of([(0, [1, 2, 3]), (0, [4, 5, 6])], [(0, [1, 7, 8]), (0, [9, 2, 3])])
    == [(0, 1), (1, 0)]
}

test "the rest are paired in order, within their families" {
  expect pairs_of([(0, [1]), (1, [2]), (0, [3])], [(1, [4]), (0, [5]), (2, [6])])
    == [(0, 1), (1, 0)]
}
