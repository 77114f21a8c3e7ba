test "a value pairs its holders if it has just one on each side, though that has it twice" {
  olds: List<(Str, Size)> = [("a", 0), ("b", 0), ("b", 1), ("c", 2), ("c", 2), ("d", 3), ("e", 4)]
  news: List<(Str, Size)> = [("c", 0), ("a", 1), ("b", 2), ("d", 3), ("d", 4)]
  expect singletons(sole_holders(olds), sole_holders(news)) == [(0, 1), (2, 0)]
}
