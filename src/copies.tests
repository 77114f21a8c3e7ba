import random
import ./samples { Value }

test "other copies make the same pairs, with no index twice" (
  first: List<Value>,
  second: List<Value>,
  seed: u64,
) {
  (olds, news) = (first.map(n => Token.free(u64(n))), second.map(n => Token.free(u64(n))))
  var order = List.filled_by(olds.size, at => Size(at)), rng = random.new(seed)
  rng.shuffle(edit order)
  pairs = List.filled_by(min(olds.size, news.size), at => (order[at], Size(at)))
  better = with_fewer_moves(olds, news, pairs) else return
  values = [pairs, better].map(list => list.map(((a, b)) => (first[a], second[b])).sorted())
  expect values[0] == values[1]
  expect Set.of(better.map(pair => pair.0)).size == pairs.size
  expect Set.of(better.map(pair => pair.1)).size == pairs.size
}
