// Guesses which group of records became which, from their values, before they have a key.
import ./digests { with_hash, with_text }
import ./document { Document, Id }
import ./fields { Layout, fields_of }
import ./holders { singletons, sole_holders }

// A hash of each value in a group's records. Only groups of one family are paired.
pub data Clues { family: u64, hashes: List<u64> }

pub fn Clues.new(family: u64, tree: Document, records: [Id], layout: Layout) -> Clues {
  var hashes = List<u64>()
  for record in records {
    hashes.push(with_text(family, tree.content(record).text))
    for (field, value) in fields_of(tree, record, layout) {
      if value is some(text) {
        hashes.push(with_text(with_text(family, field.short_name()), text))
      }
    }
  }

  Clues { family, hashes }
}

fn Clues.digest(self) -> u64 {
  var digest = @family
  for hash in @hashes { digest = with_hash(digest, hash) }
  digest
}

// The groups that have no partner yet, by their indexes.
type Free = Map<Size, read Clues>

fn all_of(groups: [Clues]) -> Free {
  var free: Free = Map()
  for at, clues in groups { free[at] = clues }
  free
}

// Returns pairs of indexes. The groups that are unchanged go first, then those that share values
// which no others have, and then the rest in order.
pub fn pair_by_clues(olds: [Clues], news: [Clues]) -> List<(Size, Size)> {
  var pairs = List<(Size, Size)>(), free_olds = all_of(olds), free_news = all_of(news)
  for evidence in Evidence.all {
    proposed = match evidence {
      :unchanged => in_order(free_olds, free_news, clues => clues.digest())
      :own_values => by_votes(free_olds, free_news)
      :order => in_order(free_olds, free_news, clues => clues.family)
    }

    for (old_at, new_at) in proposed {
      if not free_olds.has(old_at) or not free_news.has(new_at) { continue }
      free_olds.swap_remove(old_at)
      free_news.swap_remove(new_at)
      pairs.push((old_at, new_at))
    }
  }

  pairs
}

type Evidence = unchanged | own_values | order

fn in_order(olds: Free, news: Free, hash_of: fn(Clues) -> u64) -> List<(Size, Size)> {
  var waiting = olds.keys().sorted().reversed().group_by(at => hash_of(olds[at]))
  news.keys().sorted().filter_map(at => (try (try waiting.get(hash_of(news[at]))).pop(), at))
}

// Lists the pairs that alone have some value, those with the most such values first.
fn by_votes(olds: Free, news: Free) -> List<(Size, Size)> {
  var votes = Map<(Size, Size), Int>()
  for pair in singletons(holders_in(olds), holders_in(news)) { votes.increment(pair) }
  votes.keys().sorted_by(pair => (-votes[pair], pair))
}

fn holders_in(groups: Free) -> Map<u64, Size?> {
  var items = List<(u64, Size)>()
  for at, clues in groups {
    for hash in clues.hashes { items.push((hash, at)) }
  }

  sole_holders(items)
}
