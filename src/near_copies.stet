// Finds the records that differ in just one value, for rule 15. Those are the same once that value
// is left out, so a hash of what remains leads to them, however common each of their values is.
part of similarity

// A hash of a record's values, less the one at `left_out`. With none left out, it meets the records
// that have one value more.
data Remainder { hash: u64, is_new: Bool, record: Size, left_out: Size? }

fn remainders(profiles: [Profile], is_new: Bool) -> List<Remainder> {
  var found = List<Remainder>()
  for record, profile in profiles {
    hashes =
      profile.values.map(((place, value)) => with_text(place.path +% u64(place.spelling), value))
    var whole: u64 = 0
    for hash in hashes { whole = whole +% hash }
    found.push(Remainder { hash: whole, is_new, record, left_out: none })
    for at, hash in hashes {
      found.push(Remainder { hash: whole -% hash, is_new, record, left_out: at })
    }
  }

  found
}

fn Remainder.words(self, profiles: [Profile]) -> List<Feature> {
  at = @left_out else return []
  features_of(profiles[@record].values[at..at + 1])
}

// Maps each old record to some new ones. If the most alike of all differs from it in just one
// value, that's among them.
fn near_copies(olds: [Profile], news: [Profile]) -> Map<Size, Set<Size>> {
  var found = Map<Size, Set<Size>>()
  var all = remainders(olds, false) + remainders(news, true)
  all.sort_by_int(remainder => Int(remainder.hash >> 1))
  for group in all.chunks_by(remainder => remainder.hash >> 1) {
    split = group.partition_point(remainder => not remainder.is_new)
    if split == 0 or split == group.size { continue }
    seekers = group[..split]
    whole = group[split..].filter(remainder => remainder.left_out is none)
    rest = group[split..].filter(remainder => remainder.left_out is not none)
    var search = WordSearch(if rest.size > 1 { rest.map(it => it.words(news)) } else { [] })
    for n, seeker in seekers {
      edit near = found.get_or_insert(seeker.record, Set())

      // Unless a word tells them apart they're equally alike, and are dealt out in order.
      for equals in [whole[..], rest[..]] {
        if equals.get(n * equals.size / seekers.size) is some(other) { near.add(other.record) }
      }

      if rest.size < 2 { continue }
      needed = if olds[seeker.record].values.size == 1 { value_weight / 2 } else { 0 }
      if search.closest(seeker.words(olds), needed) is some(at) { near.add(rest[at].record) }
    }
  }

  found
}

// The values that have a word, by their indexes, each with the weight that it has there.
data Holders { weights: List<(u32, u32)> = [], heaviest: Int = 0 }

// Finds which of many values has the most in common with another.
type WordSearch {
  values: List<List<Feature>>,
  holders: Map<u64, Holders>,
  scores: List<u32>,  // These are all 0 between searches.
  answers: Map<List<Feature>, Size?>,
}

fn WordSearch.new(take values: List<List<Feature>>) -> WordSearch {
  var holders = Map<u64, Holders>()
  for at, words in values {
    for word in words {
      edit entry = holders.get_or_insert(word.hash, Holders {})
      entry.weights.push((u32(at), u32(word.weight)))
      entry.heaviest = max(entry.heaviest, word.weight)
    }
  }

  WordSearch { holders, scores: List.filled(values.size, u32(0)), answers: Map(), values }
}

// It may give a wrong answer, or none, if no value has the `needed` weight in common.
fn WordSearch.closest(edit self, words: [Feature], needed: Int) -> Size? {
  sought = words.filter_map(word => Feature {
    ..word,
    weight: min(word.weight, (try @holders.get(word.hash)).heaviest),
  })

  if @answers.get(sought) is some(answer) { return answer }
  answer = @search(sought, needed)
  @answers[sought] = answer
  answer
}

// Comparing two values takes about as long as adding this many scores.
const comparison_cost = 8

// Adds up the scores a word at a time, the rarest first, until the rest can't change the answer. So
// it seldom reads the long list of a common word.
fn WordSearch.search(edit self, sought: [Feature], needed: Int) -> Size? {
  var race = Race {}, unread = sought.sum(word => word.weight), leader_total = 0
  for word in sought.sorted_by(word => @holders[word.hash].weights.size) {
    if leader_total >= race.runner_up + unread or race.lead + unread < needed { break }
    holders = @holders[word.hash].weights
    earlier = race.leader
    if race.scored.size * comparison_cost < holders.size
        and @unbeatable(race, sought, unread) is some(at) {
      race.leader = at
      break
    }

    race.add(edit @scores, holders, u32(word.weight))
    unread -= word.weight
    if race.leader != earlier and race.leader is some(at) {
      leader_total = common_weight(sought, @values[at])
    }
  }

  for at in race.scored { @scores[at] = 0 }
  race.leader
}

// Finds a value that's level with the leader, and has all the words that are still unread.
fn WordSearch.unbeatable(self, race: Race, sought: [Feature], unread: Int) -> Size? {
  try race.scored.first_where(
    at => @scores[at] == race.lead and common_weight(sought, @values[at]) == race.lead + unread
  )
}

// The values that have a score so far, and the two best scores.
data Race { scored: List<Size> = [], leader: Size? = none, lead: u32 = 0, runner_up: u32 = 0 }

fn Race.add(edit self, edit scores: [u32], holders: [(u32, u32)], most: u32) {
  for (holder, weight) in holders {
    at = Size(holder)
    if scores[at] == 0 { @scored.push(at) }
    score = scores[at] + min(weight, most)
    scores[at] = score
    if score <= @runner_up { continue }
    if at != @leader { @runner_up = min(score, @lead) }
    if score > @lead { (@leader, @lead) = (some(at), score) }
  }
}
