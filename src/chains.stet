// Finds the most paragraphs that a revision can leave where they are.
//
// A "chain" is a list of pairs whose places and positions both go up, so none of them has to move.
// The heaviest chain leaves the fewest moves.
import ./pairs { Kinship, Pair }

// One pair of a kind outweighs a whole document's worth of the next.
table weight_of(kinship: Kinship) -> Int {
  :unchanged              => 1_000_000
  :restored or :rewritten => 1_000
  :unrelated              => 1
}

pub fn total_weight(chain: [Pair]) -> Int { chain.sum(it => weight_of(it.kinship)) }

// A search that's "avoiding" a pair takes, of the chains that weigh the same, one that has the
// fewest pairs with its saved words.
fn is_avoided(pair: Pair, avoiding: Pair?) -> Bool {
  avoiding is some(other) and pair.shares_saved_words(other)
}

pub data Score { weight: Int, avoided_count: Int = 0 }

fn Score.beats(self, other: Score) -> Bool {
  @weight > other.weight or (@weight == other.weight and @avoided_count < other.avoided_count)
}

data Weighed { pair: Pair, weight: Int }

pub fn best_chain(pairs: [Pair], avoiding: Pair? = none) -> List<Pair> {
  place_count = pairs.map(it => it.place + 1).max() else return []
  position_count = pairs.map(it => it.position + 1).max() else return []

  // A related pair weighs at least 1,000, so taking 1 off an avoided one can only break a tie.
  pair_at = Map.of(pairs, it => {
    weight = weight_of(it.kinship) - if is_avoided(it, avoiding) { 1 } else { 0 }
    ((it.place, it.position), Weighed { pair: it, weight })
  })

  // This has the weight of the best chain from each place and position onward.
  var best = List.filled(place_count + 1, List.filled(position_count + 1, 0))
  for place in reverse 0..place_count {
    for position in reverse 0..position_count {
      own = pair_at.get((place, position))?.weight else 0
      without = max(best[place + 1][position], best[place][position + 1])
      best[place][position] = max(without, own + best[place + 1][position + 1])
    }
  }

  var chain = List<Pair>(), place = 0, position = 0
  while best[place][position] > 0 {
    if pair_at.get((place, position)) is some(found)
        and best[place][position] == found.weight + best[place + 1][position + 1] {
      chain.push(found.pair)
      place += 1
      position += 1
    } else if best[place][position] == best[place + 1][position] {
      place += 1
    } else {
      position += 1
    }
  }

  chain
}

// `best` is none if nothing was found. A search that ran out of tries isn't finished.
pub data Search { best: List<Pair>?, is_finished: Bool }

// Looks for a chain that scores better than `to_beat`, where any of the `choices` can stand in for
// its twin in `pairs`. A chain may then have a link more often than `pairs` does, and if so, this
// tries again without each of those twins in turn.
pub fn search_choices(
  pairs: [Pair],
  choices: [Pair],
  to_beat: Score,
  tries: Int,
  avoiding: Pair? = none,
) -> Search {
  var best: List<Pair>? = none, best_score = to_beat, untried: List<List<Pair>> = [[]]
  for _ in 0..tries {
    left_out = untried.pop() else break
    chain = best_chain(choices.filter(it => not left_out.has(it)), avoiding: avoiding)
    score = Score {
      weight: total_weight(chain),
      avoided_count: chain.count(it => is_avoided(it, avoiding)),
    }

    if not score.beats(best_score) { continue }

    if chain.first_where(it => it.twins_in(chain) > it.twins_in(pairs)) is some(overused) {
      for twin in chain {
        if twin.link == overused.link { untried.push(left_out + [twin]) }
      }
    } else {
      best = chain
      best_score = score
    }
  }

  Search { best, is_finished: untried.is_empty() }
}
