// Works out which saved paragraph each of a revised text's paragraphs is, and which have moved.
//
// Here a "place" counts the text's paragraphs, and a "position" the saved ones, both from 0.
import calls
import unicode
import ../share/wording { ParagraphText }
import ./dividing { tidied }
import ./document { Paragraph }

// The author's word that the paragraph at `place` replaces the one with this id, or else is new.
pub data Correction { place: Int, replaces: Int? }

pub data Origin { position: Int, is_moved: Bool }

// Returns an origin for each of the texts, which is none for a new paragraph.
pub fn find_origins(
  saved: [Paragraph],
  texts: [ParagraphText],
  corrections: [Correction],
  rivals_tried: Int = 2_000,
) -> List<Origin?> {
  var candidates = every_pair(saved, texts)
  in_order = Set.of(best_chain(candidates))
  candidates.sort_by(it => (Int(it.kinship), -it.likeness, not in_order.has(it)))
  candidates.retain(it => it.kinship is not :unrelated)

  var corrected = Pairing {}
  for correction in corrections { corrected.correct(correction, saved, texts.size) }

  guessed = corrected.with_free(candidates)
  if guessed.same_word_count() < Pairing {}.with_free(candidates).same_word_count() {
    fail calls.invalid(bad_correction)
  }

  // That settles which words become which. Where words repeat, the order decides between the twins.
  links = guessed.pairs.map(it => it.link)
  twins = candidates.filter(it => corrected.is_free(it) and links.has(it.link))
  choices = corrected.pairs + twins
  var settled = corrected.with_free(best_chain_of_twins(guessed.pairs, choices))
  for pair in twins {
    if settled.is_free(pair) and pair.count_in(settled.pairs) < pair.count_in(guessed.pairs) {
      settled.add(pair)
    }
  }

  unmoved = never_moved(settled.pairs, choices, rivals_tried)
  var origins = List<Origin?>.filled(texts.size, none)
  for pair in settled.pairs {
    origins[pair.place] = Origin { position: pair.position, is_moved: not unmoved.has(pair) }
  }

  origins
}

// ## Pairing

// What a text's words make of a saved paragraph. The surer cases come first.
type Kinship = unchanged | restored | rewritten | unrelated

data Pair {
  place: Int,
  position: Int,
  kinship: Kinship,
  likeness: Int = 0,  // This is how many of every thousand words in the two are shared.

  // This is the first place and position with the same words as these, so twins have the same link.
  // A correction has none.
  link: (Int, Int)? = none,
  penalty: Int = 0,  // This comes off its weight, to choose between chains that would tie.
}

fn Pair.count_in(self, pairs: [Pair]) -> Int { pairs.count(it => it.link == @link) }

data Pairing { pairs: List<Pair> = [], places: Set<Int> = Set(), positions: Set<Int> = Set() }

fn Pairing.is_free(self, pair: Pair) -> Bool {
  not @places.has(pair.place) and not @positions.has(pair.position)
}

fn Pairing.add(edit self, pair: Pair) {
  @pairs.push(pair)
  @places.add(pair.place)
  @positions.add(pair.position)
}

fn Pairing.with_free(self, candidates: [Pair]) -> Pairing {
  var extended = copy self
  for pair in candidates {
    if extended.is_free(pair) { extended.add(pair) }
  }

  extended
}

fn Pairing.same_word_count(self) -> Int { @pairs.count(it => it.kinship is :unchanged | :restored) }

const bad_correction = "Only new words can replace a paragraph, and only one that's missing."

fn Pairing.correct(edit self, correction: Correction, saved: [Paragraph], place_count: Int) {
  place = correction.place
  if not (0 <= place < place_count) or @places.has(place) { fail calls.invalid(bad_correction) }
  @places.add(place)

  id = correction.replaces else return
  position = saved.find_where(it => it.id == id and not it.wording.is_struck)
    else fail calls.invalid(bad_correction)
  if @positions.has(position) { fail calls.invalid(bad_correction) }
  @add(Pair { place, position, kinship: :rewritten })
}

// ## Words

const least_likeness = 500

fn every_pair(saved: [Paragraph], texts: [ParagraphText]) -> List<Pair> {
  saved_texts = saved.map(it => tidied(it.wording.text))

  // For each word, this has the positions that use it, and how often each does.
  var uses = Map<Text, List<(Int, Int)>>(), lengths = List<Int>()
  for position, text in saved_texts {
    words = count_words(text)
    lengths.push(words.values().sum())
    for word, count in words { uses.get_or_insert(word, []).push((position, count)) }
  }

  first_places = first_with_same(texts)
  first_positions = first_with_same(
    List.filled_by(saved.size, it => (copy saved_texts[it], saved[it].wording.is_struck))
  )

  var pairs = List<Pair>()
  for place, text in texts {
    words = count_words(text)
    length = words.values().sum()
    var shared = List.filled(saved.size, 0)
    for word, count in words {
      users = uses.get(word) else continue
      for (position, saved_count) in users { shared[position] += min(count, saved_count) }
    }

    for position, paragraph in saved {
      total = length + lengths[position]
      likeness = if total == 0 { 0 } else { 2_000 * shared[position] / total }
      is_same = text == saved_texts[position] or text == paragraph.wording.text
      kinship = kinship_of(is_same, paragraph.wording.is_struck, likeness >= least_likeness)
      link = (first_places[place], first_positions[position])
      pairs.push(Pair { place, position, kinship, likeness, link })
    }
  }

  pairs
}

fn first_with_same<T: Equal>(items: [T]) -> List<Int> {
  items.map(item => Int(items.find(item) else panic("it's one of them")))
}

table kinship_of(is_same: Bool, is_struck: Bool, is_alike: Bool) -> Kinship {
  true  | false | _    => :unchanged
  true  | true  | _    => :restored
  false | false | true => :rewritten
  false | _     | _    => :unrelated
}

fn count_words(text: Str) -> Map<Text, Int> {
  var counts = Map<Text, Int>()
  lowered = unicode.lower(text)
  for word in unicode.split_where(lowered, it => not unicode.is_word_char(it)) {
    if not word.is_empty() { counts.get_or_insert(word, 0) += 1 }
  }

  counts
}

// ## Order
//
// A chain is a list of pairs whose places and positions both go up, so none of them has to move.

// One pair of a kind outweighs a whole document's worth of the next, or of penalties.
table weight_of(kinship: Kinship) -> Int {
  :unchanged              => 1_000_000
  :restored or :rewritten => 1_000
  :unrelated              => 1
}

fn Pair.weight(self) -> Int { weight_of(@kinship) - @penalty }

fn total_weight(chain: [Pair]) -> Int { chain.sum(it => it.weight()) }

fn best_chain(pairs: [Pair]) -> List<Pair> {
  place_count = pairs.map(it => it.place + 1).max() else return []
  position_count = pairs.map(it => it.position + 1).max() else return []
  pair_at = Map.of(pairs, it => ((it.place, it.position), it))

  // This has the weight of the best chain from each place and position onward.
  var best = List.filled(place_count + 1, List.filled(position_count + 1, 0))
  for place in reverse 0..place_count {
    for position in reverse 0..position_count {
      own = if pair_at.get((place, position)) is some(pair) { pair.weight() } else { 0 }
      without = max(best[place + 1][position], best[place][position + 1])
      best[place][position] = max(without, own + best[place + 1][position + 1])
    }
  }

  var chain = List<Pair>(), place = 0, position = 0
  while best[place][position] > 0 {
    if pair_at.get((place, position)) is some(pair)
        and best[place][position] == pair.weight() + best[place + 1][position + 1] {
      chain.push(pair)
      place += 1
      position += 1
    } else if best[place][position] == best[place + 1][position] {
      place += 1
    } else {
      position += 1
    }
  }

  chain
}

const chains_tried = 100

fn best_chain_of_twins(pairs: [Pair], twins: [Pair]) -> List<Pair> {
  first = best_chain(pairs)
  search_twins(pairs, twins, total_weight(first), chains_tried).best else first
}

data Search { best: List<Pair>?, is_finished: Bool }

// Looks for a chain that weighs more than `to_beat`, where any of the `twins` can stand in for a
// pair with its link. A chain may then have a link more often than `pairs` does, and if so, this
// tries again without each of those twins in turn.
fn search_twins(pairs: [Pair], twins: [Pair], to_beat: Int, tries: Int) -> Search {
  var best: List<Pair>? = none, untried: List<List<Pair>> = [[]]
  for _ in 0..tries {
    left_out = untried.pop() else break
    chain = best_chain(twins.filter(it => not left_out.has(it)))
    if total_weight(chain) <= (best.map(it => total_weight(it)) else to_beat) { continue }

    if chain.first_where(it => it.count_in(chain) > it.count_in(pairs)) is some(overused) {
      for twin in chain {
        if twin.link == overused.link { untried.push(left_out + [twin]) }
      }
    } else {
      best = chain
    }
  }

  Search { best, is_finished: untried.is_empty() }
}

// ## Ties

// Returns the pairs whose saved paragraphs stay put in every choice that has the fewest moves. Each
// that might stay has its own search for a rival choice, with an equal share of `rivals_tried`.
fn never_moved(pairs: [Pair], twins: [Pair], rivals_tried: Int) -> List<Pair> {
  chain = best_chain(pairs)
  if chain.size == pairs.size { return chain }

  chain.filter(own => {
    // A chain that lacks this paragraph may just have a twin in its place, and remove it. To move
    // it, the chain needs fewer pairs with those saved words than `pairs` has, which saves a
    // penalty.
    rivals = twins
      .filter(it => it.position != own.position)
      .map(it => Pair { ..it, penalty: if it.link?.1 == own.link?.1 { 1 } else { 0 } })
    to_beat = total_weight(chain) - pairs.count(it => it.link?.1 == own.link?.1)
    search = search_twins(pairs, rivals, to_beat, rivals_tried / chain.size)

    // A search that gives up costs a rereading, and never saves an approval.
    search.best is none and search.is_finished
  })
}
