// Works out which saved paragraph each of a revised text's paragraphs is, and which have moved.
//
// pairs.stet says what a "place", a "position" and a "twin" are, and chains.stet what a "chain" is.
import calls
import ../share/wording { ParagraphText }
import ./chains { Score, best_chain, search_choices, total_weight }
import ./document { Paragraph }
import ./pairs { Pair, every_pair }

// The author's word that the paragraph at `place` replaces the one with this id, or else is new.
pub data Correction { place: Int, replaces: Int? }

pub data Origin { position: Int, is_moved: Bool }

// Returns an origin for each of the texts, which is none for a new paragraph. Only a test passes
// `rivals_tried`, to make the search for ties give up early.
pub fn find_origins(
  saved: [Paragraph],
  texts: [ParagraphText],
  corrections: [Correction],
  rivals_tried: Int = 2_000,
) -> List<Origin?> {
  matched = match_words(saved, texts, corrections)
  pairs = tell_twins_apart(matched)
  unmoved = never_moved(pairs, matched.choices, rivals_tried)

  var origins = List<Origin?>.filled(texts.size, none)
  for pair in pairs {
    origins[pair.place] = Origin { position: pair.position, is_moved: not unmoved.has(pair) }
  }

  origins
}

// ## Which words become which

data WordMatch {
  corrected: Pairing,   // This is just what the author said.
  pairs: List<Pair>,    // These have the right links, though perhaps between the wrong twins.
  choices: List<Pair>,  // These are those pairs, and each twin that could stand in for one.
}

fn match_words(saved: [Paragraph], texts: [ParagraphText], corrections: [Correction]) -> WordMatch {
  ranked = likeliest_first(every_pair(saved, texts))
  var corrected = Pairing {}
  for correction in corrections { corrected.correct(correction, saved, texts.size) }

  // A correction comes before a guess, but it can't part two paragraphs with the same words.
  guessed = corrected.with_free(ranked)
  if guessed.same_word_count() < Pairing {}.with_free(ranked).same_word_count() {
    fail calls.invalid(bad_correction)
  }

  links = guessed.pairs.map(it => it.link)
  choices = corrected.pairs + ranked.filter(it => corrected.is_free(it) and links.has(it.link))
  WordMatch { corrected, pairs: guessed.pairs, choices }
}

// Leaves out the unrelated pairs. Of two that are as likely, one that needn't move comes first.
fn likeliest_first(take pairs: List<Pair>) -> List<Pair> {
  in_order = Set.of(best_chain(pairs))
  pairs.sort_by(it => (Int(it.kinship), -it.likeness, not in_order.has(it)))
  pairs.retain(it => it.kinship is not :unrelated)
  pairs
}

// No two of these pairs share a place or a position.
data Pairing { pairs: List<Pair> = [], places: Set<Int> = Set(), positions: Set<Int> = Set() }

fn Pairing.is_free(self, pair: Pair) -> Bool {
  not @places.has(pair.place) and not @positions.has(pair.position)
}

fn Pairing.add(edit self, pair: Pair) {
  @pairs.push(pair)
  @places.add(pair.place)
  @positions.add(pair.position)
}

// Adds each of the offered pairs that's still free when its turn comes.
fn Pairing.with_free(self, offered: [Pair]) -> Pairing {
  var extended = copy self
  for pair in offered {
    if extended.is_free(pair) { extended.add(pair) }
  }

  extended
}

fn Pairing.same_word_count(self) -> Int { @pairs.count(it => it.kinship is :unchanged | :restored) }

const bad_correction = "Only new words can replace a paragraph, and only one that's missing."

fn Pairing.correct(edit self, correction: Correction, saved: [Paragraph], place_count: Int) {
  place = correction.place
  if not (0 <= place < place_count) or @places.has(place) { fail calls.invalid(bad_correction) }
  @places.add(place)

  id = correction.replaces else return
  position = saved.find_where(it => it.id == id and not it.wording.is_struck)
    else fail calls.invalid(bad_correction)
  if @positions.has(position) { fail calls.invalid(bad_correction) }
  @add(Pair { place, position, kinship: :rewritten })
}

// ## Which twin is which

const chains_tried = 100

// Returns pairs with the same links, between whichever twins leave the fewest moves.
fn tell_twins_apart(matched: WordMatch) -> List<Pair> {
  WordMatch { corrected, pairs, choices } = matched
  first = best_chain(pairs)
  search = search_choices(pairs, choices, Score { weight: total_weight(first) }, chains_tried)
  var settled = corrected.with_free(search.best else first)

  // The rest have to move anyway, so any free twin will do.
  for pair in choices {
    if settled.is_free(pair) and pair.twins_in(settled.pairs) < pair.twins_in(pairs) {
      settled.add(pair)
    }
  }

  settled.pairs
}

// ## What moved

// Returns the pairs whose saved paragraphs stay put in every choice that has the fewest moves. Each
// that might stay has its own search for a rival choice, with an equal share of `rivals_tried`.
fn never_moved(pairs: [Pair], choices: [Pair], rivals_tried: Int) -> List<Pair> {
  chain = best_chain(pairs)
  if chain.size == pairs.size { return chain }

  chain.filter(own => not may_move(own, chain, pairs, choices, rivals_tried / chain.size))
}

// Whether a rival, which is a chain that weighs as much as this one, would move `own`.
//
// Leaving `own` out isn't enough. Say that "Reserved." is saved three times, and the text keeps
// two. A rival that has the other two just removes `own`. It only moves `own` if it has fewer than
// two, since one of those that it left out then has to move.
fn may_move(own: Pair, chain: [Pair], pairs: [Pair], choices: [Pair], tries: Int) -> Bool {
  others = choices.filter(it => it.position != own.position)
  kept_count = pairs.count(it => it.shares_saved_words(own))
  to_beat = Score { weight: total_weight(chain), avoided_count: kept_count }
  search = search_choices(pairs, others, to_beat, tries, avoiding: own)

  // A search that gives up costs a rereading, and never saves an approval.
  search.best is not none or not search.is_finished
}
