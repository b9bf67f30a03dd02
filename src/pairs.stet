// What the words of each of a revised text's paragraphs make of each saved one.
//
// A "place" counts the text's paragraphs, and a "position" the saved ones, both from 0. Paragraphs
// with the same words are "twins", and so are the pairs that differ only in which twins they have.
import unicode
import ../share/wording { ParagraphText }
import ./dividing { tidied }
import ./document { Paragraph }

// The surer cases come first.
pub type Kinship = unchanged | restored | rewritten | unrelated

// Which words become which. Each side's words go by the first paragraph that has them, so twins
// have the same link.
pub data Link { saved_words: Int, new_words: Int }

// That the text's paragraph at `place` may be the saved one at `position`.
pub data Pair {
  place: Int,
  position: Int,
  kinship: Kinship,
  likeness: Int = 0,   // This is how many of every thousand words in the two are shared.
  link: Link? = none,  // A correction has none, since the author has told it from its twins.
}

pub fn Pair.twins_in(self, pairs: [Pair]) -> Int { pairs.count(it => it.link == @link) }

pub fn Pair.shares_saved_words(self, other: Pair) -> Bool {
  @link?.saved_words == other.link?.saved_words
}

const least_likeness = 500

pub fn every_pair(saved: [Paragraph], texts: [ParagraphText]) -> List<Pair> {
  saved_texts = saved.map(it => tidied(it.wording.text))

  // For each word, this has the positions that use it, and how often each does.
  var uses = Map<Text, List<(Int, Int)>>(), lengths = List<Int>()
  for position, text in saved_texts {
    words = count_words(text)
    lengths.push(words.values().sum())
    for word, count in words { uses.get_or_insert(word, []).push((position, count)) }
  }

  first_places = first_with_same(texts)
  first_positions = first_with_same(
    List.filled_by(saved.size, it => (copy saved_texts[it], saved[it].wording.is_struck))
  )

  var pairs = List<Pair>()
  for place, text in texts {
    words = count_words(text)
    length = words.values().sum()
    var shared = List.filled(saved.size, 0)
    for word, count in words {
      users = uses.get(word) else continue
      for (position, saved_count) in users { shared[position] += min(count, saved_count) }
    }

    for position, paragraph in saved {
      total = length + lengths[position]
      likeness = if total == 0 { 0 } else { 2_000 * shared[position] / total }
      is_same = text == saved_texts[position] or text == paragraph.wording.text
      kinship = kinship_of(is_same, paragraph.wording.is_struck, likeness >= least_likeness)
      link = Link { saved_words: first_positions[position], new_words: first_places[place] }
      pairs.push(Pair { place, position, kinship, likeness, link })
    }
  }

  pairs
}

fn first_with_same<T: Equal>(items: [T]) -> List<Int> {
  items.map(item => Int(items.find(item) else panic("it's one of them")))
}

table kinship_of(is_same: Bool, is_struck: Bool, is_alike: Bool) -> Kinship {
  true  | false | _    => :unchanged
  true  | true  | _    => :restored
  false | false | true => :rewritten
  false | _     | _    => :unrelated
}

fn count_words(text: Str) -> Map<Text, Int> {
  var counts = Map<Text, Int>()
  lowered = unicode.lower(text)
  for word in unicode.split_where(lowered, it => not unicode.is_word_char(it)) {
    if not word.is_empty() { counts.get_or_insert(word, 0) += 1 }
  }

  counts
}
