// Divides a text into paragraphs, for a new document or for a revision.
//
// A single edit can put a blank line inside a paragraph, so in a revision a run of the text's
// pieces may be one saved paragraph. The same pieces may also be paragraphs of their own, or parts
// of another, so the ways of dividing the text are tried side by side.
import calls
import ../share/wording { ParagraphText, Wording, clean_text, max_paragraphs, split_paragraphs }

pub fn divide(text: Str, saved: [Wording]) -> List<ParagraphText> {
  pieces = split_paragraphs(text)
  best = best_division(pieces, saved)
    else fail calls.invalid("Write from 1 to {max_paragraphs} paragraphs.", field: "text")

  var paragraphs = List<ParagraphText>(), start = 0
  for index, end in best.ends {
    checked = ParagraphText.of(pieces[start..end].join("\n\n")) else fail calls.invalid(
      "Paragraph {index + 1} is over 4,000 characters. Divide it with a blank line.",
      field: "text",
    )

    paragraphs.push(checked)
    start = end
  }

  paragraphs
}

// A saved paragraph's words as `divide` gives them back, with plain line ends and blank lines.
pub fn tidied(text: Str) -> Text { split_paragraphs(text).join("\n\n") }

// One way of dividing the pieces so far.
data Division {
  ends: List<Int> = [],
  is_found: List<Bool>,  // This is for each saved paragraph.
  kept_pieces: Int = 0,
  restored_pieces: Int = 0,
  last_kept: Int = -1,
  jumps_back: Int = 0,
  passed_over: Int = 0,
}

// Only this many ends are kept in play, each with this many of its best divisions.
const divisions_tried = 16

// This is none if there are no paragraphs, or too many.
fn best_division(texts: [Text], saved: [Wording]) -> Division? {
  if texts.is_empty() { return none }

  var codes = Map<Text, Int>(), places = Map<List<Int>, List<Int>>()
  pieces = encode(edit codes, texts)
  for place, wording in saved {
    places.get_or_insert(encode(edit codes, split_paragraphs(wording.text)), []).push(place)
  }

  var ending_at = Map<Int, List<Division>>()
  ending_at[0] = [Division { is_found: List.filled(saved.size, false) }]
  for start in 0..pieces.size {
    earlier = ending_at.swap_remove(start) else continue

    // The key is how many pieces the next paragraph takes, and the value is which ones it could be.
    var choices = Map<Int, List<Int>>()
    choices[1] = []
    for run, twins in places {
      if run == pieces[start..min(start + run.size, pieces.size)] { choices[run.size] = twins }
    }

    for size, twins in choices {
      edit rivals = ending_at.get_or_insert(start + size, [])
      for division in earlier {
        if division.ends.size < max_paragraphs { rivals.push(division.then(size, twins, saved)) }
      }

      rivals.sort_by(it => (-it.kept_pieces, -it.restored_pieces, it.jumps_back, it.passed_over))
      rivals.truncate(divisions_tried)
      if rivals.is_empty() { _ = ending_at.swap_remove(start + size) }
    }

    by_promise = ending_at.map((end, rivals) => (rivals[0].doubts(end), end)).sorted()
    for rank, (_, end) in by_promise {
      if rank >= divisions_tried { _ = ending_at.swap_remove(end) }
    }
  }

  (try ending_at.get(pieces.size)).first()
}

// Runs of numbers are much quicker to compare than runs of texts.
fn encode(edit codes: Map<Text, Int>, pieces: [Text]) -> List<Int> {
  pieces.map(piece => {
    unused = codes.size
    codes.get_or_insert(piece, unused)
  })
}

// Unlike what a division has found, these can be compared between two that end in different places.
fn Division.doubts(self, end: Int) -> (Int, Int, Int, Int) {
  (end - @kept_pieces - @restored_pieces, @jumps_back, @passed_over, @restored_pieces)
}

// Adds a paragraph of `size` pieces, whose words are saved at each of the places in `twins`.
fn Division.then(self, size: Int, twins: [Int], saved: [Wording]) -> Division {
  var next = copy self
  next.ends.push((@ends.last() else 0) + size)
  free = twins.filter(it => not @is_found[it])
  place = free.min_by(it => (saved[it].is_struck, it < @last_kept, it)) else return next

  next.is_found[place] = true
  if saved[place].is_struck {
    next.restored_pieces += size
  } else {
    next.kept_pieces += size
    next.last_kept = place
    if place < @last_kept {
      next.jumps_back += 1
    } else {
      next.passed_over += saved[@last_kept + 1..place].count(it => not it.is_struck)
    }
  }

  next
}
