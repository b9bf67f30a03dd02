// Where struck paragraphs go when the rest are put in a new order, by a revision or by taking one
// back.
import ../share/wording { Wording }
import ./document { Paragraph }

// What becomes of one of the saved paragraphs.
pub type Fate = unmoved | moved | struck | deleted

// Adds the struck paragraphs to those that are `arranged`. Each follows the nearest unmoved one
// that was above it, or else comes first. `fates` has one for each of the `saved` paragraphs.
pub fn with_struck(
  take arranged: List<Paragraph>,
  saved: [Paragraph],
  fates: [Fate],
) -> List<Paragraph> {
  claim every paragraph in arranged { result.has(paragraph) }

  var struck_after = Map<Int?, List<Paragraph>>(), anchor_id: Int? = none
  for position, paragraph in saved {
    match fates[position] {
      :unmoved => anchor_id = paragraph.id
      :struck => {
        wording = Wording { ..paragraph.wording, is_struck: true }
        struck_after.get_or_insert(anchor_id, []).push(Paragraph { ..paragraph, wording })
      }
      :moved | :deleted => {}
    }
  }

  var paragraphs = struck_after.swap_remove(none) else []
  for paragraph in take arranged {
    following = struck_after.swap_remove(paragraph.id) else []
    paragraphs.push(paragraph)
    paragraphs.append(following)
  }

  paragraphs
}
