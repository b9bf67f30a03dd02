// Which paragraphs a revision moves, written from NOTES.md. It tries every choice that there is.
import ../share/wording { ParagraphText, Wording }

// A saved paragraph's words, and those that they become.
type Link = (Wording, ParagraphText)

// `kept` are the positions of the saved paragraphs that are in the text, and `moved` is some of
// them.
data Choice {
  kept: List<Int> = [],
  moved: List<Int> = [],
  last_unmoved: Int = -1,
  cost: (Int, Int) = (0, 0),  // This counts the unchanged ones that are moved, and then the others.
}

// `matched` has the saved position that each of the texts was matched with. Paragraphs with the
// same words can't be told apart, so a choice may exchange them. Returns positions, in order.
pub fn moved_by_any_best_choice(
  saved: [Wording],
  texts: [ParagraphText],
  matched: [Int?],
) -> List<Int> {
  var links = List<Link>()
  for place, found in matched {
    if found is some(position) { links.push((saved[position], texts[place])) }
  }

  choices = every_choice(saved, texts, links, Choice {})
  least = choices.map(it => it.cost).min()
  Set.of(choices.filter(it => it.cost == least).flat_map(it => it.moved)).into_list().sorted()
}

fn every_choice(
  saved: [Wording],
  texts: [ParagraphText],
  links: [Link],
  so_far: Choice,
) -> List<Choice> {
  if links.is_empty() { return [so_far] }
  if links.size > texts.size { return [] }

  var choices = every_choice(saved, texts[1..], links, so_far)
  for position, wording in saved {
    if so_far.kept.has(position) { continue }
    var rest = links.list()
    _ = rest.remove(links.find((wording, texts[0])) else continue)

    var moving = Choice { ..so_far, kept: so_far.kept + [position] }
    if position > so_far.last_unmoved {
      staying = Choice { ..moving, last_unmoved: position }
      choices.append(every_choice(saved, texts[1..], rest, staying))
    }

    moving.moved.push(position)
    if wording == (Wording { text: texts[0] }) { moving.cost.0 += 1 } else { moving.cost.1 += 1 }
    choices.append(every_choice(saved, texts[1..], rest, moving))
  }

  choices
}
