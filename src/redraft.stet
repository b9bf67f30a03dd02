// What a revised text makes of a document's paragraphs.
import calls
import ../share/events { Change, Numbered }
import ../share/wording { ParagraphText, Wording, max_paragraphs }
import ./dividing { divide, tidied }
import ./document { Document, Paragraph }
import ./matching { Correction, Origin, find_origins }
import ./rules

// A text's paragraphs, and which saved one each of them is.
pub data Redraft { texts: List<ParagraphText>, origins: List<Origin?> }

pub fn Redraft.new(saved: [Paragraph], text: Str, corrections: [Correction]) -> Redraft {
  texts = divide(text, saved.map(it => it.wording))
  Redraft { origins: find_origins(saved, texts, corrections), texts }
}

fn Redraft.origin_at(self, position: Int) -> Origin? {
  try @origins.first_where(it => it?.position == position)
}

// All that a revision's outcome takes from the document. So while this is as it was at the preview,
// the same text makes the same changes. Verdicts matter only through `deleted_ids`.
pub data Basis { paragraphs: List<Paragraph>, next_paragraph_id: Int, deleted_ids: List<Int> }

pub fn Redraft.basis_in(self, saved: Document) -> Basis {
  claim result.paragraphs == saved.paragraphs

  var deleted_ids = List<Int>()
  for position, paragraph in saved.paragraphs {
    if @origin_at(position) is none and not saved.may_be_relied_on(paragraph.id) {
      deleted_ids.push(paragraph.id)
    }
  }

  Basis { paragraphs: saved.paragraphs, next_paragraph_id: saved.next_paragraph_id, deleted_ids }
}

pub fn Redraft.applied_to(self, saved: Document) -> Document {
  claim if succeeds {
    result.paragraphs == @laid_over(@basis_in(saved)) and reads_as(result.paragraphs, @texts)
  }

  claim if succeeds {
    Document { paragraphs, next_paragraph_id, .. } = result
    identical(result, Document { ..saved, paragraphs, next_paragraph_id })
      and is_safe(saved, result)
  }

  revised = Document {
    ..saved,
    paragraphs: @laid_over(@basis_in(saved)),
    next_paragraph_id: saved.next_paragraph_id + @origins.count(it => it is none),
  }

  if revised.paragraphs.size > max_paragraphs {
    fail calls.invalid(
      "That makes {revised.paragraphs.size} paragraphs, counting those that are struck out. A document can have up to {max_paragraphs}.",
      field: "text",
    )
  }

  // The searches that led here aren't proved, so their answer is checked.
  if not is_safe(saved, revised) or not reads_as(revised.paragraphs, @texts) {
    panic("a revision follows its text and the rules")
  }

  revised
}

pub fn Redraft.laid_over(self, basis: Basis) -> List<Paragraph> {
  // Each struck paragraph follows the nearest of the text's paragraphs above it that hasn't moved.
  var struck_after = Map<Int?, List<Paragraph>>(), anchor: Int? = none
  for position, paragraph in basis.paragraphs {
    if @origin_at(position) is some(origin) {
      if not origin.is_moved { anchor = position }
    } else if not basis.deleted_ids.has(paragraph.id) {
      wording = Wording { ..paragraph.wording, is_struck: true }
      struck_after.get_or_insert(anchor, []).push(Paragraph { ..paragraph, wording })
    }
  }

  var paragraphs = struck_after.swap_remove(none) else [], next_id = basis.next_paragraph_id
  for place, text in @texts {
    if @origins[place] is some(origin) {
      was = basis.paragraphs[origin.position]
      paragraphs.push(Paragraph {
        id: was.id,
        wording: Wording { text: if has_words(was, text) { was.wording.text } else { text } },
        move_count: if origin.is_moved { was.move_count + 1 } else { was.move_count },
      })

      paragraphs.append(struck_after.swap_remove(origin.position) else [])
    } else {
      paragraphs.push(Paragraph { id: next_id, wording: Wording { text } })
      next_id += 1
    }
  }

  paragraphs
}

// The changes are in the new order, with any deletions last.
pub fn changes_between(earlier: [Paragraph], later: [Paragraph]) -> List<Change> {
  claim are_the_changes(result, earlier, later)

  var changes = List<Change>()
  for place, now in later {
    if earlier.has(now) { continue }
    position = earlier.find_where(it => it.id == now.id)
    changes.push(Change {
      paragraph_id: now.id,
      was: position.map(it => Numbered { number: it + 1, wording: earlier[it].wording }),
      now: Numbered { number: place + 1, wording: now.wording },
      is_moved: position is some(at) and earlier[at].move_count != now.move_count,
    })
  }

  for position, was in earlier {
    if later.any(it => it.id == was.id) { continue }
    changes.push(Change {
      paragraph_id: was.id,
      was: Numbered { number: position + 1, wording: was.wording },
      now: none,
      is_moved: false,
    })
  }

  changes
}

// ## The checks

pub fn is_safe(was: Document, now: Document) -> Bool {
  change = rules.Change { by: none, was, now }
  now.has_sound_ids()
    and rules.gives_new_ids(change)
    and rules.keeps_moves(change)
    and rules.keeps_what_is_relied_on(change)
    and counts_every_move(was.paragraphs, now.paragraphs)
}

// The paragraphs whose moves haven't gone up are in the order that they were.
fn counts_every_move(earlier: [Paragraph], later: [Paragraph]) -> Bool {
  claim if result and earlier.all_distinct(it => it.id) { moves_when_reordered(earlier, later) }

  var last = -1
  for now in later {
    position = earlier.find_where(it => it.id == now.id) else continue
    if now.move_count > earlier[position].move_count { continue }
    if position <= last { return false }
    last = position
  }

  true
}

pub fn reads_as(paragraphs: [Paragraph], texts: [ParagraphText]) -> Bool {
  clean = paragraphs.filter(it => not it.wording.is_struck)
  if clean.size != texts.size { return false }
  for place, text in texts {
    if not has_words(clean[place], text) { return false }
  }

  true
}

fn has_words(paragraph: Paragraph, text: Str) -> Bool {
  paragraph.wording.text == text or tidied(paragraph.wording.text) == text
}

// ## What the claims above mean

// Each paragraph that's new, different or gone is listed, and all that's listed is true.
pub spec fn are_the_changes(listed: [Change], earlier: [Paragraph], later: [Paragraph]) -> Bool {
  (every now in later {
    earlier.has(now) or listed.any(it => it.paragraph_id == now.id)
  })
    and (every was in earlier {
      later.any(it => it.id == was.id) or listed.any(it => it.paragraph_id == was.id)
    })
    and every change in listed { is_true_of(change, earlier, later) }
}

spec fn is_true_of(change: Change, earlier: [Paragraph], later: [Paragraph]) -> Bool {
  locates(change.was, change.paragraph_id, earlier)
    and locates(change.now, change.paragraph_id, later)
    and (if change.now is some(now) { not earlier.has(later[now.number - 1]) })
    and change.is_moved
      == (change.was is some(was)
        and change.now is some(now)
        and earlier[was.number - 1].move_count != later[now.number - 1].move_count)
}

spec fn locates(shown: Numbered?, id: Int, paragraphs: [Paragraph]) -> Bool {
  if shown is some(found) {
    1 <= found.number <= paragraphs.size
      and paragraphs[found.number - 1].id == id
      and paragraphs[found.number - 1].wording == found.wording
  } else {
    every paragraph in paragraphs { paragraph.id != id }
  }
}

// Of any two paragraphs that have changed order, one has had a move counted.
pub spec fn moves_when_reordered(earlier: [Paragraph], later: [Paragraph]) -> Bool {
  every second in 0..later.size {
    every first in 0..second {
      every below in 0..earlier.size {
        every above in 0..below {
          if later[first].id == earlier[below].id and later[second].id == earlier[above].id {
            later[first].move_count > earlier[below].move_count
              or later[second].move_count > earlier[above].move_count
          }
        }
      }
    }
  }
}
