// What taking back a revision makes of a document's paragraphs. It works from the changes that the
// history has for the revision, so no copy of the earlier text is saved.
import calls
import ../share/events { Change }
import ../share/wording { Wording, max_paragraphs }
import ./document { Document, Paragraph }
import ./redraft { is_safe }

// `changes` are those of the revision that left the document with these paragraphs.
pub fn undone(saved: Document, changes: [Change]) -> Document {
  earlier = paragraphs_before(saved.paragraphs, changes)
  var struck_after = additions_that_stay(saved, changes)
  var paragraphs = struck_after.swap_remove(none) else [], next_id = saved.next_paragraph_id
  var later_ids = copy saved.later_ids
  for was in earlier {
    if saved.position_of(was.id) is none {
      // The revision deleted it, and an id is never given again.
      paragraphs.push(Paragraph { id: next_id, wording: was.wording })
      for former, latest in saved.later_ids {
        if latest == was.id { later_ids[former] = next_id }
      }

      later_ids[was.id] = next_id
      next_id += 1
    } else {
      paragraphs.push(was)
      paragraphs.append(struck_after.swap_remove(was.id) else [])
    }
  }

  if paragraphs.size > max_paragraphs {
    fail calls.invalid(
      "Nothing was taken back, since that would make {paragraphs.size} paragraphs, counting those that are struck out. A document can have up to {max_paragraphs}."
    )
  }

  now = Document { ..saved, paragraphs, next_paragraph_id: next_id, later_ids }
  if not is_safe(saved, now) or clean_wordings(now.paragraphs) != clean_wordings(earlier) {
    panic("taking back follows the earlier text and the rules")
  }

  now
}

// The paragraphs that `changes` were made to, except that moving back counts as another move.
fn paragraphs_before(later: [Paragraph], changes: [Change]) -> List<Paragraph> {
  var earlier = List<Paragraph>(), place = 0
  loop {
    if changes.first_where(it => it.was?.number == earlier.size + 1) is some(change)
        and change.was is some(was) {
      moves = later.first_where(it => it.id == change.paragraph_id)?.move_count else 0
      earlier.push(Paragraph {
        id: change.paragraph_id,
        wording: was.wording,
        move_count: if change.is_moved { moves + 1 } else { moves },
      })
    } else {
      // The others kept their order, so they fill the gaps.
      place += later[place..].find_where(it => change_to(it, changes) is none) else return earlier
      earlier.push(later[place])
      place += 1
    }
  }
}

// An added paragraph that may be relied on is only struck out. The key is the id of the nearest one
// above it that's neither added nor moved.
fn additions_that_stay(saved: Document, changes: [Change]) -> Map<Int?, List<Paragraph>> {
  var struck_after = Map<Int?, List<Paragraph>>(), anchor: Int? = none
  for paragraph in saved.paragraphs {
    change = change_to(paragraph, changes)
    if change is none or change?.was is not none {
      if change?.is_moved != true { anchor = paragraph.id }
    } else if saved.may_be_relied_on(paragraph.id) {
      wording = Wording { ..paragraph.wording, is_struck: true }
      struck_after.get_or_insert(anchor, []).push(Paragraph { ..paragraph, wording })
    }
  }

  struck_after
}

fn change_to(paragraph: Paragraph, changes: [Change]) -> read Change? {
  from changes

  changes.first_where(it => it.paragraph_id == paragraph.id)
}

fn clean_wordings(paragraphs: [Paragraph]) -> List<Wording> {
  paragraphs.map(it => it.wording).filter(it => not it.is_struck)
}
