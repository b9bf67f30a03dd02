// What taking back a revision makes of a document's paragraphs. It works from the changes that the
// history has for the revision, so no copy of the earlier text is saved.
import calls
import ../share/events { Change }
import ../share/wording { Wording, max_paragraphs }
import ./differences { are_the_changes, is_safe, moves_when_reordered }
import ./document { Document, Paragraph }
import ./striking { Fate, with_struck }

// `changes` are those of the revision that left the document with these paragraphs.
pub fn undone(saved: Document, changes: [Change]) -> Document {
  claim if succeeds {
    Document { paragraphs, next_paragraph_id, later_ids, .. } = result
    identical(result, Document { ..saved, paragraphs, next_paragraph_id, later_ids })
      and is_safe(saved, result)
  }

  claim if succeeds {
    every first: List<Paragraph> {
      if led_to(first, changes, saved.paragraphs) {
        goes_back_to(first, saved.paragraphs, result.paragraphs)
      }
    }
  }

  earlier = paragraphs_before(saved.paragraphs, changes)
  var restored = List<Paragraph>(), next_id = saved.next_paragraph_id
  var later_ids = copy saved.later_ids
  for done, was in earlier {
    invariant every kept in earlier[..done] {
      saved.position_of(kept.id) is none or restored.has(kept)
    }

    if saved.position_of(was.id) is none {
      // The revision deleted it, and an id is never given again.
      restored.push(Paragraph { id: next_id, wording: was.wording })
      for former, latest in saved.later_ids {
        if latest == was.id { later_ids[former] = next_id }
      }

      later_ids[was.id] = next_id
      next_id += 1
    } else {
      restored.push(was)
    }
  }

  fates = saved.paragraphs.map(it => fate_of(it, saved, changes))
  paragraphs = with_struck(restored, saved.paragraphs, fates)
  if paragraphs.size > max_paragraphs {
    fail calls.invalid(
      "Nothing was taken back, since that would make {paragraphs.size} paragraphs, counting those that are struck out. A document can have up to {max_paragraphs}."
    )
  }

  now = Document { ..saved, paragraphs, next_paragraph_id: next_id, later_ids }
  if not is_safe(saved, now) or clean_wordings(now.paragraphs) != clean_wordings(earlier) {
    panic("taking back follows the earlier text and the rules")
  }

  prove every first: List<Paragraph> {
    if led_to(first, changes, saved.paragraphs) {
      earlier.map(it => it.wording) == first.map(it => it.wording)
    }
  }

  now
}

// The paragraphs that `changes` were made to, except that moving back counts as another move.
fn paragraphs_before(later: [Paragraph], changes: [Change]) -> List<Paragraph> {
  claim every first: List<Paragraph> {
    if led_to(first, changes, later) { result.size == first.size and begins(result, first, later) }
  }

  var earlier = List<Paragraph>(), place = 0
  loop {
    invariant 0 <= place <= later.size
    invariant every first: List<Paragraph> {
      if led_to(first, changes, later) {
        begins(earlier, first, later) and has_passed(first, earlier.size, later, place)
      }
    }

    if changes.first_where(it => it.was?.number == earlier.size + 1) is some(change)
        and change.was is some(was) {
      moves = later.first_where(it => it.id == change.paragraph_id)?.move_count else 0
      earlier.push(Paragraph {
        id: change.paragraph_id,
        wording: was.wording,
        move_count: if change.is_moved { moves + 1 } else { moves },
      })
    } else {
      // The others kept their order, so they fill the gaps.
      prove every first: List<Paragraph> {
        if led_to(first, changes, later) and earlier.size < first.size {
          any to in place..later.size {
            later[to] == first[earlier.size] and change_to(later[to], changes) is none
          }
        }
      }

      place += later[place..].find_where(it => change_to(it, changes) is none) else return earlier
      earlier.push(later[place])
      place += 1
    }
  }
}

// An added paragraph that may be relied on is only struck out.
fn fate_of(paragraph: Paragraph, saved: Document, changes: [Change]) -> Fate {
  change = change_to(paragraph, changes) else return :unmoved
  if change.was is not none {
    return if change.is_moved { :moved } else { :unmoved }
  }

  if saved.may_be_relied_on(paragraph.id) { :struck } else { :deleted }
}

fn change_to(paragraph: Paragraph, changes: [Change]) -> read Change? {
  from changes

  changes.first_where(it => it.paragraph_id == paragraph.id)
}

fn clean_wordings(paragraphs: [Paragraph]) -> List<Wording> {
  paragraphs.map(it => it.wording).filter(it => not it.is_struck)
}

// ## What the claims above mean

// A revision made `later` of `first`, and these were its changes.
pub spec fn led_to(first: [Paragraph], changes: [Change], later: [Paragraph]) -> Bool {
  first.all_distinct(it => it.id)
    and later.all_distinct(it => it.id)
    and are_the_changes(changes, first, later)
    and moves_when_reordered(first, later)
}

// The clean text is as it first was. A paragraph that the revision neither moved nor deleted is
// just as it was too, so any verdict that counted for it then counts again.
pub spec fn goes_back_to(first: [Paragraph], revised: [Paragraph], now: [Paragraph]) -> Bool {
  now.map(it => it.wording).filter(it => not it.is_struck)
      == first.map(it => it.wording).filter(it => not it.is_struck)
    and every was in first {
      if stayed(was, revised) { now.has(was) }
    }
}

spec fn stayed(was: Paragraph, later: [Paragraph]) -> Bool {
  any now in later { now.id == was.id and now.move_count == was.move_count }
}

spec fn begins(found: [Paragraph], first: [Paragraph], later: [Paragraph]) -> Bool {
  found.size <= first.size and every at in 0..found.size {
    found[at].wording == first[at].wording
      and if stayed(first[at], later) { found[at] == first[at] }
  }
}

// The unchanged paragraphs among the first `count` are just those that are now before `place`.
spec fn has_passed(first: [Paragraph], count: Int, later: [Paragraph], place: Int) -> Bool {
  every from in 0..first.size {
    every to in 0..later.size {
      if first[from] == later[to] { (from < count) == (to < place) }
    }
  }
}
