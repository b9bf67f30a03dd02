// How a document's paragraphs differ after a change to many at once, and whether that's allowed.
// Revising and taking back share this.
import ../share/events { Change, Numbered }
import ./document { Document, Paragraph }
import ./rules

// The changes are in the new order, with any deletions last.
pub fn changes_between(earlier: [Paragraph], later: [Paragraph]) -> List<Change> {
  claim are_the_changes(result, earlier, later)

  var changes = List<Change>()
  for place, now in later {
    if earlier.has(now) { continue }
    position = earlier.find_where(it => it.id == now.id)
    changes.push(Change {
      paragraph_id: now.id,
      was: position.map(it => Numbered { number: it + 1, wording: earlier[it].wording }),
      now: Numbered { number: place + 1, wording: now.wording },
      is_moved: position is some(at) and earlier[at].move_count != now.move_count,
    })
  }

  for position, was in earlier {
    if later.any(it => it.id == was.id) { continue }
    changes.push(Change {
      paragraph_id: was.id,
      was: Numbered { number: position + 1, wording: was.wording },
      now: none,
      is_moved: false,
    })
  }

  changes
}

// Whether `now` keeps the rules about ids, moves and what may be relied on.
pub fn is_safe(was: Document, now: Document) -> Bool {
  update = rules.Update { by: none, was, now }
  now.has_sound_ids()
    and rules.gives_new_ids(update)
    and rules.keeps_moves(update)
    and rules.keeps_what_is_relied_on(update)
    and counts_every_move(was.paragraphs, now.paragraphs)
}

// The paragraphs whose moves haven't gone up are in the order that they were.
fn counts_every_move(earlier: [Paragraph], later: [Paragraph]) -> Bool {
  claim if result and earlier.all_distinct(it => it.id) { moves_when_reordered(earlier, later) }

  var last = -1
  for now in later {
    position = earlier.find_where(it => it.id == now.id) else continue
    if now.move_count > earlier[position].move_count { continue }
    if position <= last { return false }
    last = position
  }

  true
}

// ## What the claims above mean

// Each paragraph that's new, different or gone is listed, and all that's listed is true.
pub spec fn are_the_changes(listed: [Change], earlier: [Paragraph], later: [Paragraph]) -> Bool {
  (every now in later {
    earlier.has(now) or listed.any(it => it.paragraph_id == now.id)
  })
    and (every was in earlier {
      later.any(it => it.id == was.id) or listed.any(it => it.paragraph_id == was.id)
    })
    and every change in listed { is_true_of(change, earlier, later) }
}

spec fn is_true_of(change: Change, earlier: [Paragraph], later: [Paragraph]) -> Bool {
  locates(change.was, change.paragraph_id, earlier)
    and locates(change.now, change.paragraph_id, later)
    and (if change.now is some(now) { not earlier.has(later[now.number - 1]) })
    and change.is_moved
      == (change.was is some(was)
        and change.now is some(now)
        and earlier[was.number - 1].move_count != later[now.number - 1].move_count)
}

spec fn locates(shown: Numbered?, id: Int, paragraphs: [Paragraph]) -> Bool {
  if shown is some(found) {
    1 <= found.number <= paragraphs.size
      and paragraphs[found.number - 1].id == id
      and paragraphs[found.number - 1].wording == found.wording
  } else {
    every paragraph in paragraphs { paragraph.id != id }
  }
}

// Of any two paragraphs that have changed order, one has had a move counted.
pub spec fn moves_when_reordered(earlier: [Paragraph], later: [Paragraph]) -> Bool {
  every second in 0..later.size {
    every first in 0..second {
      every below in 0..earlier.size {
        every above in 0..below {
          if later[first].id == earlier[below].id and later[second].id == earlier[above].id {
            later[first].move_count > earlier[below].move_count
              or later[second].move_count > earlier[above].move_count
          }
        }
      }
    }
  }
}
