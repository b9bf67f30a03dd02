// Who did what to a document, newest first.
import server/backend { User }
import ../share/events { Action }
import ./access
import ./participants { Participant, participant }
import ./state { State }

// `paragraphs` has the numbers that they have now, and so leaves out one that has been deleted.
pub data Entry { key id: Int, by: Participant, at: Moment, action: Action, paragraphs: List<Int> }

// `next` is the cursor for the older entries, if there are any.
pub data HistoryPage { entries: List<Entry>, next: Text? }

// With a `paragraph_id`, this gives only what was done to that paragraph.
export query page(
  user: User,
  db: State,
  id: Text,
  paragraph_id: Int?,
  cursor: Text,
) -> HistoryPage {
  saved = access.readable(db, user, id)
  found = access.events(db, user, id, paragraph_id, cursor)

  var entries = List<Entry>()
  for (number, event) in found.items {
    var entry = Entry {
      id: number,
      by: participant(db, saved, event.by),
      at: event.at,
      action: event.action,
      paragraphs: [],
    }

    if event.paragraph_id is some(about)
        and saved.position_of(saved.latest_id(about)) is some(position) {
      entry.paragraphs.push(position + 1)
    }

    add_older(edit entries, entry)
  }

  HistoryPage { entries, next: found.next }
}

// The approvals that someone gives in one sitting share an entry.
fn add_older(edit entries: List<Entry>, take older: Entry) {
  if entries.last() is some(newer)
      and is_approval(newer)
      and is_approval(older)
      and newer.by == older.by
      and newer.at - older.at < 30m {
    edit merged = entries[entries.size - 1].paragraphs
    merged.extend(older.paragraphs.filter(it => not merged.has(it)))
    merged.sort()
  } else {
    entries.push(older)
  }
}

fn is_approval(entry: Entry) -> Bool { entry.action is :judged(:approval) }
