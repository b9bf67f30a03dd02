// Who did what to a document, newest first.
import server/backend { User }
import server/store
import ../share/events { Action }
import ./access
import ./document { Document }
import ./participants { Participant, participant }
import ./state { Event, State }

// `paragraphs` has the numbers that they have now, and so leaves out one that has been deleted.
pub data Entry { key id: Int, by: Participant, at: Moment, action: Action, paragraphs: List<Int> }

// `next` is the cursor for the older entries, if there are any.
pub data HistoryPage { entries: List<Entry>, next: Text? }

// With a `paragraph_id`, this gives only what was done to that paragraph.
export query page(
  user: User,
  db: State,
  id: Text,
  paragraph_id: Int?,
  cursor: Text,
) -> HistoryPage {
  saved = access.readable(db, user, id)
  found = events(db, user, id, saved, paragraph_id, cursor)

  var entries = List<Entry>()
  for (number, event) in found.items {
    var entry = Entry {
      id: number,
      by: participant(db, saved, event.by),
      at: event.at,
      action: event.action,
      paragraphs: [],
    }

    if event.paragraph_id is some(about)
        and saved.position_of(saved.latest_id(about)) is some(position) {
      entry.paragraphs.push(position + 1)
    }

    add_older(edit entries, entry)
  }

  HistoryPage { entries, next: found.next }
}

const events_per_page = 100
const changes_per_page = 200

// The events that a page is made from, each with its place in the history.
pub fn events(
  db: State,
  user: User,
  id: Str,
  saved: Document,
  paragraph_id: Int?,
  cursor: Str,
) -> store.Page<(Int, Event)> {
  if paragraph_id is some(about) {
    return access.events(db, user, id, cursor, events_per_page, (number, event) => {
      some((number, try part_about(event, saved, about)))
    })
  }

  size = page_size(db, user, id, cursor)
  access.events(db, user, id, cursor, size, (number, event) => some((number, copy event)))
}

// One revision can quote the whole document twice, so a page of long ones ends early.
fn page_size(db: State, user: User, id: Str, cursor: Str) -> Int {
  counts = access.events(db, user, id, cursor, events_per_page, (_, event) => {
    some(event.action.changes().size)
  })

  var total = 0
  for index, count in counts.items {
    total += count
    if total >= changes_per_page { return index + 1 }
  }

  events_per_page
}

// Of an event that changed many paragraphs, this keeps just the change to this one.
fn part_about(event: Event, saved: Document, paragraph_id: Int) -> Event? {
  if event.paragraph_id.map(it => saved.latest_id(it)) == paragraph_id { return event }

  changes = event.action.changes()
  change = try changes.first_where(it => saved.latest_id(it.paragraph_id) == paragraph_id)
  Event { by: event.by, at: event.at, action: event.action.narrowed_to(change), paragraph_id }
}

// The approvals that someone gives in one sitting share an entry.
fn add_older(edit entries: List<Entry>, take older: Entry) {
  if entries.last() is some(newer)
      and is_approval(newer)
      and is_approval(older)
      and newer.by == older.by
      and newer.at - older.at < 30m {
    edit merged = entries[entries.size - 1].paragraphs
    merged.extend(older.paragraphs.filter(it => not merged.has(it)))
    merged.sort()
  } else {
    entries.push(older)
  }
}

fn is_approval(entry: Entry) -> Bool { entry.action is :judged(:approval) }
