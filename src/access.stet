// Who may see and do what. Queries and mutations get their documents from these functions, and
// don't test the user themselves.
import calls
import server/backend { User }
import server/private_rows
import server/store
import ../share/events { Action }
import ./document { Address, Document }
import ./state { Event, State }

// A stranger gets the same answer whether or not the document exists.
const no_such_document = "That document doesn't exist, or you aren't one of its reviewers."

pub fn address(db: State, user: User) -> Address {
  db.address_of(user.id) else fail calls.forbidden("Your account has been removed.")
}

pub spec fn takes_part(db: State, user: User, id: Str) -> Bool {
  db.document(id) is some(saved)
    and db.address_of(user.id) is some(caller)
    and (caller == saved.author or saved.reviewers.has(caller))
}

pub fn readable(db: State, user: User, id: Str) -> Document {
  claim if succeeds {
    db.address_of(user.id) is some(caller)
      and (caller == result.author or result.reviewers.has(caller))
  }

  claim succeeds == takes_part(db, user, id)
  claim if succeeds { db.document(id) is some(found) and identical(found, result) }

  person = address(db, user)  // This comes first, since its refusal is a different one.
  stored = db.documents.get(id) else fail calls.not_found(no_such_document)
  saved = stored.read(private_rows.read_as(id)) else fail calls.not_found(no_such_document)
  if not saved.includes(person) { fail calls.not_found(no_such_document) }
  saved
}

// The documents that the user writes or reviews, newest first.
pub fn document_ids(db: State, user: User) -> List<Text> {
  claim if succeeds {
    every id: Text {
      if takes_part(db, user, id) { result.has(id) }
    }
  }

  db.documents.all_with_key(it => it.person, address(db, user)).reversed().keys()
}

pub fn authored(db: State, user: User, id: Str) -> Document {
  saved = readable(db, user, id)
  if saved.author != address(db, user) {
    fail calls.forbidden("Only the document's author can do that.")
  }

  saved
}

pub fn editable(db: State, user: User, id: Str) -> Document {
  saved = authored(db, user, id)
  if saved.accepted_at is not none {
    fail calls.invalid("This document has been accepted. Reopen it to make changes.")
  }

  saved
}

pub fn reviewable(db: State, user: User, id: Str) -> Document {
  saved = readable(db, user, id)
  if not saved.reviewers.has(address(db, user)) {
    fail calls.forbidden("Only the document's reviewers can do that.")
  }

  if saved.accepted_at is not none {
    fail calls.invalid("This document has been accepted, so its review is over.")
  }

  saved
}

// The latest milestone in a document's history, with its place there. Only the author is told it.
pub fn last_milestone(db: State, user: User, id: Str) -> (Int, Action)? {
  claim if result is some((number, action)) {
    db.document(id) is some(saved)
      and db.address_of(user.id) == saved.author
      and db.action_at(id, number) == action
      and is_last_milestone(db, id, number)
  }

  claim before private_rows.read_as(owner) { owner == id }

  reader = private_rows.read_as(id)
  author = try try db.documents.read(id, stored => stored.read(reader)?.author)
  if db.address_of(user.id) != author { return none }

  for number in reverse 0..db.history.count_under(id) {
    stored = db.history.get((id, number)) else continue
    event = stored.read(reader) else continue
    if event.action.is_milestone() { return (number, event.action) }
  }

  none
}

pub spec fn is_last_milestone(db: State, id: Str, number: Int) -> Bool {
  db.action_at(id, number)?.is_milestone() == true
    and every later in number + 1..db.history.count_in(:under(id)) {
      db.action_at(id, later)?.is_milestone() != true
    }
}

const events_per_page = 100
const changes_per_page = 200

// One page of a document's events, newest first, each with its place in the history.
pub fn events(
  db: State,
  user: User,
  id: Str,
  paragraph_id: Int?,
  cursor: Str,
) -> store.Page<(Int, Event)> {
  claim if succeeds { readable(user: user, id: id) returned _ }
  claim before private_rows.read_as(owner) { owner == id }

  saved = readable(db, user, id)
  reader = private_rows.read_as(id)

  // One revision can quote the whole document twice, so a page of long ones ends early.
  var size = events_per_page
  if paragraph_id is none {
    counts = db.history.all().under(id).reversed().page(cursor, size, (_, stored) => {
      some(match stored.read(reader)?.action {
        some(:revised(_, changes) | :taken_back(changes)) => changes.size
        else => 0
      })
    })

    var total = 0
    for index, count in counts.items {
      total += count
      if total >= changes_per_page {
        size = index + 1
        break
      }
    }
  }

  db.history.all().under(id).reversed().page(cursor, size, (key, stored) => {
    some((key.1, try part_about(try stored.read(reader), saved, paragraph_id)))
  })
}

fn part_about(event: Event, saved: Document, paragraph_id: Int?) -> Event? {
  if paragraph_id is none or event.paragraph_id.map(it => saved.latest_id(it)) == paragraph_id {
    return event
  }

  (:revised(_, changes) | :taken_back(changes)) = event.action else return none
  change = try changes.first_where(it => saved.latest_id(it.paragraph_id) == paragraph_id)
  action: Action = if event.action is :revised(note, _) {
    :revised(note, [change])
  } else {
    :taken_back([change])
  }

  Event { by: event.by, at: event.at, action, paragraph_id }
}
