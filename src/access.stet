// Who may see and do what. Queries and mutations get their documents from these functions, and
// don't test the user themselves.
import calls
import server/backend { User }
import server/private_rows
import server/store
import ../share/events { Action }
import ./document { Address, Document }
import ./state { Event, State }

// A stranger gets the same answer whether or not the document exists.
const no_such_document = "That document doesn't exist, or you aren't one of its reviewers."

pub fn address(db: State, user: User) -> Address {
  db.address_of(user.id) else fail calls.forbidden("Your account has been removed.")
}

pub spec fn takes_part(db: State, user: User, id: Str) -> Bool {
  db.document(id) is some(saved)
    and db.address_of(user.id) is some(caller)
    and (caller == saved.author or saved.reviewers.has(caller))
}

pub fn readable(db: State, user: User, id: Str) -> Document {
  claim if succeeds {
    db.address_of(user.id) is some(caller)
      and (caller == result.author or result.reviewers.has(caller))
  }

  claim succeeds == takes_part(db, user, id)
  claim if succeeds { db.document(id) is some(found) and identical(found, result) }

  person = address(db, user)  // This comes first, since its refusal is a different one.
  stored = db.documents.get(id) else fail calls.not_found(no_such_document)
  saved = stored.read(private_rows.read_as(id)) else fail calls.not_found(no_such_document)
  if not saved.includes(person) { fail calls.not_found(no_such_document) }
  saved
}

// The documents that the user writes or reviews, newest first.
pub fn document_ids(db: State, user: User) -> List<Text> {
  claim if succeeds {
    every id: Text {
      if takes_part(db, user, id) { result.has(id) }
    }
  }

  db.documents.all_with_key(it => it.person, address(db, user)).reversed().keys()
}

pub fn authored(db: State, user: User, id: Str) -> Document {
  saved = readable(db, user, id)
  if saved.author != address(db, user) {
    fail calls.forbidden("Only the document's author can do that.")
  }

  saved
}

pub fn editable(db: State, user: User, id: Str) -> Document {
  saved = authored(db, user, id)
  if saved.accepted_at is not none {
    fail calls.invalid("This document has been accepted. Reopen it to make changes.")
  }

  saved
}

pub fn reviewable(db: State, user: User, id: Str) -> Document {
  saved = readable(db, user, id)
  if not saved.reviewers.has(address(db, user)) {
    fail calls.forbidden("Only the document's reviewers can do that.")
  }

  if saved.accepted_at is not none {
    fail calls.invalid("This document has been accepted, so its review is over.")
  }

  saved
}

// The latest milestone in a document's history, with its place there. Only the author is told it.
pub fn last_milestone(db: State, user: User, id: Str) -> (Int, Action)? {
  claim if result is some((number, action)) {
    db.document(id) is some(saved)
      and db.address_of(user.id) == saved.author
      and db.action_at(id, number) == action
      and is_last_milestone(db, id, number)
  }

  claim before private_rows.read_as(owner) { owner == id }

  reader = private_rows.read_as(id)
  author = try try db.documents.read(id, stored => stored.read(reader)?.author)
  if db.address_of(user.id) != author { return none }

  for number in reverse 0..db.history.count_under(id) {
    stored = db.history.get((id, number)) else continue
    event = stored.read(reader) else continue
    if event.action.is_milestone() { return (number, event.action) }
  }

  none
}

pub spec fn is_last_milestone(db: State, id: Str, number: Int) -> Bool {
  db.action_at(id, number)?.is_milestone() == true
    and every later in number + 1..db.history.count_in(:under(id)) {
      db.action_at(id, later)?.is_milestone() != true
    }
}

// Up to `size` of a document's events, newest first. `to_item` is given each with its place in the
// history, and returns none to leave it out.
pub fn events<Item: Owned>(
  db: State,
  user: User,
  id: Str,
  cursor: Str,
  size: Int,
  to_item: fn(Int, Event) -> Item?,
) -> store.Page<Item> {
  claim if succeeds { takes_part(db, user, id) }
  claim before private_rows.read_as(owner) { owner == id }

  // `readable` would copy the whole document.
  (person, reader) = (address(db, user), private_rows.read_as(id))
  is_included = db.documents.read(id, stored => stored.read(reader)?.includes(person) == true)
  if is_included != true { fail calls.not_found(no_such_document) }

  newest_first = db.history.all().under(id).reversed()
  newest_first.page(cursor, size, (key, stored) => to_item(key.1, try stored.read(reader)))
}
