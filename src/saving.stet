// Saves a document together with the history of what was done to it.
import server/backend { Tx, User }
import server/private_rows { Private }
import ../share/events { Action }
import ./access
import ./document { Address, Document }
import ./state { Event, State }

pub fn save(edit db: State, id: Str, take changed: Document) {
  db.documents.put(id, Private(id, changed))
}

// A history begins when the first reviewer is named, so an author's earlier drafts stay their own.
// An acceptance is always recorded, since that's what keeps a document from being deleted.
pub fn record(
  edit db: State,
  tx: Tx,
  user: User,
  id: Str,
  action: Action,
  paragraph_id: Int? = none,
) {
  spec is_wanted = (old db).history_has_begun(id) or action is :named(_) | :accepted(_)
  claim if succeeds {
    appends_events(old db, db, tx.now, user, id, if is_wanted { 1 } else { 0 })
  }

  claim if succeeds and is_wanted {
    db.action_at(id, (old db).history.count_in(:under(id))) == action
  }

  claim if succeeds and action is :accepted(_) { db.was_ever_accepted(id) }

  if not db.has_history(id) and not (action is :named(_) | :accepted(_)) { return }

  event = Event { by: access.address(db, user), at: tx.now, action, paragraph_id }
  db.history.insert((id, db.history.count_under(id)), Private(id, event))
}

pub fn record_naming(edit db: State, tx: Tx, user: User, id: Str, named: [Address]) {
  claim if succeeds { appends_events(old db, db, tx.now, user, id, named.size) }

  for done, reviewer in named {
    invariant appends_events(old db, db, tx.now, user, id, done)

    record(edit db, tx, user, id, :named(reviewer))
  }
}

// The only change is that this many events, in the user's name, follow the document's earlier ones.
pub spec fn appends_events(
  before: State,
  after: State,
  at: Moment,
  user: User,
  id: Str,
  count: Int,
) -> Bool {
  first = before.history.count_in(:under(id))
  identical(after.documents, before.documents)
    and identical(after.profiles, before.profiles)
    and after.history.count_in(:under(id)) == first + count
    and every key: (Text, Int) {
      identical(after.history.row(key), before.history.row(key))
        or (key.0 == id
          and first <= key.1 < first + count
          and before.history.row(key) is none
          and after.history.row(key) is some(stored)
          and stored.read(private_rows.read_as(id)) is some(event)
          and before.address_of(user.id) == event.by
          and event.at == at)
    }
}
