// Saves a document together with the history of what was done to it.
import server/backend { Tx, User }
import server/private_rows { Private }
import ../share/events { Action }
import ./access
import ./document { Document }
import ./state { Event, State }

pub fn save(edit db: State, id: Str, take changed: Document) {
  db.documents.put(id, Private(id, changed))
}

// A history begins when the first reviewer is named, so an author's earlier drafts stay their own.
pub fn record(
  edit db: State,
  tx: Tx,
  user: User,
  id: Str,
  action: Action,
  paragraph_id: Int? = none,
) {
  count = db.history.count_under(id)
  if count == 0 and action is not :named(_) { return }

  event = Event { by: access.address(db, user), at: tx.now, action, paragraph_id }
  db.history.insert((id, count), Private(id, event))
}
