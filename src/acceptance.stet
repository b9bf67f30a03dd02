// How a review ends: the author accepts the document, or deletes it.
import calls { Seen }
import server/backend { Tx, User }
import ../share/wording { Wording }
import ./access
import ./document { Document }
import ./saving { record, save }
import ./state { State }

// What the author has in front of them when they decide on the whole document.
pub data Edition { title: Text, wordings: List<Wording>, reviewers: List<Text> }

fn edition_of(saved: Document) -> Edition {
  Edition {
    title: saved.title,
    wordings: saved.paragraphs.map(it => it.wording),
    reviewers: saved.reviewers,
  }
}

export mutation accept(user: User, edit db: State, edit tx: Tx, id: Text, seen: Seen<Edition>) {
  var changed = access.editable(db, user, id)
  edition = edition_of(changed)
  seen.check_unchanged(edition)
  if not changed.is_acceptable() {
    fail calls.invalid(
      "It can't be accepted until every reviewer has approved the current wording of every paragraph."
    )
  }

  changed.accepted_at = tx.now
  record(edit db, tx, user, id, :accepted(edition.wordings))
  save(edit db, id, changed)
}

// Every approval stays, so an amendment sends reviewers back only to what it touches. `seen` is
// when the document was accepted.
export mutation reopen(user: User, edit db: State, edit tx: Tx, id: Text, seen: Seen<Moment>) {
  var changed = access.authored(db, user, id)
  accepted_at = changed.accepted_at else return
  seen.check_unchanged(accepted_at)
  changed.accepted_at = none
  record(edit db, tx, user, id, :reopened)
  save(edit db, id, changed)
}

export mutation delete(user: User, edit db: State, id: Text, seen: Seen<Edition>) {
  seen.check_unchanged(edition_of(access.editable(db, user, id)))
  db.documents.remove(id)
  for key in db.history.all().under(id).keys() { db.history.remove(key) }
}
