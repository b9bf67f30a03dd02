// How a review ends: the author accepts the document, or deletes it.
import calls { Seen }
import server/backend { Tx, User }
import ../share/wording { Wording }
import ./access
import ./document { Document }
import ./saving { record, save }
import ./state { State }

// What the author has in front of them when they decide on the whole document.
pub data Edition { title: Text, wordings: List<Wording>, reviewers: List<Text> }

fn edition_of(saved: Document) -> Edition {
  Edition {
    title: saved.title,
    wordings: saved.paragraphs.map(it => it.wording),
    reviewers: saved.reviewers,
  }
}

export mutation accept(user: User, edit db: State, edit tx: Tx, id: Text, seen: Seen<Edition>) {
  // Nothing else stands in the way of an author whose reviewers all agree.
  claim succeeds
    == ((old db).document(id) is some(was)
      and (old db).address_of(user.id) == was.author
      and was.accepted_at is none
      and shows(seen.value, was)
      and was.is_unanimous())
  claim if succeeds { only_sets_acceptance(old db, db, id, tx.now) }

  var changed = access.editable(db, user, id)
  edition = edition_of(changed)
  seen.check_unchanged(edition)
  if not changed.is_acceptable() {
    fail calls.invalid(
      "It can't be accepted until every reviewer has approved the current wording of every paragraph."
    )
  }

  changed.accepted_at = tx.now
  record(edit db, tx, user, id, :accepted(edition.wordings))
  save(edit db, id, changed)
}

// Every approval stays, so an amendment sends reviewers back only to what it touches. `seen` is
// when the document was accepted.
export mutation reopen(user: User, edit db: State, edit tx: Tx, id: Text, seen: Seen<Moment>) {
  claim succeeds
    == ((old db).document(id) is some(was)
      and (old db).address_of(user.id) == was.author
      and (was.accepted_at is none or was.accepted_at == seen.value))
  claim if succeeds { only_sets_acceptance(old db, db, id, none) }

  var changed = access.authored(db, user, id)
  accepted_at = changed.accepted_at else return
  seen.check_unchanged(accepted_at)
  changed.accepted_at = none
  record(edit db, tx, user, id, :reopened)
  save(edit db, id, changed)
}

export mutation delete(user: User, edit db: State, id: Text, seen: Seen<Edition>) {
  // Its author can delete any document that was never accepted.
  claim succeeds
    == ((old db).document(id) is some(was)
      and (old db).address_of(user.id) == was.author
      and was.accepted_at is none
      and not (old db).was_ever_accepted(id)
      and shows(seen.value, was))

  // The history quotes the document, so none of it may stay behind.
  claim if succeeds {
    db.documents.row(id) is none and every number: Int { db.history.row((id, number)) is none }
  }

  claim db.documents.differs_only_at((old db).documents, id)
  claim every key: (Text, Int) {
    key.0 == id or identical(db.history.row(key), (old db).history.row(key))
  }

  saved = access.authored(db, user, id)
  if saved.accepted_at is not none or db.was_ever_accepted(id) {
    fail calls.invalid(
      "A document that was ever accepted can't be deleted, since it's the record of what was agreed."
    )
  }

  seen.check_unchanged(edition_of(saved))
  db.documents.remove(id)
  for key in db.history.all().under(id).keys() { db.history.remove(key) }
}

// ## What the claims above mean

spec fn shows(seen: Edition, saved: Document) -> Bool {
  seen.title == saved.title
    and seen.reviewers == saved.reviewers
    and seen.wordings == saved.paragraphs.map(it => it.wording)
}

spec fn only_sets_acceptance(before: State, after: State, id: Str, accepted_at: Moment?) -> Bool {
  before.document(id) is some(was)
    and after.document(id) is some(now)
    and identical(now, Document { ..was, accepted_at })
    and after.documents.differs_only_at(before.documents, id)
}
