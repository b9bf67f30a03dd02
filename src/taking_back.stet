// Taking back a document's latest revision.
import calls { Seen }
import server/backend { Tx, User }
import ../share/events { Action }
import ./access
import ./document { Document, Note }
import ./redraft { changes_between }
import ./saving { record, save }
import ./state { State }
import ./undoing { undone }

// `revision` is its place in the history. The rest is for the question that the page asks.
pub data Offer {
  revision: Int,
  change_count: Int,
  moved_count: Int,
  added_count: Int,
  strikes_out: Bool,  // Whether what it added would stay, struck out.
}

// This goes by the history, so an edit has no offer to end, and can't forget to.
pub fn offer_for(db: State, user: User, id: Str, saved: Document) -> Offer? {
  (revision, :revised(_, changes)) = try access.last_milestone(db, user, id) else return none
  Offer {
    revision,
    change_count: changes.size,
    moved_count: changes.count(it => it.is_moved),
    added_count: changes.count(it => it.was is none),
    strikes_out: changes.any(it => it.was is none and saved.may_be_relied_on(it.paragraph_id)),
  }
}

// `seen` is the `revision` of the offer that the page showed.
export mutation take_back(user: User, edit db: State, edit tx: Tx, id: Text, seen: Seen<Int>) {
  saved = access.authored(db, user, id)
  if saved.accepted_at is not none { fail calls.invalid(why_not(:accepted([]))) }

  (number, latest) = access.last_milestone(db, user, id)
    else fail calls.invalid("There's no revision to take back. A private draft's aren't kept.")
  :revised(note, changes) = latest else fail calls.invalid(why_not(latest))
  if number != seen.value { fail calls.invalid(why_not(latest)) }

  var changed = undone(saved, changes)
  changed.notes = saved.notes.map(it => Note {
    ..it,
    paragraph_ids: it.paragraph_ids.map(about => changed.latest_id(about)),
  })

  // Its own note keeps its place, since each verdict counts the notes that came before it.
  if note is not none { changed.notes[changed.notes.size - 1].paragraph_ids = [] }

  record(edit db, tx, user, id, :taken_back(changes_between(saved.paragraphs, changed.paragraphs)))
  save(edit db, id, changed)
}

fn why_not(latest: Action) -> Text {
  reason = match latest {
    :revised(_, _) => "The text has been revised again since that revision"
    :taken_back(_) => return "The latest revision has been taken back already."
    :accepted(_) => "The document has been accepted since that revision"
    else => "The paragraphs have changed since that revision"
  }

  "{reason}, so nothing was taken back."
}
