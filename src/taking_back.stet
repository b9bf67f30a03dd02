// Taking back a document's latest revision.
import calls { Seen }
import server/backend { Tx, User }
import ../share/events { Action }
import ./access
import ./differences { are_the_changes, changes_between, is_safe, moves_when_reordered }
import ./document { Document, Note, Paragraph }
import ./saving { record, save }
import ./state { State }
import ./undoing { goes_back_to, led_to, undone }

// `revision` is its place in the history. The rest is for the question that the page asks.
pub data Offer {
  revision: Int,
  change_count: Int,
  moved_count: Int,
  added_count: Int,
  strikes_out: Bool,  // Whether what it added would stay, struck out.
}

// This goes by the history, so an edit has no offer to end, and can't forget to.
pub fn offer_for(db: State, user: User, id: Str, saved: Document) -> Offer? {
  (revision, :revised(_, changes)) = try access.last_milestone(db, user, id) else return none
  Offer {
    revision,
    change_count: changes.size,
    moved_count: changes.count(it => it.is_moved),
    added_count: changes.count(it => it.was is none),
    strikes_out: changes.any(it => it.was is none and saved.may_be_relied_on(it.paragraph_id)),
  }
}

// `seen` is the `revision` of the offer that the page showed.
export mutation take_back(user: User, edit db: State, edit tx: Tx, id: Text, seen: Seen<Int>) {
  // Only the author takes a revision back, and only the one that their page showed.
  claim if succeeds {
    (old db).document(id) is some(was)
      and (old db).address_of(user.id) == was.author
      and was.accepted_at is none
      and access.is_last_milestone(old db, id, seen.value)
  }

  // `first` is the paragraphs from just before that revision, as the claims on `send` show.
  claim if succeeds {
    (old db).document(id) is some(was)
      and db.document(id) is some(now)
      and (old db).action_at(id, seen.value) is some(:revised(_, changes))
      and every first: List<Paragraph> {
        if led_to(first, changes, was.paragraphs) {
          goes_back_to(first, was.paragraphs, now.paragraphs)
        }
      }
  }

  // No verdict or reply is touched, and no change of order goes uncounted.
  claim if succeeds {
    (old db).document(id) is some(was)
      and db.document(id) is some(now)
      and identical(now, Document {
        ..was,
        paragraphs: now.paragraphs,
        next_paragraph_id: now.next_paragraph_id,
        notes: now.notes,
        later_ids: now.later_ids,
      })
      and db.documents.differs_only_at((old db).documents, id)
      and is_safe(was, now)
      and if was.has_sound_ids() { moves_when_reordered(was.paragraphs, now.paragraphs) }
  }

  // The history gains one entry, which has each change and ends the offer.
  claim if succeeds {
    (old db).document(id) is some(was)
      and db.document(id) is some(now)
      and db.history.count_in(:under(id)) == (old db).history.count_in(:under(id)) + 1
      and db.action_at(id, (old db).history.count_in(:under(id))) is some(:taken_back(changes))
      and are_the_changes(changes, was.paragraphs, now.paragraphs)
  }

  saved = access.authored(db, user, id)
  if saved.accepted_at is not none { fail calls.invalid(nothing_taken_back(accepted_since)) }

  (number, latest) = access.last_milestone(db, user, id)
    else fail calls.invalid("There's no revision to take back. A private draft's aren't kept.")
  :revised(note, changes) = latest else fail calls.invalid(why_not(latest))
  if number != seen.value { fail calls.invalid(why_not(latest)) }

  var changed = undone(saved, changes)
  changed.notes = saved.notes.map(it => Note {
    ..it,
    paragraph_ids: it.paragraph_ids.map(about => changed.latest_id(about)),
  })

  // Its own note keeps its place, since each verdict counts the notes that came before it.
  if note is not none { changed.notes[changed.notes.size - 1].paragraph_ids = [] }

  record(edit db, tx, user, id, :taken_back(changes_between(saved.paragraphs, changed.paragraphs)))
  save(edit db, id, changed)
}

const accepted_since = "The document has been accepted since that revision"

fn why_not(latest: Action) -> Text {
  match latest {
    :revised(_, _) => nothing_taken_back("The text has been revised again since that revision")
    :taken_back(_) => "The latest revision has been taken back already."
    :accepted(_) => nothing_taken_back(accepted_since)
    else => nothing_taken_back("The paragraphs have changed since that revision")
  }
}

fn nothing_taken_back(reason: Str) -> Text { "{reason}, so nothing was taken back." }
