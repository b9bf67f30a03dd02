// Revising a document's whole text at once.
import calls { Seen }
import server/backend { Tx, User }
import ../share/events { Change }
import ../share/wording { NoteText }
import ./access
import ./differences { are_the_changes, changes_between, moves_when_reordered }
import ./document { Address, Document, Note, Paragraph }
import ./matching { Correction }
import ./participants { Participant, participant }
import ./redraft { Basis, Redraft, reads_as }
import ./saving { record, save }
import ./state { State }
import ./undoing { led_to }

// `count` is how many of the changed paragraphs would be on the reviewer's list.
pub data ToRead { reviewer: Participant, count: Int }

pub data Preview {
  basis: Basis,
  changes: List<Change>,
  to_read: List<ToRead>,
  text_ids: List<Int>,  // These are the ids of the text's paragraphs, by a Correction's `place`.
}

export query preview(
  user: User,
  db: State,
  id: Text,
  text: Text,
  corrections: List<Correction>,
) -> Preview {
  claim if succeeds { may_revise(db, user, id) }
  claim if access.editable(db, user, id) fails refusal { fails calls.CallError(refusal) }

  // With send's first claim, this says that sending makes exactly the changes that were shown.
  claim if succeeds {
    outcome(result.basis, text, corrections) is some(later)
      and are_the_changes(result.changes, result.basis.paragraphs, later)
  }

  saved = access.editable(db, user, id)
  redraft = Redraft(saved.paragraphs, text, corrections)
  revised = redraft.applied_to(saved)
  Preview {
    basis: redraft.basis_in(saved),
    changes: changes_between(saved.paragraphs, revised.paragraphs),
    to_read: saved.reviewers.map(reviewer => ToRead {
      reviewer: participant(db, saved, reviewer),
      count: count_to_read(saved.paragraphs, revised, reviewer),
    }),
    text_ids: revised.paragraphs.filter(it => not it.wording.is_struck).map(it => it.id),
  }
}

fn count_to_read(earlier: [Paragraph], revised: Document, reviewer: Address) -> Int {
  revised.paragraphs.count(
    it => not earlier.has(it) and revised.standing(it, reviewer).needs_reading()
  )
}

// Takes the text and the corrections that were previewed, and that preview's basis.
export mutation send(
  user: User,
  edit db: State,
  edit tx: Tx,
  id: Text,
  text: Text,
  corrections: List<Correction>,
  seen: Seen<Basis>,
  note: NoteText?,
) {
  claim if succeeds {
    (old db).document(id)?.paragraphs == seen.value.paragraphs
      and db.document(id)?.paragraphs == outcome(seen.value, text, corrections)
  }

  claim if succeeds { may_revise(old db, user, id) }

  claim if succeeds {
    db.document(id) is some(now)
      and (reads_as(
        now.paragraphs,
        Redraft(seen.value.paragraphs, text, corrections).texts,
      ) catch _ {
        false
      })
  }

  // No verdict or reply is touched, and a private draft keeps no note.
  claim if succeeds {
    (old db).document(id) is some(was)
      and db.document(id) is some(now)
      and identical(now, Document {
        ..was,
        paragraphs: now.paragraphs,
        next_paragraph_id: now.next_paragraph_id,
        notes: now.notes,
      })
      and db.documents.differs_only_at((old db).documents, id)
      and if not (old db).history_has_begun(id) { now.notes == was.notes }
  }

  claim if succeeds {
    (old db).document(id) is some(was)
      and db.document(id) is some(now)
      and if was.has_sound_ids() { moves_when_reordered(was.paragraphs, now.paragraphs) }
  }

  claim if succeeds {
    (old db).document(id) is some(was)
      and db.document(id) is some(now)
      and every reviewer: Address {
        if was.has_sound_ids() { is_fair_to(reviewer, was, now) }
      }
  }

  // The history has all that taking it back needs.
  claim if succeeds {
    (old db).document(id) is some(was)
      and db.document(id) is some(now)
      and if was.has_sound_ids()
          and now.paragraphs != was.paragraphs
          and (old db).history_has_begun(id) {
            db.action_at(id, (old db).history.count_in(:under(id))) is some(:revised(_, changes))
              and led_to(was.paragraphs, changes, now.paragraphs)
          }
  }

  saved = access.editable(db, user, id)
  if seen.value.paragraphs != saved.paragraphs
      or seen.value.next_paragraph_id != saved.next_paragraph_id {
    fail calls.invalid(
      "The paragraphs have changed since the editor took them up, so nothing was sent. Preview your text again, against the document as it is now."
    ).with_code("paragraphs_changed")
  }

  redraft = Redraft(saved.paragraphs, text, corrections)
  if seen.value != redraft.basis_in(saved) {
    fail calls.invalid(
      "Someone has given a verdict since your preview, so nothing was sent. A paragraph that it showed as deleted can now only be struck out. Preview your text again."
    )
  }

  var revised = redraft.applied_to(saved)
  if revised.paragraphs == saved.paragraphs { return }
  changes = changes_between(saved.paragraphs, revised.paragraphs)

  // A private draft has no history, and keeps no notes either.
  if note is some(said) and db.has_history(id) {
    revised.notes.push(Note {
      text: said,
      at: tx.now,
      paragraph_ids: changes.map(it => it.paragraph_id),
    })
  }

  record(edit db, tx, user, id, :revised(note, changes))
  save(edit db, id, revised)
}

// ## What the claims above mean

spec fn may_revise(db: State, user: User, id: Str) -> Bool {
  db.document(id) is some(saved)
    and db.address_of(user.id) == saved.author
    and saved.accepted_at is none
}

// This takes nothing from the store, so it's the same at the preview and when that's sent.
spec fn outcome(basis: Basis, text: Str, corrections: [Correction]) -> List<Paragraph>? {
  redraft = Redraft(basis.paragraphs, text, corrections) catch _ { return none }
  redraft.laid_over(basis)
}

// They stand where they did on a paragraph that's left alone. They're only counted as approving one
// that was there before, in the words that they approved, and that hasn't been moved since.
spec fn is_fair_to(reviewer: Address, was: Document, now: Document) -> Bool {
  every paragraph in now.paragraphs {
    now.standing(paragraph, reviewer) == was.standing(paragraph, reviewer)
      and if now.has_approved(reviewer, paragraph) {
        was.verdicts.get((paragraph.id, reviewer)) is some(given)
          and given.wording == paragraph.wording
          and any earlier in was.paragraphs {
            earlier.id == paragraph.id
              and if given.move_count <= earlier.move_count {
                paragraph.move_count == earlier.move_count
              }
          }
      }
  }
}
