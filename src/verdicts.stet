// Approving, objecting, and replying to an objection.
import calls { Seen }
import server/backend { Tx, User }
import ../share/review { Opinion }
import ../share/wording { Comment, Wording }
import ./access
import ./document { Address, Document, Reply, Verdict }
import ./objections { Objection, last_objection }
import ./rules
import ./saving { appends_events, record, save }
import ./state { State }

// A paragraph as a reviewer's screen showed it. `verdict_count` is how many verdicts they had given
// on it by then, so that an approval which arrives late can't undo a newer objection.
pub data Reading {
  key paragraph_id: Int,
  wording: Wording,
  verdict_count: Int,
  move_count: Int = 0,
}

export mutation approve(user: User, edit db: State, edit tx: Tx, id: Text, seen: Seen<Reading>) {
  claim succeeds == may_judge(old db, user, id, seen.value)
  claim if succeeds {
    saves_verdicts(old db, db, user, id, [seen.value], :approval)
  }

  give_verdict(user, edit db, tx, id, seen.value, :approval)
}

export mutation object(
  user: User,
  edit db: State,
  edit tx: Tx,
  id: Text,
  seen: Seen<Reading>,
  comment: Comment,
) {
  claim succeeds == may_judge(old db, user, id, seen.value)
  claim if succeeds {
    saves_verdicts(old db, db, user, id, [seen.value], :objection(comment))
  }

  // An approval that arrives late from the same screen can't undo this.
  claim if succeeds { not may_judge(db, user, id, seen.value) }

  give_verdict(user, edit db, tx, id, seen.value, :objection(comment))
}

fn give_verdict(user: User, edit db: State, tx: Tx, id: Str, seen: Reading, opinion: Opinion) {
  var changed = access.reviewable(db, user, id)
  judge(edit changed, access.address(db, user), seen, opinion, tx.now)
  record(edit db, tx, user, id, :judged(opinion), seen.paragraph_id)
  save(edit db, id, changed)
}

// If any of them is out of date, none is approved.
export mutation approve_all(
  user: User,
  edit db: State,
  edit tx: Tx,
  id: Text,
  seen: Seen<List<Reading>>,
) {
  claim succeeds
    == (seen.value.size > 0
      and seen.value.all_distinct(it => it.paragraph_id)
      and every reading in seen.value { may_judge(old db, user, id, reading) })
  claim if succeeds { saves_verdicts(old db, db, user, id, seen.value, :approval) }

  var changed = access.reviewable(db, user, id)
  reviewer = access.address(db, user)
  if seen.value.is_empty() { fail calls.invalid("There's nothing to approve.") }

  spec was = changed
  spec has_history = db.history_has_begun(id)
  for done, reading in seen.value {
    invariant rules.only_judges(rules.Update { by: reviewer, was, now: changed })
    invariant appends_events(old db, db, tx.now, user, id, if has_history { done } else { 0 })
    invariant adds_verdicts(was, changed, reviewer, seen.value[..done], :approval)
    invariant seen.value[..done].all_distinct(it => it.paragraph_id)
    invariant every earlier in seen.value[..done] { is_up_to_date(earlier, was, reviewer) }

    if seen.value[..done].any(it => it.paragraph_id == reading.paragraph_id) {
      fail calls.invalid("A paragraph was listed twice, so nothing was saved.")
    }

    judge(edit changed, reviewer, reading, :approval, tx.now)
    record(edit db, tx, user, id, :judged(:approval), reading.paragraph_id)
  }

  save(edit db, id, changed)
}

fn judge(edit changed: Document, reviewer: Address, seen: Reading, opinion: Opinion, now: Moment) {
  // A verdict is taken just when the screen was up to date, and is saved as it was given.
  claim succeeds == is_up_to_date(seen, old changed, reviewer)
  claim if succeeds {
    adds_verdicts(old changed, changed, reviewer, [seen], opinion)
  } else {
    identical(changed, old changed)
  }

  claim if succeeds and (old changed).reviewers.has(reviewer) {
    rules.only_judges(rules.Update { by: reviewer, was: old changed, now: changed })
  }

  position = changed.find_paragraph(seen.paragraph_id)
  if changed.paragraphs[position].wording != seen.wording {
    fail calls.invalid(
      "Paragraph {position + 1} has changed since your screen showed it, so nothing was saved. Read the new wording, and decide again."
    )
  }

  if changed.paragraphs[position].move_count != seen.move_count {
    fail calls.invalid(
      "Paragraph {position + 1} has been moved since your screen showed it, so nothing was saved. Read it where it is now, and decide again."
    )
  }

  key = (seen.paragraph_id, reviewer)
  count = changed.verdicts.get(key)?.count else 0
  if count != seen.verdict_count {
    fail calls.invalid(
      "You've judged paragraph {position + 1} since this screen showed it, so nothing was saved."
    )
  }

  changed.verdicts[key] = Verdict {
    wording: seen.wording,
    opinion,
    at: now,
    count: count + 1,
    move_count: seen.move_count,
    note_count: changed.notes.size,
  }

  _ = changed.replies.swap_remove(key)
  changed.next_id_at_last_verdict = changed.next_paragraph_id
}

// Puts the paragraph back on the objector's list, without a change that everyone would have to
// read.
export mutation reply(
  user: User,
  edit db: State,
  edit tx: Tx,
  id: Text,
  paragraph_id: Int,
  reviewer: Text,
  seen: Seen<Objection>,
  text: Comment,
) {
  claim if succeeds {
    (old db).document(id) is some(was)
      and db.document(id) is some(now)
      and identical(now, Document { ..was, replies: now.replies })
      and db.documents.differs_only_at((old db).documents, id)
  }

  var changed = access.editable(db, user, id)
  standing = changed.standing(changed.paragraphs[changed.find_paragraph(paragraph_id)], reviewer)
  still_stands = changed.reviewers.has(reviewer) and standing.is_objection()
  if not still_stands or last_objection(changed, (paragraph_id, reviewer)) != seen.value {
    fail calls.invalid("That objection has changed since you saw it, so your reply wasn't sent.")
  }

  changed.replies[(paragraph_id, reviewer)] = Reply { text, at: tx.now }
  record(edit db, tx, user, id, :replied(text), paragraph_id)
  save(edit db, id, changed)
}

// ## What the claims above mean

// The caller is a reviewer of a document that's still open, and their screen was up to date.
spec fn may_judge(db: State, user: User, id: Str, seen: Reading) -> Bool {
  db.document(id) is some(saved)
    and db.address_of(user.id) is some(caller)
    and saved.reviewers.has(caller)
    and saved.accepted_at is none
    and is_up_to_date(seen, saved, caller)
}

spec fn is_up_to_date(seen: Reading, saved: Document, reviewer: Address) -> Bool {
  shows_current_paragraph(seen, saved)
    and seen.verdict_count == (saved.verdicts.get((seen.paragraph_id, reviewer))?.count else 0)
}

spec fn shows_current_paragraph(seen: Reading, saved: Document) -> Bool {
  saved.position_of(seen.paragraph_id) is some(at)
    and saved.paragraphs[at].wording == seen.wording
    and saved.paragraphs[at].move_count == seen.move_count
}

spec fn saves_verdicts(
  before: State,
  after: State,
  user: User,
  id: Str,
  readings: [Reading],
  opinion: Opinion,
) -> Bool {
  before.document(id) is some(was)
    and after.document(id) is some(now)
    and before.address_of(user.id) is some(caller)
    and after.documents.differs_only_at(before.documents, id)
    and adds_verdicts(was, now, caller, readings, opinion)
}

// Each paragraph was as the screen showed it, and now has this verdict on it, with no reply yet.
// No other verdict is touched, and no wording.
spec fn adds_verdicts(
  was: Document,
  now: Document,
  reviewer: Address,
  readings: [Reading],
  opinion: Opinion,
) -> Bool {
  Document { verdicts, replies, next_id_at_last_verdict, .. } = now
  identical(now, Document { ..was, verdicts, replies, next_id_at_last_verdict })
    and (every seen in readings {
      shows_current_paragraph(seen, was)
        and now.verdicts.get((seen.paragraph_id, reviewer)) is some(given)
        and given.wording == seen.wording
        and given.move_count == seen.move_count
        and given.opinion == opinion
        and not now.replies.has((seen.paragraph_id, reviewer))
    })
    and every key: (Int, Address) {
      (key.1 == reviewer and any seen in readings { seen.paragraph_id == key.0 })
        or (now.verdicts.get(key) == was.verdicts.get(key)
          and now.replies.get(key) == was.replies.get(key))
    }
}
