// How a document may change. `State.rules` holds every change to these.
import ./document { Address, Document, Paragraph }

// One save of a document. `was` is none for a new one, and `now` is none for one that's deleted.
pub data Update { by: Address?, was: Document?, now: Document? }

pub fn starts_unjudged(update: Update) -> Bool {
  created = update.now else return true
  update.was is not none or (update.by == created.author and created.verdicts.size == 0)
}

pub fn keeps_its_author(update: Update) -> Bool {
  update.was is none or update.now is none or update.was?.author == update.now?.author
}

// All that a reviewer can do besides judging is leave, and clear the reply to their last verdict.
pub fn only_author_edits(update: Update) -> Bool {
  was = update.was else return true
  if update.by == was.author { return true }
  now = update.now else return false

  now.title == was.title
    and now.paragraphs == was.paragraphs
    and now.next_paragraph_id == was.next_paragraph_id
    and now.notes == was.notes
    and now.later_ids == was.later_ids
    and now.accepted_at == was.accepted_at
    and now.reviewers.all(it => was.reviewers.has(it))
    and was.reviewers.all(it => update.by == it or now.reviewers.has(it))
    and now.replies.all((key, reply) => was.replies.get(key) == reply)
    and was.replies.all((key, _) => update.by == key.1 or now.replies.has(key))
}

pub fn keeps_others_verdicts(update: Update) -> Bool {
  was = update.was else return true
  now = update.now else return true
  was.verdicts.all((key, verdict) => update.by == key.1 or now.verdicts.get(key) == verdict)
}

pub fn judges_current_wording(update: Update) -> Bool {
  was = update.was else return true
  now = update.now else return true
  now.verdicts.all((key, verdict) => {
    (paragraph_id, reviewer) = key
    if was.verdicts.get(key) == verdict { return true }

    update.by == reviewer
      and was.reviewers.has(reviewer)
      and was.paragraphs.any(
        it => it.id == paragraph_id
          and it.wording == verdict.wording
          and it.move_count == verdict.move_count
      )
  })
}

// If a count went back, so would the verdicts from before a move.
pub fn keeps_moves(update: Update) -> Bool {
  was = update.was else return true
  now = update.now else return true
  now.paragraphs.all(paragraph => {
    paragraph.id >= was.next_paragraph_id
      or was.paragraphs.any(it => it.id == paragraph.id and it.move_count <= paragraph.move_count)
  })
}

// With the next rule, this keeps every paragraph that was there when anyone gave a verdict.
pub fn verdict_relies_on_all(update: Update) -> Bool {
  was = update.was else return true
  now = update.now else return true
  now.verdicts == was.verdicts or now.next_id_at_last_verdict == was.next_paragraph_id
}

pub fn keeps_what_is_relied_on(update: Update) -> Bool {
  was = update.was else return true
  now = update.now else return true
  was.paragraphs.all(paragraph => {
    not was.may_be_relied_on(paragraph.id)
      or (now.may_be_relied_on(paragraph.id) and now.paragraphs.any(it => it.id == paragraph.id))
  })
}

// Every id that has been given stays below `next_paragraph_id`, even once its paragraph has gone.
pub fn gives_new_ids(update: Update) -> Bool {
  was = update.was else return true
  now = update.now else return true
  now.next_paragraph_id >= was.next_paragraph_id and now.paragraphs.all(paragraph => {
    paragraph.id >= was.next_paragraph_id or was.paragraphs.any(it => it.id == paragraph.id)
  })
}

pub fn author_is_not_named(update: Update) -> Bool {
  now = update.now else return true
  not now.reviewers.has(now.author) or (update.was is some(was) and was.reviewers.has(now.author))
}

pub fn accepted_by_everyone(update: Update) -> Bool {
  claim if result and update.now is some(saved) and saved.accepted_at is not none {
    saved.is_unanimous()
  }

  now = update.now else return true
  now.accepted_at is none or now.is_acceptable()
}

pub fn accepted_is_locked(update: Update) -> Bool {
  was = update.was else return true
  was.accepted_at is none
    or update.now == was
    or update.now == Document { ..was, accepted_at: none }
}

// A paragraph that's there when anyone gives a verdict can't be deleted by the next change, which
// then leaves it just as safe from the one after.
pub proof fn what_a_verdict_saw_stays(judging: Update, next: Update, paragraph: Paragraph) {
  require judging.was is some(was)
    and judging.now is some(now)
    and was.has_sound_ids()
    and was.paragraphs.has(paragraph)
    and now.paragraphs.has(paragraph)
    and now.verdicts != was.verdicts
  require verdict_relies_on_all(judging) and keeps_what_is_relied_on(next)
  require identical(next.was, judging.now)
  claim if next.now is some(later) {
    later.paragraphs.any(it => it.id == paragraph.id) and later.may_be_relied_on(paragraph.id)
  }
}

// These are the rules that a loop of verdicts has to be shown to keep at each step.
pub spec fn only_judges(update: Update) -> Bool {
  only_author_edits(update)
    and keeps_others_verdicts(update)
    and judges_current_wording(update)
    and verdict_relies_on_all(update)
    and keeps_what_is_relied_on(update)
}
