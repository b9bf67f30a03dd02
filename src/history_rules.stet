// How a document's history may change, and has to. `State.rules` holds every change to these.
import server/private_rows { Private }
import ./document { Address, Document }
import ./state { Event, State }

pub fn records_every_change(before: State, after: State) -> Bool {
  after.documents.all_changes(before.documents, (id, was, now) => {
    not before.has_history(id) or now is none or now == was or has_grown(before, after, id)
  })
}

// Otherwise a revision could be taken back from paragraphs that it didn't leave.
pub fn marks_paragraph_changes(before: State, after: State) -> Bool {
  after.documents.all_changes(before.documents, (id, was, now) => {
    not after.has_history(id)
      or not has_other_paragraphs(was, now)
      or (has_grown(before, after, id) and ends_with_milestone(after, id))
  })
}

// An event only goes with its whole document.
pub fn is_never_rewritten(before: State, after: State) -> Bool {
  after.history.all_changes(before.history, ((id, _), was, _) => {
    was is none or not after.documents.has(id)
  })
}

pub fn begins_with_first_reviewer(before: State, after: State) -> Bool {
  after.documents.all_changes(before.documents, (id, was, now) => {
    has_reviewers(was) or not has_reviewers(now) or after.has_history(id)
  })
}

pub fn leaves_out_drafts(before: State, after: State) -> Bool {
  after.history.all_changes(before.history, ((id, _), _, now) => {
    now is none or before.has_history(id) or has_reviewers(after.documents.get(id))
  })
}

// `by` and `at` are who made the change, and when.
pub fn appends_true_events(before: State, after: State, by: Address?, at: Moment) -> Bool {
  after.history.all_changes(before.history, ((id, number), _, now) => {
    stored = now else return true
    event = stored.read(private_rows.read_as(id)) else return false
    before.history.count_under(id) <= number < after.history.count_under(id)
      and by == event.by
      and event.at == at
  })
}

// With the next rule, this keeps an accepted document even once it has been reopened.
pub fn records_acceptance(before: State, after: State) -> Bool {
  after.documents.all_changes(before.documents, (id, was, now) => {
    is_accepted(was) or not is_accepted(now) or after.was_ever_accepted(id)
  })
}

pub fn keeps_what_was_accepted(before: State, after: State) -> Bool {
  after.documents.all_changes(before.documents, (id, _, now) => {
    now is not none or not before.was_ever_accepted(id)
  })
}

fn has_grown(before: State, after: State, id: Str) -> Bool {
  after.history.count_under(id) > before.history.count_under(id)
}

// ## Looking inside rows
//
// main.stet claims that nothing but `State.rules` gets here.

fn ends_with_milestone(db: State, id: Str) -> Bool {
  stored = db.history.get((id, db.history.count_under(id) - 1)) else return false
  stored.read(private_rows.read_as(stored.owner))?.action.is_milestone() == true
}

fn has_reviewers(row: Private<Document>?) -> Bool {
  row is some(stored)
    and stored.read(private_rows.read_as(stored.owner)) is some(saved)
    and not saved.reviewers.is_empty()
}

fn is_accepted(row: Private<Document>?) -> Bool {
  row is some(stored) and stored.read(private_rows.read_as(stored.owner))?.accepted_at is not none
}

fn has_other_paragraphs(was: Private<Document>?, now: Private<Document>?) -> Bool {
  was is some(earlier)
    and now is some(later)
    and earlier.read(private_rows.read_as(earlier.owner))?.paragraphs
      != later.read(private_rows.read_as(later.owner))?.paragraphs
}
