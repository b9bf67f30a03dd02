// These tests break each rule in `State.rules` on purpose. The mutations never do, so nothing else
// would notice if a rule were weakened or removed.
import ../share/wording { Wording }
import ./document { Note, Reply }
import ./samples { approved_document, force_verdict, unread_document }

// In these tests, a person's address is the same as their account's id.
fn with_people() -> State {
  var db = State {}
  for id in ["ann", "bo", "cy", "mal"] { db.profiles.insert(id, Profile("Someone", id)) }
  db
}

fn event(action: Action, by: Str = "ann") -> Private<Event> {
  Private("d", Event { by, at: Moment.epoch(), action, paragraph_id: none })
}

fn is_allowed(user_id: Str, role: Int = 0, make_edit: fn(edit State)) -> Bool {
  broken_in_review(user_id, role, make_edit) is none
}

fn broken_in_review(user_id: Str, role: Int = 0, make_edit: fn(edit State)) -> Text? {
  var before = with_people()
  before.documents.put("d", Private("d", unread_document()))
  before.history.put(("d", 0), event(:named("bo")))
  var after = copy before, tx = saved_state.fake_tx(user_id, Moment.epoch(), role)
  make_edit(edit after)
  saved_state.run_rules(before, after, edit tx)
  tx.broken_rule.map(it => "{it.text()}")
}

test "only staff can set someone else's name" {
  renamed = Profile("Ann", "ann")
  expect is_allowed("ann", db => db.profiles.put("ann", renamed))
  expect not is_allowed("bo", db => db.profiles.put("ann", renamed))
  expect is_allowed("bo", Role.staff.rank(), db => db.profiles.put("ann", renamed))
}

test "an account's address never changes" {
  expect not is_allowed("mal", db => db.profiles.put("mal", Profile("Mal", "di")))
}

test "one author can't flood a desk" {
  var before = with_people()
  for id in 0..each(499, 500) {
    before.documents.put("{id}", Private("{id}", unread_document()))
  }

  var after = copy before
  after.documents.put("d", Private("d", unread_document()))
  after.history.put(("d", 0), event(:named("bo")))
  expect first_broken("ann", before, after)
    == if after.documents.size() > 500 { some("one author can't flood a desk") } else { none }
}

test "once a history has begun, it records every change" {
  renamed = Private("d", Document { ..unread_document(), title: "Trips" })
  expect not is_allowed("ann", db => db.documents.put("d", renamed))
  expect is_allowed("ann", db => {
    db.documents.put("d", renamed)
    db.history.put(("d", 1), event(:renamed("Travel", "Trips")))
  })
}

test "a change to the paragraphs is a milestone" {
  var shortened = unread_document()
  shortened.paragraphs.truncate(1)
  (action, broken): (Action, Text?) = each(
    (:deleted("Keep receipts."), none),
    (:reopened, "a change to the paragraphs is a milestone"),
  )
  expect broken_in_review("ann", db => {
    db.documents.put("d", Private("d", shortened))
    db.history.put(("d", 1), event(action))
  }) == broken
}

test "a history is never rewritten" {
  rule = "a history is never rewritten"
  expect broken_in_review("ann", db => db.history.put(("d", 0), event(:named("cy")))) == rule
  expect broken_in_review("ann", db => db.history.remove(("d", 0))) == rule
}

test "a history begins when the first reviewer is named, and no sooner" {
  var before = with_people()
  draft = Private("d", Document { ..unread_document(), reviewers: [] })
  if each(false, true) { before.documents.put("d", draft) }

  var after = copy before
  after.documents.put("d", Private("d", unread_document()))
  expect first_broken("ann", before, after) == "naming the first reviewer begins the history"
  after.history.put(("d", 0), event(:named("bo")))
  expect first_broken("ann", before, after) is none
  after.documents.put("d", draft)
  expect first_broken("ann", before, after) == "a private draft has no history"
}

test "an event goes at the end, with its true person and time" {
  reopening = Event { by: "ann", at: Moment.epoch(), action: :reopened, paragraph_id: none }
  expect is_allowed("ann", db => db.history.put(("d", 1), Private("d", reopening)))
  (number, row) = each(
    (-1, Private("d", reopening)),
    (1, Private("e", reopening)),
    (1, Private("d", Event { ..reopening, by: "bo" })),
    (1, Private("d", Event { ..reopening, at: Moment.epoch() + 1h })),
  )
  expect broken_in_review("ann", db => db.history.put(("d", number), row))
    == "an event goes at the end, with its true person and time"
}

// Returns the name of the first rule that's broken if this person replaces `was` with `now`.
fn broken_by(user_id: Str, was: Document?, now: Document?) -> Text? {
  var before = with_people(), after = with_people()
  if was is some(saved) { before.documents.put("d", Private("d", saved)) }
  if now is some(saved) { after.documents.put("d", Private("d", saved)) }
  if was is none {
    after.history.put(("d", 0), event(:named("bo"), by: user_id))
  }

  if was is some(earlier) and earlier.accepted_at is none and now?.accepted_at is not none {
    after.history.put(("d", 0), event(:accepted([]), by: user_id))
  }

  first_broken(user_id, before, after)
}

fn first_broken(user_id: Str, before: State, after: State) -> Text? {
  var tx = saved_state.fake_tx(user_id, Moment.epoch())
  saved_state.run_rules(before, after, edit tx)
  tx.broken_rule.map(it => "{it.text()}")
}

fn broken_by_edit(user_id: Str, was: Document, make_edit: fn(edit Document)) -> Text? {
  var now = copy was
  make_edit(edit now)
  broken_by(user_id, was, now)
}

test "a document starts in its author's name, with no verdicts" {
  rule = "a document starts in its author's name, with no verdicts"
  expect broken_by("ann", none, unread_document()) is none
  expect broken_by("bo", none, unread_document()) == rule
  expect broken_by("ann", none, approved_document()) == rule
}

test "a document keeps its author" {
  expect broken_by_edit("ann", unread_document(), it => it.author = "mal")
    == "a document keeps its author"
}

test "only its author edits a document" {
  (rule, sample) = ("only its author edits a document", approved_document())
  edited = each(
    Document { ..sample, title: "Perks" },
    Document { ..sample, paragraphs: sample.paragraphs.reversed() },
    Document { ..sample, reviewers: ["bo"] },
    Document { ..sample, reviewers: ["bo", "cy", "mal"] },
    Document { ..sample, accepted_at: Moment.epoch() },
    Document { ..sample, notes: [Note { text: "Mine.", at: Moment.epoch(), paragraph_ids: [1] }] },
    Document { ..sample, later_ids: Map.of([1], it => (it, 2)) },
  )
  expect broken_by("ann", sample, edited) is none
  expect broken_by("bo", sample, edited) == rule
  expect broken_by("bo", sample, none) == rule
  expect broken_by_edit("bo", sample, it => it.replies[(1, "cy")] = Reply {
    text: "No.",
    at: Moment.epoch(),
  }) == rule

  expect broken_by_edit("bo", sample, it => it.reviewers = ["cy"]) is none
}

test "nobody changes someone else's verdict" {
  expect broken_by_edit(
    each("ann", "bo"),
    approved_document(),
    it => _ = it.verdicts.swap_remove((2, "cy")),
  ) == "nobody changes someone else's verdict"
}

test "a verdict is a named reviewer's, on the current wording" {
  (rule, sample) = ("a verdict is a named reviewer's, on the current wording", unread_document())
  expect broken_by_edit("bo", sample, it => force_verdict(edit it, 0, "bo", :approval)) is none
  expect broken_by_edit(each("ann", "cy"), sample, it => force_verdict(edit it, 0, "bo", :approval))
    == rule
  expect broken_by_edit("mal", sample, it => force_verdict(edit it, 0, "mal", :approval)) == rule

  outdated = document.Verdict {
    wording: Wording { text: "Go by air." },
    opinion: :approval,
    at: Moment.epoch(),
  }

  expect broken_by_edit("bo", sample, it => it.verdicts[(1, "bo")] = outdated) == rule
}

test "a verdict is on the paragraph where it is now" {
  var was = unread_document(), now = unread_document()
  now.paragraphs[0].move_count = each(0, 2)
  force_verdict(edit now, 0, "bo", :approval)
  was.paragraphs[0].move_count = 1
  now.paragraphs[0].move_count = 1
  expect broken_by("bo", was, now) == "a verdict is a named reviewer's, on the current wording"
}

test "a move is never forgotten" {
  var moved = approved_document()
  moved.paragraphs[0].move_count = 1
  expect broken_by("ann", approved_document(), moved) is none
  expect broken_by("ann", moved, approved_document()) == "a move is never forgotten"
}

test "a verdict may rely on every paragraph" {
  expect broken_by_edit("bo", unread_document(), it => {
    force_verdict(edit it, 0, "bo", :approval)
    it.next_id_at_last_verdict = each(none, some(2))
  }) == "a verdict may rely on every paragraph"
}

test "a paragraph that may be relied on isn't deleted" {
  rule = "a paragraph that may be relied on isn't deleted"
  expect broken_by_edit("ann", unread_document(), it => it.paragraphs.truncate(1)) is none
  expect broken_by_edit("ann", approved_document(), it => it.paragraphs.truncate(1)) == rule

  var begun = unread_document()
  force_verdict(edit begun, 0, "bo", :approval)
  expect broken_by_edit("ann", begun, it => it.paragraphs.truncate(1)) == rule
  expect broken_by_edit("ann", begun, it => it.next_id_at_last_verdict = 2) == rule
}

test "a paragraph's id is never given again" {
  rule = "a paragraph's id is never given again"
  var shortened = unread_document()
  shortened.paragraphs.truncate(1)
  expect broken_by("ann", shortened, unread_document()) == rule
  expect broken_by_edit("ann", shortened, it => it.next_paragraph_id = 2) == rule
}

test "each paragraph has an id of its own" {
  (rule, sample) = ("each paragraph has an id of its own", unread_document())
  expect broken_by("ann", sample, with_paragraph(3, next_id: 4)) is none
  expect broken_by("ann", each(some(sample), none), with_paragraph(1, next_id: 4)) == rule
  expect broken_by("ann", each(some(sample), none), with_paragraph(3, next_id: 3)) == rule
}

fn with_paragraph(id: Int, next_id: Int) -> Document {
  var sample = Document { ..unread_document(), next_paragraph_id: next_id }
  sample.paragraphs.push(document.Paragraph { id, wording: Wording { text: "Go by train." } })
  sample
}

test "a document is saved under its own id" {
  draft = Document { ..unread_document(), reviewers: [] }
  expect is_allowed("ann", db => db.documents.put("e", Private("e", draft)))
  expect not is_allowed("ann", db => db.documents.put("e", Private("d", draft)))
}

test "an author doesn't review their own document" {
  expect broken_by_edit("ann", unread_document(), it => it.reviewers.push("ann"))
    == "an author doesn't review their own document"
}

test "a document is accepted only with every approval" {
  var sample = approved_document()
  match each(0..3) {
    0 => force_verdict(edit sample, 1, "cy", :objection("No."))
    1 => sample.paragraphs[1].wording.text = "Lose receipts."
    else => sample.reviewers.push("di")
  }

  expect broken_by_edit("ann", sample, it => it.accepted_at = Moment.epoch())
    == "a document is accepted only with every approval"
}

test "an accepted document can only be reopened" {
  rule = "an accepted document can only be reopened"
  accepted = Document { ..approved_document(), accepted_at: Moment.epoch() }
  expect broken_by("ann", accepted, approved_document()) is none
  expect broken_by("ann", accepted, none) == rule
  expect broken_by_edit("ann", accepted, it => it.title = "Perks") == rule
}

test "an acceptance goes into the history" {
  var before = with_people()
  before.documents.put("d", Private("d", approved_document()))
  var after = copy before
  after.documents.put("d", Private("d", Document {
    ..approved_document(),
    accepted_at: Moment.epoch(),
  }))

  after.history.put(("d", 0), event(:reopened))
  expect first_broken("ann", before, after) == "an acceptance goes into the history"
}

test "a document that was ever accepted isn't deleted" {
  var before = with_people()
  before.documents.put("d", Private("d", approved_document()))
  before.history.put(("d", 0), event(:named("bo")))
  expect first_broken("ann", before, with_people()) is none
  before.history.put(("d", 1), event(:accepted([])))
  before.history.put(("d", 2), event(:reopened))
  expect first_broken("ann", before, with_people())
    == "a document that was ever accepted isn't deleted"
}

test "an account and an event from version 1 get their address's key" {
  expect Profile.upgrade(ProfileV1 { name: "Zoë", address: "zoË@example.com" })
    == Profile { name: "Zoë", address: "zoë@example.com" }
  saved = EventV1 {
    by: "zoË@example.com",
    at: Moment.epoch(),
    action: :moved(1, 2),
    paragraph_id: 3,
  }

  expect Event.upgrade(saved)
    == Event { by: "zoë@example.com", at: Moment.epoch(), action: :moved(1, 2), paragraph_id: 3 }
}
