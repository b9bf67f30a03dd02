import calls { Edit, Seen }
import server/access_test { Customer }
import server/scenarios { Reply, TestClient, anonymous }
import server/two_worlds
import ../share/wording { ParagraphText, Wording }
import ./acceptance
import ./account { joined, signed_in }
import ./document { Paragraph }
import ./documents
import ./home
import ./main { play }
import ./objections { Objection }
import ./paragraphs
import ./people { invited }
import ./redraft { Basis }
import ./reviewers
import ./revisions
import ./taking_back
import ./team { Team, new_team }
import ./verdicts

// This fails if a user can see or change what's another's, or use what's only for staff. It finds
// each export by itself, including any that is added later.
test "each route keeps users apart" with scenarios {
  set_time_limit(5m)
  access_test.run(play, set_up_users, [
    :shared("/_calls/account/join"),
    :shared("/_calls/reset/*"),
  ])
}

// The test above lets a `:shared` route send anything. This one plays a scene twice, changing only
// a secret, and fails if any route then sends an outsider something different.
test "only staff can tell what a member's email address is" with scenarios {
  set_time_limit(5m)
  two_worlds.run(play, worlds => {
    (admin, (bo, _)) = (signed_in("admin"), invited("bo"))
    _ = worlds.secretly_either(
      owner: admin,
      outsiders: [bo, anonymous()],
      () => admin.post_call(Server.people.invite("Ann", "ann@example.com", :member)),
      () => admin.post_call(Server.people.invite("Ann", "amy@example.com", :member)),
    )
    for outsider in [bo, anonymous()] { try_edits(outsider, "unknown") }
  })
}

test "neither a stranger nor an admin can tell what a document says" with scenarios {
  set_time_limit(5m)
  two_worlds.run(play, worlds => {
    team = new_team()
    outsiders = [invited("mal").0, signed_in("admin"), anonymous()]
    _ = worlds.secretly_either(
      owner: team.ann,
      outsiders: outsiders,
      () => team.ann.post_call(Server.paragraphs.add(team.id, none, "We will merge.")),
      () => team.ann.post_call(Server.paragraphs.add(team.id, none, "We will split.")),
    )
    for outsider in outsiders { try_guesses(outsider, team.id) }
  })
}

test "a reviewer can't tell what a draft said before anyone was named" with scenarios {
  set_time_limit(5m)
  two_worlds.run(play, worlds => {
    (ann, (bo, _), cy) = (joined("Ann"), invited("bo"), joined("Cy"))
    _ = worlds.secretly_either(
      owner: ann,
      outsiders: [bo],
      () => ann.post_call(Server.documents.create("Desks", "Bo is noisy.\n\nMove him.")),
      () => ann.post_call(Server.documents.create("Desks", "Cy hums all day.\n\nMove her.")),
    )

    team = Team { ann, bo, cy, id: ann.send(Server.home.summaries())[0].id }
    team.rewrite(1, "We need a quiet room.")
    team.remove(2)
    team.name_reviewers(["bo@example.com"])
    team.object(bo, 1, "Why?")
    bo.send(Server.verdicts.approve_all(team.id, Seen.of([team.reading(bo, 1).value].list())))
    try_guesses(bo, team.id, paragraph_id: 1, text: "Bo is noisy.")
  })
}

test "a reviewer can't tell what a private draft's revision or its note said" with scenarios {
  set_time_limit(5m)
  two_worlds.run(play, worlds => {
    (ann, (bo, _), cy) = (joined("Ann"), invited("bo"), joined("Cy"))
    team = Team { ann, bo, cy, id: ann.send(Server.documents.create("Plans", "We will see.")) }
    merging = team.revision(["We will merge."], note: "Before Legal sees it")
    splitting = team.revision(["We will split."])
    _ = worlds.secretly_either(
      owner: ann,
      outsiders: [bo],
      () => ann.post_call(merging),
      () => ann.post_call(splitting),
    )

    team.revise(["We will grow.", "Soon."])
    team.name_reviewers(["bo@example.com"])

    // He leaves the first paragraph on his list, where a note on it would show.
    team.approve(bo, 2)
    team.object(bo, 2, "Why?")
    bo.send(Server.verdicts.approve_all(team.id, Seen.of([team.reading(bo, 2).value].list())))
    try_guesses(bo, team.id, paragraph_id: 1)
  })
}

test "a reviewer who has been dropped can't tell what the document says now" with scenarios {
  set_time_limit(5m)
  two_worlds.run(play, worlds => {
    team = new_team()
    team.approve(team.bo, 3)
    team.object(team.bo, 2, "Too low.")
    team.bo.send(
      Server.verdicts.approve_all(team.id, Seen.of([team.reading(team.bo, 1).value].list()))
    )
    team.drop_reviewer("bo@example.com", objections: 1)
    _ = worlds.secretly_either(
      owner: team.ann,
      outsiders: [copy team.bo, invited("mal").0],
      () => team.ann.post_call(Server.paragraphs.add(team.id, none, "We will merge.")),
      () => team.ann.post_call(Server.paragraphs.add(team.id, none, "We will split.")),
    )
    try_guesses(team.bo, team.id)
  })
}

test "naming an address doesn't tell the author whether it has an account" with scenarios {
  set_time_limit(5m)
  two_worlds.run(play, worlds => {
    (admin, (ann, _), reviewer) = (signed_in("admin"), invited("ann"), joined("reviewer-ann"))
    _ = worlds.secretly(
      owner: admin,
      outsiders: [ann],
      () => admin.post_call(Server.people.invite("Diana", "di@example.com", :member)),
    )

    team = run_a_review("ann", ann, reviewer)
    team.name_reviewers(["di@example.com"])
    team.rename("Bait")
    team.rewrite(1, "Who are you?")
    team.remove(2)
    team.restore(2)
  })
}

// These are the calls that two_worlds can't make up by itself.
fn try_edits(outsider: TestClient, id: Str) {
  _ = outsider.post_call(Server.documents.rename(id, Edit.of("Travel", "Trips")))
  _ = outsider.post_call(Server.paragraphs.rewrite(id, 4, Edit.of("We will merge.", "No.")))
}

// Sends a guess at a paragraph's words by each call that compares them with the saved ones.
fn try_guesses(
  outsider: TestClient,
  id: Str,
  paragraph_id: Int = 4,
  text: ParagraphText = "We will merge.",
) {
  guess = Wording { text }
  reading = verdicts.Reading { paragraph_id, wording: guess, verdict_count: 0 }
  objection = Objection { comment: "Too low.", at: Moment.epoch(), reply: none }
  edition = acceptance.Edition { title: "Desks", wordings: [guess], reviewers: ["bo@example.com"] }
  basis = Basis {
    paragraphs: [Paragraph { id: paragraph_id, wording: guess }],
    next_paragraph_id: paragraph_id + 1,
    deleted_ids: [],
  }

  _ = outsider.post_call(Server.revisions.preview(id, text, []))
  for call in [
    Server.revisions.send(id, text, [], Seen.of(basis), none),
    Server.taking_back.take_back(id, Seen.of(1)),
    Server.verdicts.approve(id, Seen.of(reading)),
    Server.verdicts.object(id, Seen.of(reading), "No."),
    Server.verdicts.approve_all(id, Seen.of([reading].list())),
    Server.verdicts.reply(id, paragraph_id, "bo@example.com", Seen.of(objection), "No."),
    Server.paragraphs.remove(id, paragraph_id, Seen.of(guess), false),
    Server.paragraphs.remove(id, paragraph_id, Seen.of(guess), true),
    Server.paragraphs.restore(id, paragraph_id, Seen.of(guess)),
    Server.acceptance.accept(id, Seen.of(edition)),
    Server.acceptance.delete(id, Seen.of(edition)),
  ] {
    _ = outsider.post_call(call)
  }

  try_edits(outsider, id)
}

// List what a lower role may use after `except`, so that a route that's added later is refused too.
const only_for_admins = """
  /_calls/people/* except /_calls/people/list /_calls/people/invite /_calls/people/withdraw
  /_calls/people/set_disabled
  """

// This is called for each of two users, on one server. If the test can't make an export work, it
// prints a line to add here, and a release waits for that.
fn set_up_users(name: Str) -> Customer {
  (user, signed_out, admin) = (joined(name), joined("old-{name}"), signed_in("admin"))
  expect signed_out.post("/_calls/sign_out", "").status() == 204
  ((clerk, _), (leaver, leaver_id)) =
    (invited("clerk-{name}", :staff), invited("left-{name}", :staff))
  (reviewer, dropped) = (joined("reviewer-{name}"), joined("dropped-{name}"))
  id = run_a_review(name, user, reviewer).id
  user.send(Server.reviewers.add(id, ["left-{name}@example.com", "dropped-{name}@example.com"]))
  dropping = user.new_call(Server.reviewers.drop(id, "dropped-{name}@example.com", Seen.of(0)))
  Customer {
    people: [user, reviewer],
    staff: [copy admin, copy clerk],
    staff_only: ["/_calls/people/*"],
    refused: [(signed_out, "/_calls/account/my_name"), (clerk, only_for_admins)],
    leavers: [
      (leaver, admin.new_call(Server.people.set_disabled(leaver_id, true))),
      (dropped, dropping),
    ],
  }
}

// Makes each call whose arguments the test couldn't guess.
fn run_a_review(name: Str, author: TestClient, reviewer: TestClient) -> Team {
  address: Text = "reviewer-{name}@example.com"
  id = author.send(Server.documents.create("Plans", "By {name}.\n\nFor {name}.", [copy address]))
  team = Team { ann: author, bo: reviewer, cy: joined("bystander-{name}"), id }

  team.leave(reviewer)
  team.name_reviewers([copy address])
  team.approve(reviewer, 1)
  reviewer.send(Server.verdicts.approve_all(id, Seen.of([team.reading(reviewer, 2).value].list())))
  team.accept()
  author.send(Server.acceptance.reopen(id, Seen.of(team.seen_by(author).accepted_at else never)))
  team.object(reviewer, 1, "Why?")
  author.send(team.reply_to_bo(1, "Because."))
  team.rewrite(2, "For us.")
  team.add("And you.")
  team.remove(2)
  team.restore(2)
  team.revise(["By {name}!", "For {name}."])
  team.take_back()
  team.revise(["By {name}.", "For {name}.", "From {name}."], note: "One more.")

  // This text has no name in it, since the test has others copy the call and read what they made.
  scrap = team.with_draft("Scrap", "Never\n\nmind.")
  scrap.remove(2)
  author.send(Server.acceptance.delete(scrap.id, scrap.edition()))
  team
}
