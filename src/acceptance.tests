import calls { Edit }
import server/scenarios { kill, start }
import ./documents
import ./main { play }
import ./paragraphs
import ./reviewers
import ./team { Team, new_team }
import ./verdicts

with scenarios

const kept_for_good =
  "A document that was ever accepted can't be deleted, since it's the record of what was agreed."

test "a document isn't accepted while a single approval is missing" {
  play(() => {
    team = new_team()
    team.approve_everything()
    match each(0..5) {
      0 => team.object(team.cy, 3, "On second thought, no.")
      1 => {
        team.rewrite(1, "Go by train!")
        team.approve(team.bo, 1)
      }
      2 => team.remove(2)
      3 => team.add("Have fun.")
      else => team.name_reviewers(["di@example.com"])
    }

    expect team.accept() fails e and e.message.starts_with("It can't be accepted until")
  })
}

test "a document with no reviewers isn't accepted" {
  play(() => {
    team = new_team()
    for reviewer in [copy team.bo, copy team.cy] { team.leave(reviewer) }
    expect team.accept() fails e and e.message.starts_with("It can't be accepted until")
  })
}

test "of an acceptance and an objection that race, just one succeeds" {
  play(() => {
    team = new_team()
    team.approve_everything()
    statuses = team.race(
      ann: Server.acceptance.accept(team.id, team.edition()),
      bo: Server.verdicts.object(team.id, team.reading(team.bo, 1), "Wait!"),
    )
    expect [statuses.ann, statuses.bo].sorted() == [200, 400]
    expect (team.seen_by(team.ann).stage is :accepted) == (statuses.ann == 200)
  })
}

// Each call that only the author may make, and only before acceptance. Returns why each was
// refused.
fn refusals_of_edits(team: Team, person: scenarios.TestClient) -> Set<Text> {
  (id, wording) = (copy team.id, Seen.of(team.paragraph(team.ann, 1).wording))
  var reasons = Set<Text>()
  for call in [
    Server.paragraphs.add(id, none, "More."),
    Server.paragraphs.remove(id, 1, wording, true),
    Server.paragraphs.restore(id, 1, wording),
    Server.paragraphs.move(id, 1, none),
    Server.reviewers.add(id, ["di@example.com"]),
    Server.reviewers.drop(id, "cy@example.com", Seen.of(0)),
    Server.acceptance.accept(id, team.edition()),
    Server.acceptance.delete(id, team.edition()),
  ] {
    reasons.add(refusal(person, call))
  }

  reasons.add(refusal(person, Server.paragraphs.rewrite(id, 1, Edit.of("Go by train.", "Fly."))))
  reasons.add(refusal(person, Server.documents.rename(id, Edit.of("Travel", "Perks"))))
  reasons
}

fn refusal<T: Owned>(person: scenarios.TestClient, call: calls.ExportCall<T>) -> Text {
  _ = person.send(call) catch error { return error.message }
  "It wasn't refused."
}

test "a reviewer can't do what's for the author" {
  play(() => {
    team = new_team()
    team.approve_everything()
    expect refusals_of_edits(team, team.bo).into_list()
      == ["Only the document's author can do that."]
  })
}

test "an accepted document stays locked through a restart, until its author reopens it" {
  play(() => {
    team = new_team()
    team.approve_everything()
    team.accept()
    kill()
    start([])
    expect refusals_of_edits(team, team.ann).into_list()
      == ["This document has been accepted. Reopen it to make changes.", kept_for_good]
    expect team.object(team.bo, 1, "Wait!") fails e and e.message.contains("its review is over")
    expect team.leave(team.bo) fails e and e.kind is :invalid

    accepted_at = team.seen_by(team.bo).accepted_at else panic("it was accepted")
    reopening = Server.acceptance.reopen(team.id, Seen.of(accepted_at))
    expect team.bo.send(reopening) fails e and e.kind is :forbidden
    team.ann.send(reopening)
    team.rewrite(3, "Keep receipts for a year.")
    expect team.standings(team.bo) == [:approved, :approved, :changed]
  })
}

test "a document isn't accepted or deleted from a screen that's out of date" {
  play(() => {
    team = new_team()
    team.approve_everything()
    seen = team.edition()
    team.rename("Trips")
    for call in [Server.acceptance.accept(team.id, seen), Server.acceptance.delete(team.id, seen)] {
      expect team.ann.send(call) fails e and e.code == "changed_elsewhere"
    }

    team.ann.send(Server.acceptance.delete(team.id, team.edition()))
    expect team.seen_by(team.bo) fails e and e.kind is :not_found
  })
}

test "a reopened document can't be deleted, even with no reviewers or after a restart" {
  play(() => {
    team = new_team()
    team.approve_everything()
    team.accept()
    accepted_at = team.seen_by(team.ann).accepted_at else panic("it was accepted")
    team.ann.send(Server.acceptance.reopen(team.id, Seen.of(accepted_at)))
    expect refusal_to_delete(team) == kept_for_good
    for reviewer in ["bo@example.com", "cy@example.com"] { team.drop_reviewer(reviewer) }
    expect refusal_to_delete(team) == kept_for_good
    kill()
    start([])
    expect refusal_to_delete(team) == kept_for_good
    entries = team.history(team.ann).entries
    expect entries.any(it => it.action is :accepted(_))

    other = team.with_draft("Lunch", "Soup.")
    other.name_reviewers(["bo@example.com"])
    other.approve(other.bo, 1)
    expect refusal_to_delete(other) == "It wasn't refused."
  })
}

fn refusal_to_delete(team: Team) -> Text {
  refusal(team.ann, Server.acceptance.delete(team.id, team.edition()))
}
