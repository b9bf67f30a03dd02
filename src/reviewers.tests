import server/scenarios
import ./account { joined, joined_as, signed_in }
import ./home
import ./main { play }
import ./people
import ./team { new_team }
import ./documents

with scenarios

test "someone who is named before they join finds the document waiting, in any case of letters" {
  play(() => {
    team = new_team()
    team.name_reviewers([" DI@example.com", "di@example.com", "bo@example.com"])
    expect team.seen_by(team.ann).reviewers.map(it => it.name)
      == ["bo@example.com", "cy@example.com", "di@example.com"]
    expect team.standings(joined("Di")) == [:unread, :unread, :unread]
  })
}

test "an address with letters beyond ASCII can be named, and isn't taken for one without them" {
  play(() => {
    team = new_team()
    (address, lookalike) =
      each(("zoë@example.com", "zoe@example.com"), ("zed@bücher.example", "zed@bucher.example"))
    team.name_reviewers([address])
    reviewer = joined_as(address)
    expect reviewer.send(Server.home.summaries()).map(it => it.id) == [team.id]
    team.approve(reviewer, 1)
    expect team.standings(reviewer) == [:approved, :unread, :unread]
    expect team.seen_by(joined_as(lookalike)) fails e and e.kind is :not_found
  })
}

test "staff can't get at a document by inviting its reviewer's address again" {
  play(() => {
    (team, admin) = (new_team(), signed_in("admin"))
    team.approve(team.bo, 1)
    for address in ["bo@example.com", "BO@Example.com"] {
      expect admin.send(Server.people.invite("Mal", address, :member)) fails e
        and e.kind is :invalid
    }

    expect team.seen_by(team.bo).reviewers[0].name == "Bo"
  })
}

test "the author is told why a reviewer can't be named" {
  play(() => {
    team = new_team()
    expect team.name_reviewers(["di@example.com", "ed"]) fails e
      and e.message == "“ed” isn't an email address."
    expect team.name_reviewers(["ANN@example.com"]) fails e
      and e.message == "You can't review your own document."
    team.name_reviewers(List.filled_by(10, n => "r{n}@example.com"))
    expect team.name_reviewers(["di@example.com"]) fails e
      and e.message == "A document can have up to 12 reviewers."
  })
}

test "a reviewer who leaves or is dropped no longer sees the document" {
  play(() => {
    team = new_team()
    team.leave(team.bo)
    expect team.seen_by(team.cy).reviewers.size == 1
    team.drop_reviewer("cy@example.com")
    for gone in [team.bo, team.cy] {
      expect team.seen_by(gone) fails e and e.kind is :not_found
      expect gone.send(Server.home.summaries()).is_empty()
    }

    expect team.seen_by(team.ann).stage is :draft
  })
}

test "one author can leave 500 documents on a desk, and another for each that its owner starts" {
  set_time_limit(5m)
  play(() => {
    team = new_team()
    creating = Server.documents.create("Hello", "Hello.", ["bo@example.com"])
    for _ in 1..500 { _ = team.ann.send(creating) }

    refusal =
      "bo@example.com hasn't started on 500 of your documents, so can't be named on more yet."
    draft = team.ann.send(Server.documents.create("Hello", "Hello.", ["cy@example.com"]))
    naming = Server.reviewers.add(draft, ["bo@example.com"])
    expect team.ann.send(creating) fails e and e.message == refusal
    expect team.ann.send(naming) fails e and e.message == refusal

    _ = team.cy.send(creating)
    team.approve(team.bo, 1)
    team.ann.send(naming)
  })
}
