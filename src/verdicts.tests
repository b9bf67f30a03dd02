import tasks
import server/scenarios { anonymous }
import ./account { joined, signed_in }
import ./main { play }
import ./team { new_team }

with scenarios

test "a reviewer's last verdict on a paragraph is the one that counts" {
  play(() => {
    team = new_team()
    team.approve(team.bo, 1)
    team.object(team.bo, 2, "Too low.")
    expect team.standings(team.bo) == [:approved, :objected, :unread]
    team.object(team.bo, 1, "Too slow.")
    team.approve(team.bo, 2)
    expect team.standings(team.bo) == [:objected, :approved, :unread]
    expect team.standings(team.cy) == [:unread, :unread, :unread]
  })
}

test "an approval that arrives late doesn't undo a newer objection" {
  play(() => {
    team = new_team()
    late = Server.verdicts.approve(team.id, team.reading(team.bo, 2))
    team.object(team.bo, 2, "Too low.")
    expect team.bo.send(late) fails e and e.message.starts_with("You've judged paragraph 2 since")
    expect team.standings(team.bo) == [:unread, :objected, :unread]
  })
}

test "a batch is refused if it approves one paragraph over and over, or none" {
  play(() => {
    team = new_team()
    first = copy team.reading(team.bo, 1).value
    batch = List.filled_by(each(500, 0), count => Reading { ..first, verdict_count: count })
    expect team.bo.send(Server.verdicts.approve_all(team.id, Seen.of(batch))) fails e
      and e.kind is :invalid
  })
}

test "the server itself refuses an objection with no comment" {
  play(() => {
    team = new_team()
    seen = `{"paragraph_id":1,"wording":{"text":"Go by train."},"verdict_count":0}`
    for (comment, status) in [("", 400), ("  ", 400), ("Too slow.", 200)] {
      body = "\{\"id\":\"{team.id}\",\"seen\":{seen},\"comment\":\"{comment}\"}"
      expect team.bo.post("/_calls/verdicts/object", body).status() == status
      expect team.standings(team.bo)[0] == if status == 200 { :objected } else { :unread }
    }
  })
}

test "only a named reviewer can give a verdict" {
  play(() => {
    team = new_team()
    seen = team.reading(team.bo, 1)
    team.drop_reviewer("cy@example.com")
    strangers = [joined("mal"), signed_in("admin"), copy team.cy]
    for call in [
      Server.verdicts.approve(team.id, seen),
      Server.verdicts.object(team.id, seen, "No."),
      Server.verdicts.approve_all(team.id, Seen.of([seen.value].list())),
    ] {
      expect team.ann.send(call) fails e and e.kind is :forbidden
      expect anonymous().send(call) fails e and e.kind is :signed_out
      for stranger in strangers { expect stranger.send(call) fails e and e.kind is :not_found }
    }
  })
}

test "a reviewer who is named again has their old objection back" {
  play(() => {
    team = new_team()
    team.object(team.bo, 2, "Too low.")
    team.drop_reviewer("bo@example.com", objections: 1)
    team.name_reviewers(["bo@example.com"])
    expect team.standings(team.bo) == [:unread, :objected, :unread]
  })
}

test "the author's reply goes to the objection that they saw, until its reviewer judges again" {
  play(() => {
    team = new_team()
    team.object(team.bo, 2, "Too low.")
    replying = team.reply_to_bo(2, "Finance set it.")
    expect team.cy.send(replying) fails e and e.kind is :forbidden
    team.ann.send(replying)
    expect team.standings(team.bo) == [:unread, :answered, :unread]

    team.object(team.bo, 2, "Then ask them again.")
    expect team.ann.send(replying) fails e and e.message.starts_with("That objection has changed")
    expect team.standings(team.bo) == [:unread, :objected, :unread]
  })
}

test "verdicts that are sent at the same time are all kept" {
  play(() => {
    team = new_team()
    reviewers = [copy team.bo, copy team.cy]
    approvals = [1, 2, 3].map(it => Server.verdicts.approve(team.id, team.reading(team.bo, it)))
    _ = simulate(
      only: [],
      () => tasks.map_index(6, n => reviewers[n % 2].post_call(approvals[n / 2])),
    )
    expect team.seen_by(team.ann).stage is :ready
  })
}

test "an approval is saved once, even if the server crashes or its disk fails" {
  play(() => {
    team = new_team()
    same_call = team.bo.with_header("idempotency-key", "k1")
    approval = Server.verdicts.approve(team.id, team.reading(team.bo, 2))
    _ = simulate(() => same_call.post_call(approval))
    same_call.send(approval)
    expect team.standings(team.bo) == [:unread, :approved, :unread]
    expect team.reading(team.bo, 2).value.verdict_count == 1
  })
}
