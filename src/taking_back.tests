import server/scenarios
import ./main { play }
import ./team { Team }
import ./travel_policy { alcohol, approved_policy, claims, dearer_hotels, hotels, scope, train }
import ./verdicts

with scenarios

fn revised_policy() -> Team {
  team = approved_policy()
  team.revise([scope, train, dearer_hotels, alcohol, claims], note: "New rates.")
  team
}

test "a paragraph that the revision restored is struck out again, and its removal is approved" {
  play(() => {
    team = approved_policy()
    team.remove(4)
    team.approve(team.bo, 4)
    team.revise([scope, train, hotels, alcohol, claims])
    team.take_back()
    expect team.texts() == [scope, train, hotels, "-{alcohol}", claims]
    expect team.standings(team.bo) == List.filled(5, :approved)
  })
}

test "verdicts, replies and changes of reviewer don't end the offer, and they stay" {
  play(() => {
    team = revised_policy()
    call = team.taking_back()
    team.object(team.bo, 1, "Who is staff?")
    team.ann.send(team.reply_to_bo(1, "Everyone."))
    team.name_reviewers(["cy@example.com", "di@example.com"])
    team.leave(team.cy)
    team.drop_reviewer("di@example.com")
    team.rewrite(2, train)
    stances = team.paragraph(team.bo, 1).stances
    team.ann.send(call)
    expect team.texts()[2] == hotels and team.paragraph(team.bo, 1).stances == stances
    expect team.list_of(team.bo) == [(1, :answered)]
  })
}

test "any change to the paragraphs ends the offer, even one that's undone" {
  play(() => {
    team = revised_policy()
    late = team.taking_back()
    match each(0..5) {
      0 => team.move(1, before: none)
      1 => team.remove(4)
      2 => team.add("Sixth.")
      3 => {
        team.add("Sixth.")
        team.remove(6)
      }
      else => {
        team.rewrite(2, "Go by bus.")
        team.rewrite(2, train)
      }
    }

    shown = team.seen_by(team.ann)
    expect team.ann.send(late) fails e and e.message.starts_with("The paragraphs have changed")
    expect shown.offer is none and team.seen_by(team.ann) == shown
  })
}

test "there's no stepping further back, and no redo" {
  play(() => {
    team = revised_policy()
    first = team.taking_back()
    team.revise([scope])
    second = team.taking_back()
    team.ann.send(second)
    for call in [first, second] {
      expect team.ann.send(call) fails e and e.message.contains("has been taken back already")
    }

    expect team.texts() == [scope, train, dearer_hotels, alcohol, claims]
  })
}

// ## The rereading that taking back can't spare

test "a paragraph that's moved back is reread, whichever place it was approved in" {
  play(() => {
    team = approved_policy()
    team.revise([train, hotels, alcohol, claims, scope])
    if each(true, false) { team.approve(team.bo, 1) }
    late = Server.verdicts.approve(team.id, team.reading(team.bo, 1))
    team.take_back()
    expect team.texts() == [scope, train, hotels, alcohol, claims]
    expect team.bo.send(late) fails e and e.message.starts_with("Paragraph 1 has been moved")
    expect team.list_of(team.bo) == [(1, :moved)]
  })
}

test "an added paragraph that was there for a verdict is struck out, and holds up acceptance" {
  play(() => {
    team = approved_policy()
    team.revise([scope, "Keep every receipt.", train, hotels, alcohol, claims], note: "Audit.")
    team.approve(team.bo, 1)
    team.take_back()
    expect team.texts() == [scope, "-Keep every receipt.", train, hotels, alcohol, claims]
    expect team.list_of(team.bo) == [(2, :unread)] and team.seen_by(team.bo).notes.is_empty()
    expect team.seen_by(team.ann).stage is :in_review
  })
}

test "a verdict on the revision's wording stays its reviewer's last" {
  play(() => {
    (team, objects) = (revised_policy(), each(true, false))
    if objects { team.object(team.bo, 3, "Too high.") } else { team.approve(team.bo, 3) }
    team.take_back()
    shown = team.paragraph(team.bo, 3)
    expect team.list_of(team.bo) == [(3, :changed)]
      and shown.own?.last_judged?.text == dearer_hotels
    expect shown.stances[0].objection?.comment == if objects { some("Too high.") } else { none }
  })
}

test "taking back that races a verdict never deletes what was judged" {
  play(() => {
    team = approved_policy()
    team.revise([scope, train, hotels, alcohol, claims, "Sixth."])
    statuses = team.race(
      ann: team.taking_back(),
      bo: Server.verdicts.approve(team.id, team.reading(team.bo, 6)),
    )
    expect statuses.ann == 200
    if statuses.bo == 200 {
      expect team.texts()[5..] == ["-Sixth."] and team.list_of(team.bo) == [(6, :changed)]
    } else {
      expect statuses.bo == 400 and team.texts().size == 5
    }
  })
}
