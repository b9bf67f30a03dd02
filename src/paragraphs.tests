import server/scenarios
import ./main { play }
import ./team { Team, new_team, reviewed_by_bo }
import ./verdicts

with scenarios

fn order(team: Team) -> List<Int> { team.seen_by(team.ann).paragraphs.map(it => it.id) }

test "a rewrite sends reviewers back to that paragraph alone" {
  play(() => {
    team = new_team()
    team.approve_everything()
    team.rewrite(2, "Spend up to $90 a night.")
    for reviewer in [copy team.bo, copy team.cy] {
      expect team.standings(reviewer) == [:approved, :changed, :approved]
    }

    expect team.seen_by(team.ann).paragraphs.map(it => it.is_holding_up) == [false, true, false]
  })
}

test "each reviewer is given the wording that they themselves last judged" {
  play(() => {
    team = new_team()
    team.approve(team.bo, 2)
    team.rewrite(2, "Spend $90.")
    team.object(team.cy, 2, "Too low.")
    team.rewrite(2, "Spend $100.")
    team.rewrite(2, "Spend $110.")
    expect team.paragraph(team.bo, 2).own?.last_judged?.text == "Spend up to $80 a night."
    expect team.paragraph(team.cy, 2).own?.last_judged?.text == "Spend $90."
  })
}

test "a verdict on outdated wording is refused, with any that were sent beside it" {
  play(() => {
    team = new_team()
    (first, second) = (team.reading(team.bo, 1), team.reading(team.bo, 2))
    team.rewrite(2, "Spend up to $8,000 a night.")
    for call in [
      Server.verdicts.approve(team.id, second),
      Server.verdicts.object(team.id, second, "Too low."),
      Server.verdicts.approve_all(team.id, Seen.of([first.value, second.value].list())),
    ] {
      expect team.bo.send(call) fails e and e.message.starts_with("Paragraph 2 has changed since")
    }

    expect team.standings(team.bo) == [:unread, :unread, :unread]
  })
}

test "an approval that races a rewrite never counts for the new wording" {
  play(() => {
    team = new_team()
    statuses = team.race(
      ann: Server.paragraphs.rewrite(team.id, 1, Edit.of("Go by train.", "Go by jet.")),
      bo: Server.verdicts.approve(team.id, team.reading(team.bo, 1)),
    )
    expect team.paragraph(team.bo, 1).wording.text == "Go by jet."
    expect team.standings(team.bo)[0] == if statuses.bo == 200 { :changed } else { :unread }
  })
}

test "saving a paragraph with only more space around it sends nobody back" {
  play(() => {
    team = new_team()
    team.approve_everything()
    team.rewrite(1, " Go by train.\n")
    expect team.seen_by(team.ann).stage is :ready
  })
}

test "a rewrite doesn't overwrite one that the author made in another tab" {
  play(() => {
    team = new_team()
    team.rewrite(1, "Go by bus.")
    late = Server.paragraphs.rewrite(team.id, 1, Edit.of("Go by train.", "Go by tram."))
    expect team.ann.send(late) fails e and e.code == "changed_elsewhere"
  })
}

test "approvals follow their paragraphs as others are added and moved" {
  play(() => {
    team = new_team()
    team.approve(team.bo, 2)
    team.add("Book early.", before: 2)
    team.add("Have fun.")
    expect order(team) == [1, 4, 2, 3, 5]
    team.move(1, before: 3)
    expect order(team) == [4, 2, 1, 3, 5]
    team.move(5, before: 4)
    expect team.standings(team.bo) == [:unread, :unread, :approved, :unread, :unread]
    team.move(2, before: none)
    expect order(team) == [5, 4, 1, 3, 2]
    expect team.standings(team.bo) == [:unread, :unread, :unread, :unread, :moved]
  })
}

test "a verdict from before a move is refused, with any that were sent beside it" {
  play(() => {
    team = reviewed_by_bo(["A", "B", "C"])
    screen = [1, 2, 3].map(it => team.reading(team.bo, it).value)
    team.move(3, before: 1)
    for call in [
      Server.verdicts.approve(team.id, Seen.of(screen[2])),
      Server.verdicts.object(team.id, Seen.of(screen[2]), "No."),
      Server.verdicts.approve_all(team.id, Seen.of(screen)),
    ] {
      expect team.bo.send(call) fails e
        and e.message.starts_with("Paragraph 1 has been moved since")
    }

    expect team.standings(team.bo) == [:unread, :unread, :unread]
    team.bo.send(Server.verdicts.approve(team.id, Seen.of(screen[0])))
    expect team.standings(team.bo) == [:unread, :approved, :unread]
  })
}

test "neither moving a paragraph back nor restoring its words undoes a move" {
  play(() => {
    team = reviewed_by_bo(["A", "B", "C"])
    team.approve_everything()
    team.move(2, before: each(3, 2))
    expect team.seen_by(team.ann).stage is :ready

    team.move(2, before: none)
    team.move(2, before: 3)
    expect team.standings(team.bo) == [:approved, :moved, :approved]
    team.rewrite(2, "Bee")
    team.rewrite(2, "B")
    expect team.standings(team.bo) == [:approved, :moved, :approved]
  })
}

test "an approval that races a move never counts for the new place" {
  play(() => {
    team = reviewed_by_bo(["A", "B"])
    statuses = team.race(
      ann: Server.paragraphs.move(team.id, 1, none),
      bo: Server.verdicts.approve(team.id, team.reading(team.bo, 1)),
    )
    expect team.standings(team.bo)[1] == if statuses.bo == 200 { :moved } else { :unread }
  })
}

test "removing a paragraph that has been judged needs everyone's approval" {
  play(() => {
    team = new_team()
    team.approve_everything()
    team.remove(3)
    team.approve(team.bo, 3)
    expect team.standings(team.cy) == [:approved, :approved, :changed]

    team.restore(3)
    expect team.standings(team.bo) == [:approved, :approved, :changed]
    expect team.standings(team.cy) == [:approved, :approved, :approved]
  })
}

test "a removal is reviewed if anyone has given a verdict since the paragraph was added" {
  play(() => {
    team = reviewed_by_bo(["A", "B"])
    team.approve(team.bo, 1)
    team.remove(2)
    expect team.paragraph(team.bo, 2).wording.is_struck
    expect team.accept() fails e and e.message.starts_with("It can't be accepted until")
    team.approve(team.bo, 2)

    team.add("C")
    team.remove(3)
    expect order(team) == [1, 2] and team.seen_by(team.ann).stage is :ready

    team.add("D")
    team.add("E")
    team.approve(team.bo, 4)
    team.remove(5)
    expect team.paragraph(team.bo, 5).wording == Wording { text: "E", is_struck: true }
  })
}

test "a deletion that races a verdict never turns into a striking out" {
  play(() => {
    team = reviewed_by_bo(["A", "B"])
    statuses = team.race(
      ann: Server.paragraphs.remove(team.id, 2, Seen.of(Wording { text: "B" }), false),
      bo: Server.verdicts.approve(team.id, team.reading(team.bo, 1)),
    )
    expect team.edition().value.wordings[1..].map(it => it.is_struck)
      == if statuses.ann == 200 { List<Bool>() } else { [false] }
  })
}

test "before any verdict, a paragraph is deleted, unless it's the last" {
  play(() => {
    team = new_team()
    late = Server.verdicts.approve(team.id, team.reading(team.bo, 3))
    team.remove(3)
    team.remove(1)
    expect team.bo.send(late) fails e and e.message == "That paragraph has been deleted."
    expect team.remove(2) fails e and e.message == "A document needs at least one paragraph."
    expect order(team) == [2]
  })
}

test "an approval of a deleted paragraph doesn't land on a new one with the same words" {
  play(() => {
    team = new_team()
    late = Server.verdicts.approve(team.id, team.reading(team.bo, 3))
    team.remove(3)
    team.add("Keep receipts.")
    expect team.bo.send(late) fails e and e.message == "That paragraph has been deleted."
  })
}

test "a full document takes no more paragraphs" {
  play(() => {
    team = new_team().with_draft("Long", "a\n\n".repeat(199))
    team.add("b")
    expect team.add("c") fails e and e.message.contains("up to 200")
  })
}
