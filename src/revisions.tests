import server/scenarios
import ./main { play }
import ./team { Team, new_team, reviewed_by_bo }
import ./travel_policy { alcohol, approved_policy, claims, dearer_hotels, hotels, scope, train }
import ./verdicts

with scenarios

test "the fewest paragraphs count as moved, and a rewritten one if it can be" {
  play(() => {
    team = approved_policy()
    match each(0..3) {
      0 => {
        team.revise([train, hotels, alcohol, claims, scope])
        expect team.list_of(team.bo) == [(5, :moved)]
      }
      1 => {
        team.revise([scope, train, alcohol, dearer_hotels, claims])
        expect team.list_of(team.bo) == [(4, :moved_and_changed)]
      }
      else => {
        team.revise([alcohol, claims, scope, train, hotels])
        expect team.list_of(team.bo) == [(1, :moved), (2, :moved)]
      }
    }
  })
}

test "two neighbours that swap are both reread, unless one of them was moved singly" {
  play(() => {
    team = approved_policy()
    if each(true, false) {
      team.revise([scope, hotels, train, alcohol, claims])
      expect team.list_of(team.bo) == [(2, :moved), (3, :moved)]
    } else {
      team.move(3, before: 2)
      expect team.list_of(team.bo) == [(2, :moved)]
    }
  })
}

test "if one of two identical neighbours is moved away, both are reread" {
  play(() => {
    team = reviewed_by_bo([scope, "Reserved.", "Reserved.", train, hotels])
    team.approve_everything()
    team.revise([scope, "Reserved.", train, hotels, "Reserved."])
    expect team.list_of(team.bo) == [(2, :moved), (5, :moved)]
  })
}

test "two clauses that swap headings are both reread, and so is the heading between them" {
  play(() => {
    team =
      reviewed_by_bo(["Employees", "May fly business class.", "Contractors", "Must fly economy."])
    team.approve_everything()
    team.revise(["Employees", "Must fly economy.", "Contractors", "May fly business class."])
    expect team.list_of(team.bo) == [(2, :moved), (3, :moved), (4, :moved)]
  })
}

test "moving a heading sends people back to the heading alone" {
  play(() => {
    team = reviewed_by_bo(["Employees", "Fly.", "Dine.", "Contractors", "Walk."])
    team.approve_everything()
    team.revise(["Employees", "Contractors", "Fly.", "Dine.", "Walk."])
    expect team.list_of(team.bo) == [(2, :moved)]
  })
}

test "a struck paragraph stays as it is, until its words restore it" {
  play(() => {
    (team, has_judged_removal) = (approved_policy(), each(true, false))
    team.remove(4)
    if has_judged_removal { team.approve(team.bo, 4) }
    team.revise([scope, train, dearer_hotels, claims])
    expect team.texts() == [scope, train, dearer_hotels, "-{alcohol}", claims]
    expect team.standings(team.bo)[3] == if has_judged_removal { :approved } else { :changed }

    restored: [Str] = [scope, train, dearer_hotels, alcohol, claims]
    expect team.preview(restored).to_read[0].count == if has_judged_removal { 1 } else { 0 }
    team.revise(restored)
    expect team.texts() == [scope, train, dearer_hotels, alcohol, claims]
    expect team.list_of(team.bo).map(it => it.0) == if has_judged_removal { [3, 4] } else { [3] }
  })
}

const limit = "The limit is $50 a day."
const closing = "Ask first.\n\nKeep receipts."

fn approved_regions() -> Team {
  team = reviewed_by_bo(["Europe", limit, "Asia", limit, "Ask first."])
  team.rewrite(5, "Ask first.\n \n\nKeep receipts.")
  team.approve_everything()
  team
}

test "a text that changes nothing saves nothing" {
  play(() => {
    team = approved_regions()
    (shown, past) = (team.seen_by(team.bo), team.history(team.bo))
    text = ["Europe", limit, "Asia", limit, closing].join("\n\n\n\n").replace("\n", "\r\n")
    team.revise([text], note: "Tidied.")
    expect team.seen_by(team.bo) == shown
    expect team.history(team.bo) == past
  })
}

test "repeated words keep their own verdicts" {
  play(() => {
    team = approved_regions()
    if each(true, false) {
      team.revise(["Europe", "The limit is $60 a day.", "Asia", limit, closing])
    } else {
      team.revise(["Europe", "Asia", limit, closing])
      expect team.texts()[..4] == ["Europe", "-{limit}", "Asia", limit]
    }

    expect team.list_of(team.bo) == [(2, :changed)]
  })
}

test "a paragraph that a revision leaves alone keeps its objection and the reply" {
  play(() => {
    team = approved_policy()
    team.object(team.bo, 5, "Too soon.")
    team.ann.send(team.reply_to_bo(5, "It's the law."))
    stances = team.paragraph(team.bo, 5).stances
    team.revise(["Welcome.", train, scope, dearer_hotels, claims])
    expect team.paragraph(team.bo, 5).stances == stances
  })
}

test "a preview can't be sent once the paragraphs have changed" {
  play(() => {
    team = approved_policy()
    late = team.revision([scope, train, dearer_hotels, alcohol, claims])
    match each(0..4) {
      0 => team.rewrite(2, "Go by bus.")
      1 => team.move(1, before: none)
      2 => team.remove(4)
      else => team.add("Sixth.")
    }

    shown = team.seen_by(team.bo)
    expect team.ann.send(late) fails e and e.message.starts_with("The paragraphs have changed")
    expect team.seen_by(team.bo) == shown
  })
}

test "a revision that races a verdict deletes what it showed as deleted, or does nothing" {
  play(() => {
    team = reviewed_by_bo(["A", "B"])
    statuses = team.race(
      ann: team.revision(["A!"]),
      bo: Server.verdicts.approve(team.id, team.reading(team.bo, 1)),
    )
    if statuses.bo == 200 {
      expect statuses.ann == 400 and team.texts() == ["A", "B"]
    } else {
      expect team.texts() == ["A!"] and team.standings(team.bo) == [:unread]
    }
  })
}

test "a text that's empty, or that has too long a paragraph, is refused" {
  play(() => {
    team = approved_policy()
    seen = Seen.of(team.preview([scope]).basis)
    (text, reason): (Text, Str) = each(
      (" \n", "Write from 1 to 200 paragraphs."),
      ("{scope}\n\n{"é".repeat(4_001)}", "Paragraph 2 is over 4,000 characters."),
    )

    expect team.preview([text]) fails e and e.message.starts_with(reason)
    expect team.ann.send(Server.revisions.send(team.id, text, [], seen, none)) fails e
      and e.message.starts_with(reason)
  })
}

test "only the author previews or revises, and not while the document is accepted" {
  play(() => {
    team = approved_policy()
    (asking, sending) = (Server.revisions.preview(team.id, scope, []), team.revision([scope]))
    expect team.bo.send(asking) fails e and e.kind is :forbidden
    expect team.bo.send(sending) fails e and e.kind is :forbidden
    team.accept()
    expect team.ann.send(asking) fails e
      and e.message.starts_with("This document has been accepted")
    expect team.ann.send(sending) fails e
      and e.message.starts_with("This document has been accepted")
  })
}
