import test_tabs { css }
import server/scenarios { wait }
import ./main { play }
import ./screens { notes_in }
import ./team { Team, new_team, reviewed_by_bo }
import ./travel_policy { unread_policy }

with scenarios, test_tabs

test "the history says who did what, and can be narrowed to a paragraph" {
  play(() => {
    team = new_team()
    team.approve(team.bo, 3)
    team.approve(team.bo, 1)
    team.approve(team.cy, 1)
    team.object(team.bo, 2, "Too low.")
    team.rewrite(2, "Spend $90.")
    team.object(team.bo, 2, "Still too low.")
    team.drop_reviewer("bo@example.com", objections: 1)
    team.remove(3)
    team.move(2, before: 1)

    tab = team.open(team.cy)
    tab.click("History")
    expect tab.texts(css(".deed")) == [
      "Ann moved a paragraph from number 2 to number 1",
      "Ann removed paragraph 3",
      "Ann dropped bo@example.com, who had 1 open objection",
      "Bo objected to paragraph 1",
      "Ann rewrote paragraph 1",
      "Bo objected to paragraph 1",
      "Cy approved paragraph 2",
      "Bo approved paragraphs 2, 3",
      "Ann named cy@example.com as a reviewer",
      "Ann named bo@example.com as a reviewer",
    ]
    expect tab.texts(css(".entry .comment")) == ["Still too low.", "Too low."]

    tab.type("History of", "Paragraph 3")
    expect tab.texts(css(".deed")) == ["Ann removed paragraph 3", "Bo approved paragraph 3"]
    tab.click("Go to paragraph 3")
    expect tab.is_focused(css("#p3"))
  })
}

test "approvals share an entry only if they're within half an hour" {
  play(() => {
    team = unread_policy()
    team.approve(team.bo, 1)
    wait(29m)
    team.approve(team.bo, 2)
    wait(31m)
    team.approve(team.bo, 3)

    tab = team.open(team.ann)
    tab.click("History")
    expect tab.texts(css(".deed")) == [
      "Bo approved paragraph 3",
      "Bo approved paragraphs 1, 2",
      "Ann named bo@example.com as a reviewer",
    ]
  })
}

test "the history has words for a deletion, a reply, a restoration, a new title and leaving" {
  play(() => {
    team = unread_policy()
    team.remove(5)
    team.object(team.bo, 3, "Too low.")
    team.ann.send(team.reply_to_bo(3, "Finance set it."))
    team.remove(4)
    team.restore(4)
    team.rename("Trips")
    team.leave(team.bo)

    tab = team.open(team.ann)
    tab.click("History")
    expect tab.texts(css(".deed")) == [
      "Bo left the review",
      "Ann changed the title from “Travel” to “Trips”",
      "Ann restored paragraph 4",
      "Ann removed paragraph 4",
      "Ann replied to an objection to paragraph 3",
      "Bo objected to paragraph 3",
      "Ann deleted a paragraph that nobody had judged",
      "Ann named bo@example.com as a reviewer",
    ]
  })
}

test "the text that was accepted can still be read after an amendment" {
  play(() => {
    team = new_team()
    team.approve_everything()
    team.accept()
    tab = team.open(team.ann)
    tab.click("Reopen to amend")
    tab.click("Reopen it")
    team.rewrite(1, "Go by jet.")
    tab.click("History")
    tab.click("The text that was accepted")
    expect tab.texts(css("details p"))
      == ["1. Go by train.", "2. Spend up to $80 a night.", "3. Keep receipts."]
  })
}

test "reviewers don't see what a private draft used to say" {
  play(() => {
    team = new_team().with_draft("Desks", "Bo is noisy.")
    team.rewrite(1, "We need a quiet room.")
    team.name_reviewers(["bo@example.com"])
    entries = team.history(team.bo).entries
    expect entries.map(it => it.action) == [:named("bo@example.com")]
  })
}

test "a draft isn't called private once its reviewers have gone, since its history goes on" {
  play(() => {
    team = new_team().with_draft("Desks", "Be quiet.")
    expect team.open(team.ann).has_text(css(".standing"), "Only you can see this draft.")

    team.name_reviewers(["bo@example.com"])
    team.leave(team.bo)
    expect team.open(team.ann).texts(css(".standing p")) == [
      "This has no reviewers now. Anyone you name will see each of your changes in its history.",
    ]
  })
}

test "a long history goes on where its first page ends" {
  play(() => {
    team = new_team()
    for number in 1..=101 { team.object(team.bo, 1, "No {number}") }
    tab = team.open(team.ann)
    tab.click("History")
    expect tab.count(css(".entry")) == 100
    tab.click("Older")
    expect tab.count(css(".entry")) == 3 and tab.texts(css(".entry .comment")) == ["No 1"]
  })
}

test "a rewrite's entry shows the words that went and those that came" {
  play(() => {
    team = new_team()
    team.rewrite(1, "Go by bus.")
    tab = team.open(team.bo)
    tab.click("History")
    expect tab.texts(css(".entry del")) == ["train"] and tab.texts(css(".entry ins")) == ["bus"]
  })
}

test "a rewrite that's undone doesn't hide that a dropped reviewer objected" {
  play(() => {
    team = new_team()
    team.approve_everything()
    team.object(team.bo, 2, "Too low.")
    team.rewrite(2, "Spend $90.")
    team.drop_reviewer("bo@example.com", objections: 1)
    team.rewrite(2, "Spend up to $80 a night.")
    team.accept()

    tab = team.open(team.cy)
    tab.click("History")
    expect tab.texts(css(".deed"))[2] == "Ann dropped bo@example.com, who had 1 open objection"
  })
}

test "the keyboard can find out whose address is behind a name" {
  play(() => {
    team = new_team()
    team.object(team.bo, 2, "Too low.")
    team.drop_reviewer("bo@example.com", objections: 1)
    tab = team.open(team.cy)
    tab.click("History")
    tab.type("History of", "Paragraph 2")
    tab.press_in("History of", "tab")
    wait(1s)
    expect tab.is_visible("bo@example.com")
  })
}

test "an entry was made just now, until a minute has passed" {
  play(() => {
    team = new_team()
    tab = team.open(team.bo)
    tab.click("History")
    wait(30s)
    team.approve(team.bo, 1)
    wait(25s)
    expect tab.texts(css(".entry time")) == ["just now", "just now", "just now"]
    wait(10s)
    expect tab.texts(css(".entry time")) == ["just now", "1 minute ago", "1 minute ago"]
  })
}

test "a revision is one entry, and each paragraph's history has its part" {
  play(() => {
    team = reviewed_by_bo(["Go by train.", "Ask.", "Dine.", "Tip.", "Walk.", "Rest."])
    team.approve(team.bo, 1)
    team.remove(4)
    team.add("Fly.")
    team.revise(["Ask.", "Pay.", "Tip.", "Walk.", "Go by bus.", "Rest."], note: "From Finance.")

    tab = team.open(team.bo)
    tab.click("History")
    expect tab.texts(css(".deed"))[..2] == ["Ann revised the text", "Ann added a paragraph"]
    expect tab.texts(css(".entry .comment")) == ["From Finance."]
    expect tab.texts(css(".change-label")) == [
      "Paragraph 2: struck out",
      "Paragraph 3: added",
      "Paragraph 4: restored",
      "Paragraph 6: rewritten and moved from number 1",
      "Former paragraph 7: deleted",
    ]
    expect tab.texts(css(".change > p.wording")) == ["Dine.", "Pay.", "Tip.", "Fly."]

    tab.type("History of", "Paragraph 6")
    expect tab.texts(css(".entry .comment, .change-label, .change del, .change ins"))
      == ["From Finance.", "Paragraph 6: rewritten and moved from number 1", "train", "bus"]
    tab.type("History of", "Paragraph 5")
    expect tab.count(css(".entry")) == 0
  })
}

test "a deleted paragraph that's brought back still has its history and its note" {
  play(() => {
    team = reviewed_by_bo(["Go."])
    team.revise(["Go.", "Dine."], note: "Meals.")
    team.rewrite(2, "Dine well.")
    for _ in 0..2 {
      team.revise(["Go."], note: "Shorter.")
      team.take_back()
    }

    tab = team.open(team.bo)
    expect notes_in(tab) == ["Meals."]
    tab.click("History")
    tab.type("History of", "Paragraph 2")
    expect tab.texts(css(".deed, .change-label")) == [
      "Ann took back the revision",
      "Paragraph 2: brought back",
      "Ann revised the text",
      "Former paragraph 2: deleted",
      "Ann took back the revision",
      "Paragraph 2: brought back",
      "Ann revised the text",
      "Former paragraph 2: deleted",
      "Ann rewrote paragraph 2",
      "Ann revised the text",
      "Paragraph 2: added",
    ]
  })
}

test "a page of the history ends once its revisions have 200 changes" {
  play(() => {
    team = reviewed_by_bo(["Go."])
    for word in ["a", "b", "c"] { team.revise(["Go {word}.\n\n".repeat(100)]) }

    first = team.history(team.bo)
    expect first.entries.map(it => it.id) == [3, 2]
    rest = team.bo.send(Server.history.page(team.id, none, first.next else panic("there's more")))
    expect rest.entries.map(it => it.id) == [1, 0] and rest.next is none

    team.take_back()
    expect team.history(team.bo).entries.map(it => it.id) == [4, 3]
  })
}
