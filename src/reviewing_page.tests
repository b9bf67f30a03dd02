// A reviewer's scenes, through the page.
import test_tabs { css, open_tab }
import server/scenarios { wait }
import ../share/wording { Comment, ParagraphText }
import ./account { join_by_form }
import ./main { play }
import ./team { new_team }
import ./travel_policy { approved_policy, dearer_hotels }

with scenarios, test_tabs

test "a reviewer approves one paragraph and objects to another, which needs a comment" {
  play(() => {
    team = new_team()
    tab = team.open(team.bo)
    tab.click("Approve paragraph 1")
    tab.click("Object to paragraph 2")
    tab.type("What has to change?", " ")
    tab.click("Send objection")
    expect tab.is_visible("Write a comment of up to 1,000 characters.")
    tab.type("What has to change?", "Too low.")
    tab.click("Send objection")

    expect tab.texts(css(".stances li:first-child")) == ["Bo approved", "Bo objects", "Bo to read"]
    expect team.open(team.cy).texts(css("#p2 .comment")) == ["Too low."]
  })
}

test "an objection was made just now, until a minute has passed" {
  play(() => {
    team = new_team()
    tab = team.open(team.ann)
    for comment in ["Too low.", "Still too low."] {
      team.object(team.bo, 2, Comment.of(comment) else panic("it's short"))
      wait(58s)
      expect tab.texts(css(".objection time")) == ["just now"]
      wait(3s)
      expect tab.texts(css(".objection time")) == ["1 minute ago"]
    }
  })
}

test "a reviewer sees the wording that they last judged beside the new wording" {
  play(() => {
    team = new_team()
    team.approve_everything()
    team.rewrite(2, "Spend up to $90 a night.")
    team.object(team.cy, 2, "Too low.")
    team.rewrite(2, "Spend up to $90 a day.")

    (bo, cy) = (team.open(team.bo), team.open(team.cy))
    expect bo.texts(css("figcaption")) == ["You approved", "It now reads"]
    expect bo.texts(css("figure .wording"))
      == ["Spend up to $80 a night.", "Spend up to $90 a day."]
    expect cy.texts(css("figcaption")) == ["You objected to", "It now reads"]
    expect cy.texts(css(".before del")) == ["night"] and cy.texts(css(".after ins")) == ["day"]
  })
}

test "a removal is shown beside what it takes away" {
  play(() => {
    team = new_team()
    team.approve_everything()
    team.remove(3)
    tab = team.open(team.bo)
    expect tab.has_text(css(".before"), "Keep receipts.")
    expect tab.has_text(css(".after"), "the paragraph is removed")
      and tab.has_text(css("#p3"), "Approve removal")
  })
}

test "a second removal, of other words, is shown beside the first" {
  play(() => {
    team = new_team()
    team.approve_everything()
    team.remove(3)
    team.approve(team.bo, 3)
    team.restore(3)
    team.rewrite(3, "Keep tickets.")
    team.remove(3)

    tab = team.open(team.bo)
    expect tab.texts(css("figure .wording")) == ["Keep receipts.", "Keep tickets."]
    expect tab.texts(css("figcaption")) == ["You approved removing", "It now removes"]
  })
}

test "a reviewer is warned if invisible characters make $19 read as $91" {
  play(() => {
    team = new_team()
    team.rewrite(2, "Spend up to $19 a night.")
    team.approve_everything()
    team.rewrite(1, "Go by bus.")
    team.rewrite(2, "Spend up to $\u{202e}19\u{202c} per night.")

    tab = team.open(team.bo)
    expect tab.count(css("#p1 .alert")) == 0
    expect tab.texts(css("#p2 .alert")) == [
      "This has invisible characters, which can change how unmarked words read. Read all of it.",
    ]

    tab.click("History")
    expect tab.texts(css(".entry ins")).has("<U+202E>")
  })
}

test "a reviewer is warned of any kind of invisible character that comes or goes" {
  set_time_limit(2m)
  play(() => {
    team = new_team()
    tab = team.open(team.bo)
    for hidden in "\u{ad}\u{61c}\u{200b}\u{200d}\u{200f}\u{202b}\u{202d}\u{2060}\u{2067}\u{fe0f}\u{e0041}".chars {
      for text in ["Pay 1 {hidden}9.", "Pay 1 9."] {
        team.approve(team.bo, 2)
        team.rewrite(2, ParagraphText.of(text) else panic("it's short"))
        wait(3s)
        expect (text, tab.count(css("#p2 .alert"))) == (text, 1)
      }
    }
  })
}

test "an approval that a rewrite overtakes is refused, and the reviewer is told why" {
  play(() => {
    team = new_team()
    tab = team.open(team.bo)
    tab.set_network(:late_request(2s))
    tab.click("Approve paragraph 2")
    team.rewrite(2, "Spend up to $8,000 a night.")
    wait(10s)
    expect tab.has_text(css("body"), "Paragraph 2 has changed since your screen showed it")
    expect tab.is_visible("Spend up to $8,000 a night.")
    expect team.standings(team.bo) == [:unread, :unread, :unread]
  })
}

test "if the wording changes as a reviewer reads, their next press on that paragraph is stopped" {
  play(() => {
    team = new_team()
    tab = team.open(team.bo)
    team.rewrite(2, "Spend up to $8,000 a night.")
    wait(3s)
    tab.click("Approve paragraph 1")
    tab.click("Approve paragraph 2")
    expect tab.has_text(css("body"), "has changed since")
    expect team.standings(team.bo) == [:approved, :unread, :unread]
    tab.click("Approve paragraph 2")
    expect team.standings(team.bo) == [:approved, :approved, :unread]
  })
}

test "an approval is saved once, whatever the network does" {
  play(() => {
    team = new_team()
    tab = team.open(team.bo)
    tab.set_network(each(:lost_request(1), :lost_reply(1), :repeat(5s)))
    tab.click("Approve paragraph 1")
    wait(45s)
    expect team.reading(team.bo, 1).value.verdict_count == 1
    expect tab.is_visible("Bo approved") and not tab.has_text(css("body"), "nothing was saved")
  })
}

test "approving the rest leaves an objection standing" {
  play(() => {
    team = new_team()
    team.object(team.bo, 2, "Too low.")
    team.ann.send(team.reply_to_bo(2, "Finance set it."))
    tab = team.open(team.bo)
    tab.click("Approve the 2 that are left")
    expect tab.is_visible("This approves paragraphs 1, 3, as they read now.")
    tab.click("Approve them")
    expect team.standings(team.bo) == [:approved, :answered, :approved]
  })
}

test "approving the rest leaves out an objection to a moved paragraph, but not to earlier words" {
  play(() => {
    (team, is_moved) = (approved_policy(), each(true, false))
    team.object(team.bo, 3, "Too low.")
    if is_moved { team.move(3, before: none) } else { team.rewrite(3, dearer_hotels) }
    for _ in 0..2 { team.add("Enjoy it.") }

    tab = team.open(team.bo)
    if is_moved {
      expect tab.texts(css(".numeral")) == ["5", "6", "7"]
      tab.click("Approve the 2 that are left")
      expect tab.is_visible("This approves paragraphs 6, 7, as they read now.")
      tab.click("Approve them")
      expect team.list_of(team.bo) == [(5, :moved)]
        and tab.texts(css("#p3 .comment")) == ["Too low."]
      expect team.accept() fails e and e.message.starts_with("It can't be accepted until")
      tab.click("Approve paragraph 5")
    } else {
      tab.click("Approve the 3 that are left")
      expect tab.is_visible("This approves paragraphs 3, 6, 7, as they read now.")
      tab.click("Approve them")
    }

    team.accept()
  })
}

test "approving the rest doesn't cover a rewrite that comes while the question is open" {
  play(() => {
    team = new_team()
    tab = team.open(team.bo)
    tab.click("Approve the 3 that are left")
    team.rewrite(2, "Spend up to $8,000 a night.")
    wait(3s)
    tab.click("Approve them")
    expect team.standings(team.bo) == [:unread, :unread, :unread]
  })
}

test "the author's reply reaches the reviewer who objected" {
  play(() => {
    team = new_team()
    team.object(team.bo, 2, "Too low.")
    (ann, bo) = (team.open(team.ann), team.open(team.bo))
    expect not bo.is_visible("Reply to Bo") and not ann.is_visible("Approve paragraph 1")
    ann.click("Reply to Bo")
    ann.type("Your reply", "Finance set it.")
    ann.click("Send reply")
    wait(3s)
    expect bo.texts(css("#p2 .comment")) == ["Too low.", "The author replied: Finance set it."]
  })
}

test "a reviewer can object straight after approving everything" {
  play(() => {
    team = new_team()
    tab = team.open(team.bo)
    tab.click("Approve paragraph 3")
    tab.click("Approve the 2 that are left")
    tab.click("Approve them")
    tab.click("Object to paragraph 1")
    tab.type("What has to change?", "I was too quick.")
    tab.click("Send objection")
    expect team.standings(team.bo) == [:objected, :approved, :approved]
  })
}

test "a comment is kept if the wording changes while it's being typed" {
  play(() => {
    team = new_team()
    tab = team.open(team.bo)
    tab.click("Object to paragraph 2")
    tab.type("What has to change?", "Too low.")
    team.rewrite(2, "Spend $90.")
    wait(3s)
    tab.click("Send objection")
    expect team.standings(team.bo)[1] is :unread and tab.value("What has to change?") == "Too low."
  })
}

test "a newcomer follows the author's link, joins, and lands on their list" {
  play(() => {
    team = new_team()
    team.name_reviewers(["di@example.com"])
    tab = open_tab("/documents/{team.id}")
    join_by_form(tab, "di")
    expect tab.is_visible("To read (3)")
  })
}
