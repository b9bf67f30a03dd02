// Taking back a revision from the document's page.
import calls { Edit, Seen }
import test_tabs { BrowserTab, css }
import server/scenarios { becomes_true, kill, start, wait }
import ../share/wording { NoteText, ParagraphText }
import ./main { play }
import ./screens { listed_in, notes_in }
import ./taking_back
import ./team { Team }
import ./travel_policy { alcohol, approved_policy, claims, dearer_hotels, hotels, scope, train }
import ./verdicts

with scenarios, test_tabs

const dearest_hotels: ParagraphText = "Hotels may cost up to $200 a night."
const button = "Take back this revision"

fn set_rate(team: Team, rate: Str, note: NoteText? = none) {
  team.revise([scope, train, rate, alcohol, claims], note: note)
}

fn take_back(team: Team) -> BrowserTab {
  tab = team.open(team.ann)
  tab.click(button)
  tab.click("Take it back")
  tab
}

test "taking back asks first, costs no rereading, and goes into the history" {
  play(() => {
    team = approved_policy()
    team.revise(
      [scope, train, "Keep every receipt.", dearer_hotels, claims],
      note: "New rates from Finance.",
    )
    (ann, bo, revised) = (team.open(team.ann), team.open(team.bo), team.seen_by(team.ann))
    expect bo.is_visible("To read (3)")
    ann.click(button)
    expect ann.has_text(css("dialog"), "3 paragraphs will change")
    expect ann.has_text(css("dialog"), "What the revision added is deleted")
    ann.click("Cancel")
    expect team.seen_by(team.ann) == revised

    ann.click(button)
    ann.click("Take it back")
    wait(3s)
    expect ann.texts(css(".paragraph .wording")) == [scope, train, hotels, alcohol, claims]
    expect bo.is_visible("To read (0)") and notes_in(bo).is_empty() and not ann.is_visible(button)

    bo.click("History")
    expect bo.texts(css(".deed, .entry .comment, .change-label"))[..9] == [
      "Ann took back the revision",
      "Paragraph 3: rewritten",
      "Paragraph 4: restored",
      "Former paragraph 3: deleted",
      "Ann revised the text",
      "New rates from Finance.",
      "Paragraph 3: added",
      "Paragraph 4: rewritten",
      "Paragraph 5: struck out",
    ]
    bo.type("History of", "Paragraph 3")
    expect bo.texts(css(".change del, .change ins")) == ["180", "120", "120", "180"]
    ann.click("Accept document")
    expect team.seen_by(team.ann).stage is :accepted
  })
}

test "an objection and its reply are as they were before the revision" {
  play(() => {
    team = approved_policy()
    team.name_reviewers(["cy@example.com"])
    for id in [1, 2, 4, 5] { team.approve(team.cy, id) }
    team.object(team.cy, 3, "Too low.")
    objection = Seen.of(team.paragraph(team.ann, 3).stances[1].objection else never)
    team.ann.send(
      Server.verdicts.reply(team.id, 3, "cy@example.com", objection, "It's the budget.")
    )
    set_rate(team, dearer_hotels)
    _ = take_back(team)

    cy = team.open(team.cy)
    expect cy.texts(css(".numeral, .paragraph .wording, .paragraph .comment"))
      == ["3", hotels, "Too low.", "The author replied: It's the budget."]
    expect cy.count(css("figure")) == 0 and team.list_of(team.bo).is_empty()
  })
}

test "only the latest revision and its note are taken back" {
  play(() => {
    team = approved_policy()
    set_rate(team, dearer_hotels, note: "First")
    set_rate(team, dearest_hotels, note: "Second")
    expect notes_in(team.open(team.bo)) == ["Second", "First"]
    _ = take_back(team)
    if each(false, true) {
      kill()
      start([])
    }

    bo = team.open(team.bo)
    expect bo.texts(css(".numeral, figure .wording")) == ["3", hotels, dearer_hotels]
    expect notes_in(bo) == ["First"] and notes_in(team.bo.open_tab("/")) == ["First"]
    expect not team.open(team.ann).is_visible(button)
  })
}

test "the offer outlasts a verdict, a new title and a restart" {
  play(() => {
    team = approved_policy()
    set_rate(team, dearer_hotels)
    team.object(team.bo, 1, "Who is staff?")
    team.rename("Trips")
    kill()
    start([])
    tab = take_back(team)
    expect tab.texts(css("#p3 .wording, #p3 .stances li")) == [hotels, "Bo approved"]
    expect tab.texts(css("h1, #p1 .comment")) == ["Trips", "Who is staff?"]
  })
}

test "an answer to a question whose offer has ended is refused with the reason" {
  play(() => {
    (team, is_revised) = (approved_policy(), each(true, false))
    set_rate(team, dearer_hotels)
    tab = team.open(team.ann)
    tab.click(button)
    if is_revised { set_rate(team, dearest_hotels) } else { team.rewrite(2, "Go by bus.") }
    shown = team.seen_by(team.ann)
    wait(each(0s, 3s))
    tab.click("Take it back")
    reason = if is_revised {
      "The text has been revised again"
    } else {
      "The paragraphs have changed"
    }

    expect tab.screen().contains("{reason} since that revision, so nothing was taken back.")
    expect team.seen_by(team.ann) == shown and team.open(team.ann).is_visible(button) == is_revised
  })
}

test "a reviewer, an accepted or reopened document and a private draft have no offer" {
  play(() => {
    team = approved_policy()
    set_rate(team, dearer_hotels)
    call = team.taking_back()
    expect not team.open(team.bo).is_visible(button)
    expect team.bo.send(call) fails e and e.kind is :forbidden

    team.approve(team.bo, 3)
    team.accept()
    tab = team.open(team.ann)
    if each(false, true) {
      tab.click("Reopen to amend")
      tab.click("Reopen it")
    }

    expect not tab.is_visible(button)
    expect team.ann.send(call) fails e and e.message.starts_with("The document has been accepted")

    draft = team.with_draft("Plans", "We merge.")
    draft.revise(["We grow."])
    expect not draft.open(team.ann).is_visible(button)
    draft.name_reviewers(["bo@example.com"])
    expect not draft.open(team.ann).is_visible(button)
    expect team.ann.send(Server.taking_back.take_back(draft.id, Seen.of(0))) fails e
      and e.message.starts_with("There's no revision to take back.")
  })
}

test "the question warns of the rereading that taking back can't spare" {
  play(() => {
    team = approved_policy()
    team.revise([train, hotels, alcohol, claims, scope, "Sixth."])
    team.approve(team.bo, 2)
    tab = team.open(team.ann)
    tab.click(button)
    for words in [
      "2 paragraphs will change",
      "1 paragraph will have to be reread",
      "only struck out",
    ] {
      expect tab.has_text(css("dialog"), words)
    }

    tab.click("Take it back")
    expect listed_in(tab) == ["Paragraph 1", scope, "Paragraph 6", "Sixth."]
  })
}

test "a verdict while the question is open doesn't stop it, and nor does a lost reply" {
  play(() => {
    team = approved_policy()
    team.revise([scope, train, hotels, alcohol, claims, "Sixth."])
    tab = team.open(team.ann)
    tab.click(button)
    team.approve(team.bo, 6)
    wait(3s)
    tab.set_network(each(:ok, :lost_reply(1)))
    tab.click("Take it back")
    expect becomes_true(1m, () => tab.is_visible("The revision has been taken back."))
    expect team.texts()[5..] == ["-Sixth."]
  })
}
