// What the page says of an objector who is dropped, or who leaves.
import test_tabs { BrowserTab, css }
import server/scenarios { wait }
import ./account { joined }
import ./main { play }
import ./team { new_team, reviewed_by_bo }

with scenarios, test_tabs

fn notice(tab: BrowserTab) -> List<Text> { tab.texts(css(".parting p, .parting li")) }

test "an objector who is dropped stays in view, until they're named again" {
  set_time_limit(2m)
  play(() => {
    team = reviewed_by_bo(["A", "B"])
    team.approve_everything()
    team.name_reviewers(["cy@example.com"])
    ann = team.open(team.ann)
    ann.click("Drop cy@example.com")
    expect ann.has_text(css("dialog"), "They have no open objections.")
    team.object(team.cy, 2, "Too costly.")
    wait(each(0s, 3s))
    ann.click("Drop them")
    expect ann.has_text(css("body"), "so they weren't dropped")
    expect team.seen_by(team.cy).reviewers.size == 2

    wait(3s)
    ann.click("Drop Cy")
    expect ann.has_text(css("dialog"), "They have 1 open objection,")
    ann.click("Drop them")
    expect ann.is_visible("Every remaining reviewer has approved every paragraph.")
    ann.click("Outstanding (0)")
    expect ann.texts(css(".empty p")) == ["Every remaining reviewer has approved every paragraph."]
    ann.click("Whole document")
    ann.click("Accept document")
    for tab in [ann, team.open(team.bo)] {
      for is_printing in [true, false] {
        tab.set_printing(is_printing)
        expect tab.is_visible("Cy (cy@example.com) is no longer a reviewer, and objected to:")
        expect tab.is_visible("Paragraph 2: Too costly.")
        expect tab.has_text(
          css(".standing"),
          ", with the approval of the remaining reviewers, and over the objections below.",
        )
        expect not tab.has_text(css("body"), "every reviewer's approval")
      }
    }

    expect team.seen_by(team.cy) fails e and e.kind is :not_found
    ann.click("Reopen to amend")
    ann.click("Reopen it")
    team.name_reviewers(["cy@example.com"])
    wait(3s)
    expect notice(ann).is_empty()
    expect ann.texts(css(".outstanding small")) == ["Not yet read by Cy.", "Objection from Cy."]
  })
}

test "someone who leaves gets a notice for an objection to earlier wording, but not a withdrawn one" {
  play(() => {
    (team, di) = (new_team(), joined("Di"))
    team.object(team.cy, 1, "Too slow.")
    team.approve(team.cy, 1)
    team.leave(team.cy)
    expect notice(team.open(team.ann)).is_empty()

    team.name_reviewers(["di@example.com"])
    team.object(di, 1, "Too dear.")
    team.rewrite(1, "Go by bus.")
    team.leave(di)
    expect notice(team.open(team.bo))
      == ["Di (di@example.com) is no longer a reviewer, and objected to:", "Paragraph 1: Too dear."]
  })
}

test "the notice has each objector once, with present numbers, even with no reviewers left" {
  play(() => {
    team = new_team()
    tab = team.open(team.ann)
    team.object(team.cy, 1, "Too slow.")
    team.object(team.bo, 1, "Too dear.")
    team.object(team.bo, 2, "Too low.")
    team.object(team.bo, 3, "How long?")
    team.rewrite(2, "Spend $90.")
    team.remove(3)
    team.move(1, before: none)
    team.leave(team.cy)
    wait(3s)
    tab.click("Drop Bo")
    expect tab.has_text(css("dialog"), "They have 3 open objections,")
    tab.click("Drop them")
    expect tab.is_visible("Draft")
    expect notice(tab) == [
      "Bo (bo@example.com) is no longer a reviewer, and objected to:",
      "Paragraph 1: Too low.",
      "Paragraph 2: How long?",
      "Paragraph 3: Too dear.",
      "Cy (cy@example.com) is no longer a reviewer, and objected to:",
      "Paragraph 3: Too slow.",
    ]
  })
}

test "the desk speaks of the remaining reviewers while someone who has gone objects" {
  play(() => {
    team = new_team()
    team.approve_everything()
    team.object(team.cy, 2, "Too low.")
    team.drop_reviewer("cy@example.com", objections: 1)
    desk = team.ann.open_tab("/")
    expect desk.texts(css(".errand")) == ["Every remaining reviewer has approved every paragraph."]
    expect desk.is_visible("3 of 3 paragraphs, by the remaining reviewers")

    team.object(team.bo, 1, "Too slow.")
    expect team.open(team.ann).texts(css(".standing p"))
      == ["2 of 3 paragraphs approved by the remaining reviewers"]

    team.name_reviewers(["cy@example.com"])
    team.approve_everything()
    team.drop_reviewer("cy@example.com")
    wait(3s)
    expect desk.texts(css(".errand")) == ["Everyone has approved every paragraph."]
    expect desk.is_visible("3 of 3 paragraphs")
  })
}
