// Scenes about a whole document and its reviewers, through the page.
import test_tabs { css }
import server/scenarios { wait }
import ./main { play }
import ./team { new_team, team_in_mid_review }
import ./travel_policy { approved_policy }

with scenarios, test_tabs

test "the page counts what's settled, and what each reviewer has approved" {
  play(() => {
    team = team_in_mid_review()
    tab = team.open(team.ann)
    expect tab.is_visible("1 of 4 paragraphs approved by everyone")
    expect tab.texts(css(".tally")) == ["1 of 4", "2 of 4"]
    bos_strip = [1, 2, 3, 4].filter_map(
      n => tab.attribute(css(".reviewer:first-of-type .strip span:nth-child({n})"), "class")
    )
    expect bos_strip == ["is-unread", "is-approved", "is-changed", "is-answered"]
    expect not tab.is_visible("Accept document")
  })
}

test "once everything is approved, each person is told so, and only the author can revise it" {
  play(() => {
    team = approved_policy()
    (ann, bo) = (team.open(team.ann), team.open(team.bo))
    expect bo.texts(css(".standing p"))
      == ["Everyone has approved every paragraph. Ann can now accept it."]
    expect ann.texts(css(".standing p")) == ["Everyone has approved every paragraph."]
    ann.click("Outstanding (0)")
    expect ann.texts(css(".empty p")) == ["Every reviewer has approved every paragraph."]

    bo.visit("/documents/{team.id}/revise")
    expect bo.is_visible("Only the document's author can revise it.")
  })
}

test "the last approval lets the author accept, which locks the page until they reopen it" {
  play(() => {
    team = new_team()
    team.approve_everything()
    team.rewrite(2, "Spend $90.")
    (ann, bo) = (team.open(team.ann), team.open(team.bo))
    team.approve(team.cy, 2)
    wait(3s)
    bo.click("Approve paragraph 2")
    wait(3s)
    expect not bo.is_visible("Accept document")
    ann.click("Accept document")
    wait(3s)
    expect bo.has_text(css(".standing"), "Accepted on Mar 1, 2027")
    expect bo.has_text(css(".standing"), "with every reviewer's approval.")
    expect ann.count(css(".paper button")) == 0 and bo.count(css(".paper button")) == 0

    ann.click("Reopen to amend")
    ann.click("Reopen it")
    expect ann.is_visible("Rewrite paragraph 1") and ann.is_visible("Ready to accept")
    ann.click("More for this document")
    expect ann.texts(css("[role=menuitem]"))
      == ["Print", "Copy the text", "Change the title", "Reorder paragraphs"]
  })
}

test "the author names a reviewer and drops another, whose page then closes" {
  play(() => {
    team = new_team()
    team.approve_everything()
    (ann, bo) = (team.open(team.ann), team.open(team.bo))
    ann.click("Name reviewers")
    ann.type("Who should review it?", "di@example.com")
    ann.click("Name them")
    ann.click("Drop Bo")
    ann.click("Drop them")
    expect ann.texts(css(".reviewer strong")) == ["Cy", "di@example.com"]
    expect ann.is_visible("0 of 3 paragraphs approved by everyone")
    wait(3s)
    expect bo.is_visible("That document doesn't exist, or you aren't one of its reviewers.")
  })
}

test "the author renames a document, reorders it, shares its link and deletes it" {
  play(() => {
    team = new_team()
    tab = team.open(team.ann)
    tab.click("More for this document")
    tab.click("Change the title")
    tab.type("Title", "Trips")
    tab.click("Save title")
    expect tab.texts(css("h1")) == ["Trips"]

    tab.click("More for this document")
    tab.click("Reorder paragraphs")
    tab.press_in(css("dialog li:first-child button"), "space")
    tab.press("down")
    tab.press("space")
    tab.click("Done")
    expect tab.texts(css(".wording"))
      == ["Spend up to $80 a night.", "Go by train.", "Keep receipts."]

    tab.click("Outstanding (3)")
    tab.click("Copy link")
    expect tab.copied() is some(link)
      and link.starts_with("http")
      and link.ends_with("/documents/{team.id}")

    tab.click("More for this document")
    tab.click("Delete the document")
    tab.click("Delete it")
    expect tab.address() == "/" and team.seen_by(team.ann) fails _
  })
}

test "a reviewer leaves a review" {
  play(() => {
    team = new_team()
    tab = team.open(team.bo)
    tab.click("More for this document")
    expect tab.texts(css("[role=menuitem]")) == ["Print", "Copy the text", "Leave the review"]
    tab.click("Leave the review")
    tab.click("Leave it")
    expect tab.address() == "/" and team.seen_by(team.ann).reviewers.size == 1
  })
}
