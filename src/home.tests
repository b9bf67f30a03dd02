import test_tabs { css }
import server/scenarios { wait }
import ./account { joined }
import ./documents
import ./main { play }
import ./screens { listed_in }
import ./team { new_team, team_in_mid_review }
import ./travel_policy { unread_policy }

with scenarios, test_tabs

test "each person's desk has just the paragraphs that are waiting for them" {
  play(() => {
    team = team_in_mid_review()
    (ann, bo) = (team.ann.open_tab("/"), team.bo.open_tab("/"))
    expect listed_in(bo)
      == ["Paragraph 1", "Ask first.", "Paragraph 3", "Spend $90.", "Paragraph 4", "Keep receipts."]
    expect bo.is_visible("Read 3 of 4 paragraphs")
    expect listed_in(team.cy.open_tab("/")) == ["Paragraph 1", "Ask first."]
    expect listed_in(ann) == ["Paragraph 4", "Keep receipts."]
    ann.click("See objections to 1 paragraph")
    expect ann.is_visible("Photos should do.")
    expect joined("Di").open_tab("/").is_visible("No documents yet")
  })
}

test "the table has each document's author, status and progress, newest first" {
  play(() => {
    team = team_in_mid_review()
    _ = team.bo.send(Server.documents.create("Lunch", "Soup."))
    _ = team.cy.send(Server.documents.create("Desks", "a\n\n".repeat(6), ["bo@example.com"]))
    tab = team.bo.open_tab("/")
    expect tab.texts(css("td")) == [
      "Desks", "Cy", "In review", "0 of 6 paragraphs",
      "Lunch", "You", "Draft", "0 of 1 paragraph",
      "Travel", "Ann", "In review", "1 of 4 paragraphs",
    ]
    expect tab.is_visible("And 2 more.") and tab.is_visible("Read 6 paragraphs")
  })
}

test "a search of the table leaves just the documents that match" {
  play(() => {
    team = unread_policy()
    _ = team.with_draft("Lunch", "Soup.")
    tab = team.ann.open_tab("/")
    expect tab.count(css("tbody tr")) == 2
    tab.type(css("input[type=search]"), "lun")
    wait(1s)
    expect tab.texts(css("td")) == ["Lunch", "You", "Draft", "0 of 1 paragraph"]
  })
}

test "a document that's ready waits for its author alone, until it's accepted" {
  play(() => {
    team = new_team()
    team.approve_everything()
    ann = team.ann.open_tab("/")
    expect ann.is_visible("Go and accept it")
    expect team.bo.open_tab("/").is_visible("Nothing. You're up to date.")
    team.accept()
    wait(3s)
    expect ann.is_visible("Nothing. You're up to date.") and ann.is_visible("Accepted")
  })
}

test "a reply or a removal moves an objection from the author's desk to the reviewer's" {
  play(() => {
    team = new_team()
    team.object(team.bo, 1, "Too slow.")
    team.object(team.bo, 2, "Too low.")
    team.ann.send(team.reply_to_bo(1, "You can work on it."))
    team.remove(2)
    expect team.ann.open_tab("/").is_visible("Nothing. You're up to date.")
    expect team.bo.open_tab("/").texts(css(".errand small"))
      == ["The author replied", "The author wants to remove it", "New to you"]
  })
}

test "a stranger's long document adds little to a desk" {
  play(() => {
    (mal, bo) = (joined("Mal"), joined("Bo"))

    // Accents take no width, however many there are.
    text = each("a{"\u{301}".repeat(3_999)}", "a\n\n".repeat(200))
    _ = mal.send(Server.documents.create("Hello", text, ["bo@example.com"]))
    expect bo.post_call(Server.home.summaries()).body.size < 1_000
  })
}
