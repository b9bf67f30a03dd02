// An author's scenes, through the page.
import test_tabs { css }
import server/scenarios
import ./account { joined }
import ./main { play }
import ./team { new_team }

with scenarios, test_tabs

test "an author enters a document and names its reviewers" {
  play(() => {
    tab = joined("Ann").open_tab("/")
    tab.click("New document")
    tab.type("Title", "Travel")
    tab.type("Text", "Go by train.\n\n\nKeep receipts.\n")
    expect tab.is_visible("2 paragraphs")
    tab.paste("Reviewers", "bo@example.com, cy@example.com,")
    tab.click("Start review")

    expect tab.texts(css("h1")) == ["Travel"] and tab.is_visible("In review")
    expect tab.texts(css(".wording")) == ["Go by train.", "Keep receipts."]
    expect tab.texts(css("#p2 .stances li")) == ["bo@example.com to read", "cy@example.com to read"]
  })
}

test "a mistyped address is explained, and the text stays" {
  play(() => {
    tab = joined("Ann").open_tab("/new")
    tab.type("Title", "Travel")
    tab.type("Text", "Go by train.")
    tab.paste("Reviewers", "Bo,")
    tab.click("Start review")
    expect tab.is_visible("“Bo” isn't an email address.") and tab.value("Text") == "Go by train."
  })
}

test "the people from an author's other documents are suggested, and nobody else" {
  play(() => {
    (team, _) = (new_team(), joined("Mal"))
    tab = team.bo.open_tab("/new")
    tab.type("Reviewers", "example")
    expect tab.texts(css("[role=option]")) == ["Ann (ann@example.com)", "cy@example.com"]
  })
}
