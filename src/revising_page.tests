// Copying a document's text, and revising all of it in the page's editor.
import test_tabs { BrowserTab, css }
import server/scenarios { kill, start, wait }
import ./main { play }
import ./screens { notes_in }
import ./team { Team }
import ./travel_policy { alcohol, approved_policy, claims, dearer_hotels, hotels, scope, train }

with scenarios, test_tabs

test "the author and a reviewer can copy the clean text, even once it's accepted" {
  play(() => {
    team = approved_policy()
    team.remove(4)
    team.approve(team.bo, 4)
    team.accept()
    tab = team.open(if each(true, false) { team.ann } else { team.bo })
    tab.click("More for this document")
    tab.click("Copy the text")
    expect tab.copied() == [scope, train, hotels, claims].join("\n\n")
    expect tab.count(css("dialog")) == 0 and not tab.is_visible("Revise the text")
    tab.visit("/documents/{team.id}/revise")
    expect tab.count(css("textarea")) == 0
  })
}

fn open_editor(team: Team) -> BrowserTab {
  tab = team.open(team.ann)
  tab.click("Revise the text")
  tab
}

fn preview(tab: BrowserTab, texts: [Str]) {
  tab.type("Text", texts.join("\n\n"))
  tab.click("Preview")
}

fn changes(tab: BrowserTab) -> List<Text> { tab.texts(css(".change-label")) }

fn choose(tab: BrowserTab, number: Int, choice: Str) {
  tab.click("Choose what paragraph {number} replaces")
  tab.type("What paragraph {number} replaces", choice)
}

fn entry_count(team: Team) -> Int { team.history(team.ann).entries.size }

test "a revision is previewed in private, and then read under its note" {
  play(() => {
    team = approved_policy()
    team.name_reviewers(["cy@example.com"])
    team.approve_everything()
    team.object(team.cy, 3, "Too low.")
    screens = (team.seen_by(team.bo), team.seen_by(team.cy))
    entries = entry_count(team)

    ann = open_editor(team)
    ann.type("Note (optional)", "New rates from Finance.")
    preview(ann, [scope, train, "Keep every receipt.", dearer_hotels, claims])
    expect changes(ann)
      == ["Paragraph 3: added", "Paragraph 4: rewritten", "Paragraph 5: struck out"]
    expect ann.texts(css(".change del, .change ins")) == ["120", "180"]
    expect ann.texts(css(".to-read li"))
      == ["Bo gets 3 paragraphs to read.", "Cy gets 3 paragraphs to read."]
    expect (team.seen_by(team.bo), team.seen_by(team.cy)) == screens

    ann.click("Send revision")
    expect ann.address() == "/documents/{team.id}" and entry_count(team) == entries + 1
    expect team.texts()
      == [scope, train, "Keep every receipt.", dearer_hotels, "-{alcohol}", claims]
    (bo, cy) = (team.open(team.bo), team.open(team.cy))
    for tab in [bo, cy] {
      expect tab.texts(css(".revision-note .comment, .numeral"))
        == ["New rates from Finance.", "3", "4", "5"]
    }

    expect cy.texts(css("#p3 figure .wording, #p3 .comment")) == [hotels, dearer_hotels, "Too low."]
    for number in 3..=5 { bo.click("Approve paragraph {number}") }

    expect notes_in(bo).is_empty()
    kill()
    start([])
    expect notes_in(team.open(team.bo)).is_empty()
    expect notes_in(team.open(team.cy)) == ["New rates from Finance."]
  })
}

test "the editor starts with the clean text, and only sends a change that was previewed" {
  set_time_limit(3m)
  play(() => {
    team = approved_policy()
    team.remove(4)
    tab = open_editor(team)
    expect tab.value("Text") == [scope, train, hotels, claims].join("\n\n")
    tab.click("Preview")
    expect tab.is_visible("This text changes nothing, so there's nothing to send.")
    expect not tab.is_visible("Send revision")

    preview(tab, [scope])
    tab.type("Note (optional)", "x".repeat(1_001))
    tab.click("Send revision")
    expect tab.is_visible("Write a note of up to 1,000 characters.")
    tab.type("Text", train)
    expect changes(tab).is_empty() and not tab.is_visible("Send revision")
    preview(tab, [scope, "x".repeat(4_001)])
    expect tab.has_text(css(".alert"), "Paragraph 2 is over 4,000 characters.")
  })
}

test "the author can say that a new paragraph replaces a missing one" {
  play(() => {
    team = approved_policy()
    tab = open_editor(team)
    preview(tab, [scope, train, "Lodging: $180.", alcohol, claims])
    expect changes(tab) == ["Paragraph 3: struck out", "Paragraph 4: added"]
    choose(tab, 4, "It replaces 3. {hotels}")
    expect changes(tab) == ["Paragraph 3: rewritten"]
    expect tab.texts(css("figure .wording")) == [hotels, "Lodging: $180."]
    tab.click("Send revision")
    expect team.open(team.bo).texts(css(".numeral, figure .wording"))
      == ["3", hotels, "Lodging: $180."]
  })
}

test "the author can say that a rewrite is new" {
  play(() => {
    team = approved_policy()
    tab = open_editor(team)
    preview(tab, [scope, train, dearer_hotels, alcohol, claims])
    choose(tab, 3, "It's new")
    tab.click("Send revision")
    expect team.texts() == [scope, train, "-{hotels}", dearer_hotels, alcohol, claims]
    expect team.list_of(team.bo) == [(3, :changed), (4, :unread)]
  })
}

test "a correction lasts through more typing, until it's overruled or its paragraph is back" {
  play(() => {
    tab = open_editor(approved_policy())
    preview(tab, [scope, train, "Lodging: $180.", alcohol, claims])
    choose(tab, 4, "It replaces 3. {hotels}")
    preview(tab, ["Welcome.", scope, train, "Lodging: $180.", alcohol, claims])
    expect changes(tab) == ["Paragraph 1: added", "Paragraph 4: rewritten"]
    choose(tab, 1, "It replaces 3. {hotels}")
    expect changes(tab) == ["Paragraph 1: rewritten and moved from number 3", "Paragraph 4: added"]
    preview(tab, ["Welcome.", scope, train, hotels, alcohol, claims])
    expect changes(tab) == ["Paragraph 1: added"]
  })
}

test "a rewrite in another tab stops a revision, until it's previewed again" {
  play(() => {
    (team, has_previewed) = (approved_policy(), each(true, false))
    tab = open_editor(team)
    text = [scope, train, dearer_hotels, alcohol, claims].join("\n\n")
    tab.type("Text", text)
    tab.type("Note (optional)", "New rates.")
    if has_previewed { tab.click("Preview") }
    team.rewrite(2, "Go by bus where you can.")
    wait(3s)
    tab.click(if has_previewed { "Send revision" } else { "Preview" })
    expect tab.has_text(css(".alert"), "The paragraphs have changed since the editor took them up")
    expect tab.value("Text") == text and tab.value("Note (optional)") == "New rates."
    expect team.texts()[2] == hotels and not tab.is_visible("Send revision")

    tab.click("Preview")
    expect tab.texts(css(".change del, .change ins")) == ["bus", "train", "120", "180"]
    tab.click("Send revision")
    expect team.list_of(team.bo) == [(3, :changed)]
  })
}

test "only a verdict that turns a deletion into a striking out stops a revision" {
  play(() => {
    team = approved_policy()
    team.add("Sixth.")
    tab = open_editor(team)
    preview(tab, [scope, train, dearer_hotels, alcohol, claims])
    expect changes(tab) == ["Paragraph 3: rewritten", "Former paragraph 6: deleted"]
    team.object(team.bo, 1, "Who is staff?")
    tab.click("Send revision")
    expect tab.has_text(css(".alert"), "can now only be struck out") and team.texts()[2] == hotels

    tab.click("Preview")
    expect changes(tab) == ["Paragraph 3: rewritten", "Paragraph 6: struck out"]
    team.approve(team.bo, 1)
    wait(3s)
    tab.click("Send revision")
    expect team.texts() == [scope, train, dearer_hotels, alcohol, claims, "-Sixth."]
  })
}

test "a revision whose reply is lost is saved once" {
  play(() => {
    team = approved_policy()
    (tab, entries) = (open_editor(team), entry_count(team))
    preview(tab, [scope])
    tab.set_network(:lost_reply(1))
    tab.click("Send revision")
    wait(1m)
    expect tab.address() == "/documents/{team.id}" and entry_count(team) == entries + 1
  })
}
