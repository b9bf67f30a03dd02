// An author's scenes, through the page.
import test_tabs { BrowserTab, css }
import unicode
import server/scenarios { TestClient, wait }
import ./account { joined }
import ./main { play }
import ./team { new_team }
import ./documents
import ./home
import ./travel_policy { alcohol, approved_policy, claims, hotels, scope, train }

with scenarios, test_tabs

test "an author enters a document and names its reviewers" {
  play(() => {
    tab = joined("Ann").open_tab("/")
    tab.click("New document")
    tab.type("Title", "Travel")
    tab.type("Text", "Go by train.\n\n\nKeep receipts.\n")
    expect tab.is_visible("2 paragraphs")
    tab.paste("Reviewers", "bo@example.com, cy@example.com,")
    tab.click("Start review")

    expect tab.texts(css("h1")) == ["Travel"] and tab.is_visible("In review")
    expect tab.texts(css(".wording")) == ["Go by train.", "Keep receipts."]
    expect tab.texts(css("#p2 .stances li")) == ["bo@example.com to read", "cy@example.com to read"]
  })
}

fn start_writing(author: TestClient) -> BrowserTab {
  tab = author.open_tab("/new")
  tab.type("Title", "Plans")
  tab.type("Text", "We will merge.")
  tab
}

test "an address that's typed but not entered starts a review, and the button says so" {
  play(() => {
    (ann, bo) = (joined("Ann"), joined("Bo"))
    tab = start_writing(ann)
    tab.type("Reviewers", "bo@example.com")
    expect tab.texts(css("footer .primary")) == ["Start review"]
    if each(true, false) {
      tab.click("Start review")
      expect bo.send(Server.home.summaries()).map(it => it.title) == ["Plans"]
    } else {
      tab.type("Reviewers", each("", "  ", "\u{a0}"))
      tab.click("Save draft")
      expect tab.has_text(css(".standing"), "Only you can see this draft.")
      expect bo.send(Server.home.summaries()).is_empty()
    }
  })
}

type Typing = address | part | spaces | nothing | with_comma
type FieldKey = enter | escape | backspace | down | tab

type FieldStep =
  | type_in(Typing)
  | paste(Typing)
  | press(FieldKey)
  | correct_chip
  | remove_chip
  | leave_and_return

type FieldSteps = List<FieldStep> where it.size <= 6

table typed(typing: Typing) -> Str {
  :address    => "bo@example.com"
  :part       => "cy"
  :spaces     => " \u{a0}"
  :nothing    => ""
  :with_comma => "di@example.com, "
}

fn use_reviewers_field(tab: BrowserTab, step: FieldStep) {
  has_chip = tab.count(css(".chip")) == 1
  match step {
    :type_in(typing) => tab.type("Reviewers", typed(typing))
    :paste(typing) => tab.paste("Reviewers", typed(typing))
    :press(:down) => tab.press_in("Reviewers", "arrowdown")
    // In an empty field, Enter would send the form.
    :press(:enter) if unicode.trim(tab.value("Reviewers")).is_empty() => {}
    :press(key) => tab.press_in("Reviewers", key.name)
    :correct_chip => if has_chip { tab.click(css(".chip > :first-child")) }
    :remove_chip => if has_chip { tab.click(css(".chip-remove")) }
    :leave_and_return => {
      tab.click("Your desk")
      tab.back()
    }
  }
}

test "however the reviewers' field is used, “Save draft” shows nobody the document" (
  steps: FieldSteps,
) {
  set_time_limit(5m)
  play(() => {
    team = new_team()
    tab = start_writing(team.ann)
    var is_correcting = false
    for step in steps {
      chips = tab.count(css(".chip"))
      use_reviewers_field(tab, step)
      if step is :correct_chip | :press(:backspace) and tab.count(css(".chip")) < chips {
        is_correcting = true
      }

      // An address that's being corrected is chosen until the field is left, even once it's erased.
      is_blank = tab.count(css(".chip")) == 0 and unicode.trim(tab.value("Reviewers")).is_empty()
      if is_blank and is_correcting {
        tab.focus("Title")
        is_correcting = false
      }

      expect tab.texts(css("footer .primary"))
        == [if is_blank { "Save draft" } else { "Start review" }]
    }

    if not tab.is_visible("Save draft") { return }
    tab.type("Title", "Plans")
    tab.type("Text", "We will merge.")
    tab.click("Save draft")
    expect tab.has_text(css(".standing"), "Only you can see this draft.")
  })
}

test "a mistyped address is explained, and the text stays" {
  play(() => {
    tab = joined("Ann").open_tab("/new")
    tab.type("Title", "Travel")
    tab.type("Text", "Go by train.")
    tab.paste("Reviewers", "Bo,")
    tab.click("Start review")
    expect tab.is_visible("“Bo” isn't an email address.") and tab.value("Text") == "Go by train."
  })
}

test "the people from an author's other documents are suggested, and nobody else" {
  play(() => {
    (team, _) = (new_team(), joined("Mal"))
    team.approve(team.bo, 1)
    tab = team.bo.open_tab("/new")
    tab.type("Reviewers", "example")
    expect tab.texts(css("[role=option]")) == ["Ann (ann@example.com)", "cy@example.com"]
  })
}

test "the author is told who a rewrite sends back" {
  play(() => {
    team = new_team()
    team.approve(team.cy, 2)
    tab = team.open(team.ann)
    tab.click("Rewrite paragraph 2")
    expect tab.value("New wording") == "Spend up to $80 a night."
    expect tab.is_visible("A change sends Cy back to this paragraph, and no other.")
    tab.type("New wording", "Spend up to $90 a night.")
    tab.click("Save wording")
    expect tab.texts(css("#p2 .wording")) == ["Spend up to $90 a night."]
    expect tab.texts(css("#p2 .stances li")) == ["bo@example.com to read", "Cy to reread"]
  })
}

test "a rewrite is refused if its paragraph was removed in another tab, and the typing stays" {
  play(() => {
    team = approved_policy()
    (tab, other_tab) = (team.open(team.ann), team.open(team.ann))
    tab.click("Rewrite paragraph 4")
    tab.type("New wording", "Wine is fine.")
    other_tab.click("More for paragraph 4")
    other_tab.click("Remove")
    other_tab.click("Remove it")
    wait(each(0s, 3s))
    tab.click("Save wording")
    expect tab.is_visible("That paragraph has been removed. Restore it first.")
    expect tab.value("New wording") == "Wine is fine."

    expect team.texts() == [scope, train, hotels, "-{alcohol}", claims]
    bo = team.open(team.bo)
    expect bo.texts(css(".outstanding small")) == ["The author wants to remove it"]
    expect not bo.screen().contains("Wine")
  })
}

test "the author inserts, adds, removes and restores paragraphs" {
  play(() => {
    team = new_team()
    team.approve(team.bo, 1)
    tab = team.open(team.ann)
    tab.click("More for paragraph 2")
    tab.click("Insert a paragraph above")
    tab.type("New paragraph", "Book early.")
    tab.click("Add paragraph")
    tab.click("Add a paragraph")
    tab.type("New paragraph", "Have fun.")
    tab.click("Add paragraph")
    tab.click("Add a paragraph")
    tab.type("New paragraph", "Never mind.")
    tab.click("Add paragraph")
    for number in [6, 3, 1] {
      tab.click("More for paragraph {number}")
      tab.click("Remove")
      tab.click("Remove it")
    }

    expect tab.texts(css(".wording")) == [
      "Removed Go by train.",
      "Book early.",
      "Removed Spend up to $80 a night.",
      "Keep receipts.",
      "Have fun.",
    ]
    tab.click("Restore paragraph 1")
    expect tab.texts(css("#p1 .wording")) == ["Go by train."] and tab.is_visible("Bo approved")
  })
}

test "a removal is refused if a verdict makes its question untrue" {
  play(() => {
    team = new_team()
    tab = team.open(team.ann)
    tab.click("More for paragraph 2")
    tab.click("Remove")
    expect tab.is_visible("Nobody has given a verdict since it was added, so it's simply deleted.")
    team.approve(team.bo, 1)
    wait(each(0s, 3s))
    tab.click("Remove it")
    expect tab.has_text(css("body"), "so nothing was removed")
    expect tab.texts(css("#p2 .wording")) == ["Spend up to $80 a night."]

    wait(3s)
    tab.click("More for paragraph 2")
    tab.click("Remove")
    expect tab.has_text(css("dialog"), "It stays in place, struck out")
    tab.click("Remove it")
    expect tab.texts(css("#p2 .wording")) == ["Removed Spend up to $80 a night."]
  })
}

test "an address that's typed in full isn't swapped for a colleague's that contains it" {
  play(() => {
    team = new_team()
    team.approve(team.bo, 1)
    tab = team.bo.open_tab("/new")
    tab.type("Reviewers", "n@example.com")
    tab.press("enter")
    expect tab.has_text(css(".chip"), "n@example.com") and not tab.has_text(css(".chip"), "ann@")
  })
}

test "a stranger can't get themselves suggested by naming an author as their reviewer" {
  play(() => {
    team = new_team()
    _ = joined("Bo.B").send(Server.documents.create("Bait", "Hello.", ["ann@example.com"]))
    tab = team.ann.open_tab("/new")
    tab.type("Reviewers", "bo")
    tab.press("enter")
    expect tab.has_text(css(".chip"), "bo@example.com")
  })
}
