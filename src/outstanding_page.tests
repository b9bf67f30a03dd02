// What the page tells each person is left to do.
import test_tabs { css }
import server/scenarios { wait }
import ./main { play }
import ./screens { listed_in }
import ./team { new_team, team_in_mid_review }
import ./travel_policy { approved_policy }

with scenarios, test_tabs

test "the author sees which paragraphs hold up acceptance, and because of whom" {
  play(() => {
    team = team_in_mid_review()
    tab = team.open(team.ann)
    expect listed_in(tab)
      == ["Paragraph 1", "Ask first.", "Paragraph 3", "Spend $90.", "Paragraph 4", "Keep receipts."]
    expect tab.texts(css(".outstanding small")) == [
      "Not yet read by Bo, Cy.",
      "To be reread by Bo.",
      "Objection from Cy. You've replied to Bo.",
    ]

    tab.click("Go to paragraph 3")
    expect tab.is_focused(css("#p2"))
    tab.click("Outstanding (3)")
    expect tab.texts(css(".numeral")) == ["1", "3", "4"]
  })
}

test "those who have to reread a paragraph are listed together, whatever sent them back" {
  play(() => {
    team = new_team()
    team.approve_everything()
    team.rewrite(1, "Go by bus.")
    team.approve(team.cy, 1)
    team.move(1, before: none)
    expect team.list_of(team.bo) == [(3, :moved_and_changed)]
    expect team.list_of(team.cy) == [(3, :moved)]
    expect team.open(team.ann).texts(css(".outstanding small")) == ["To be reread by Bo, Cy."]
  })
}

test "each reviewer starts with only what they themselves have to read" {
  play(() => {
    team = team_in_mid_review()
    (bo, cy) = (team.open(team.bo), team.open(team.cy))
    expect bo.is_visible("To read (3)") and bo.texts(css(".numeral")) == ["1", "3", "4"]
    expect bo.texts(css(".outstanding small"))
      == ["New to you", "Changed since you judged it", "The author replied"]
    expect cy.is_visible("To read (1)") and cy.texts(css(".numeral")) == ["1"]
    cy.click("Whole document")
    expect cy.texts(css(".numeral")) == ["1", "2", "3", "4"]
  })
}

test "a reviewer finishes their list, and a later rewrite comes back to it" {
  play(() => {
    team = team_in_mid_review()
    tab = team.open(team.cy)
    tab.click("Approve paragraph 1")
    expect tab.is_visible("To read (0)") and tab.has_text(css(".empty"), "You're up to date.")
    expect tab.texts(css(".numeral")) == ["1"]

    team.rewrite(1, "Go by bus.")
    wait(3s)
    expect listed_in(tab) == ["Paragraph 2", "Go by bus."]
  })
}

test "a paragraph's number is set apart from words that begin with a number" {
  play(() => {
    team = approved_policy()
    team.add("3. Booking", before: 5)
    for tab in [team.bo.open_tab("/"), team.open(team.bo), team.open(team.ann)] {
      expect listed_in(tab) == ["Paragraph 5", "3. Booking"]
    }
  })
}

test "an objection marks its paragraph for the author, until they rewrite it" {
  play(() => {
    team = new_team()
    team.object(team.bo, 2, "Too low.")
    tab = team.open(team.ann)
    expect tab.texts(css(".paragraph.is-objected .numeral")) == ["2"] and tab.is_visible("objected")

    team.rewrite(2, "Spend $90.")
    wait(3s)
    expect tab.texts(css(".paragraph.is-changed .numeral")) == ["2"]
    expect tab.is_visible("objected to earlier wording") and not tab.is_visible("Reply to Bo")
  })
}

test "a printed reading list can't be taken for the whole accepted document" {
  play(() => {
    team = new_team()
    team.approve_everything()
    team.rewrite(1, "Go by bus.")
    team.approve(team.cy, 1)
    tab = team.open(team.bo)
    tab.click("Approve paragraph 1")
    team.accept()
    wait(3s)
    tab.set_printing(true)
    expect tab.texts(css(".wording")) == ["Go by bus."]
    expect tab.is_visible("This shows only 1 of the document's 3 paragraphs.")
  })
}

test "whoever prints a tab gets every paragraph, or is told how many" {
  set_time_limit(2m)
  play(() => {
    team = team_in_mid_review()
    for person in [copy team.ann, copy team.bo, copy team.cy] {
      for section in ["outstanding", "whole"] {
        tab = person.open_tab("/documents/{team.id}?show={section}")
        tab.set_printing(true)
        count = tab.count(css(".paragraph"))
        expect tab.is_visible("This shows only {count} of the document's 4 paragraphs.")
          == (count < 4)
        tab.close()
      }
    }
  })
}

// The strips of progress are left out, since the paragraphs say the same.
test "the keyboard can reach every tooltip" {
  play(() => {
    team = team_in_mid_review()
    tab = each(team.ann, team.bo)
      .open_tab("/documents/{team.id}?show={each("outstanding", "whole", "history")}")
    expect tab.texts(css(`[data-tip]:not(button):not([tabindex="0"]):not(.strip span)`)).is_empty()
  })
}
