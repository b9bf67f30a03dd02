// How much of a long paragraph each part of the page quotes.
import test_tabs { css }
import server/scenarios
import ./main { play }
import ./screens { ask_about_rest, listed_in, notice_in }
import ./team { Team, reviewed_by_bo }

with scenarios, test_tabs

// Each "é" takes two bytes and one column, so cutting by one can't pass for cutting by the other.
fn accents(count: Int) -> Text { "é".repeat(count) }

fn long_first_paragraph() -> Team { reviewed_by_bo(["Pay:\n{accents(100)}", "B", "C"]) }

test "the lists beside a document and for reordering it cut a paragraph by its bytes" {
  play(() => {
    team = long_first_paragraph()
    tab = team.open(team.ann)
    expect listed_in(tab)[1] == "Pay: {accents(37)}"
    tab.click("More for this document")
    tab.click("Reorder paragraphs")
    expect tab.texts(css("dialog .excerpt"))[0] == "Pay: {accents(77)}"
  })
}

test "a preview quotes a missing paragraph on one line of 80 columns" {
  play(() => {
    team = long_first_paragraph()
    tab = team.open(team.ann)
    tab.click("Revise the text")
    tab.type("Text", "A\n\nB\n\nC")
    tab.click("Preview")
    tab.click("Choose what paragraph 1 replaces")
    expect tab.texts(css("option")) == ["It's new", "It replaces 1. Pay: {accents(74)}…"]
  })
}

test "a question quotes 80 columns of a deleted paragraph, and a line break takes none" {
  play(() => {
    team = long_first_paragraph()
    tab = team.open(team.bo)
    team.remove(1)
    expect notice_in(tab).size == 1
    expect ask_about_rest(tab, 2).ends_with("“Pay: {accents(75)}…”")
  })
}
