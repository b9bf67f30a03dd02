// What the page shows of a paragraph that has been moved.
import test_tabs { css }
import server/scenarios { wait }
import ../share/wording { ParagraphText }
import ./main { play }
import ./screens { listed_in }
import ./team { reviewed_by_bo }
import ./travel_policy { alcohol, approved_policy }

with scenarios, test_tabs

test "a paragraph that's moved under another heading is reread, and no other" {
  play(() => {
    team =
      reviewed_by_bo(["Employees", "May fly business class.", "Contractors", "Must fly economy."])
    team.approve_everything()
    team.move(2, before: none)
    ann = team.open(team.ann)
    expect ann.is_visible("In review")
    expect ann.texts(css(".outstanding small")) == ["To be reread by Bo."]
    expect team.accept() fails e and e.message.starts_with("It can't be accepted until")
    expect team.standings(team.bo) == [:approved, :approved, :approved, :moved]

    bo = team.bo.open_tab("/")
    expect bo.texts(css(".errand small")) == ["Moved since you judged it"]
    bo.click("Read 1 of 4 paragraphs")
    expect bo.texts(css(".numeral")) == ["4"] and bo.count(css(".comparison")) == 0
    expect bo.texts(css(".move")) == ["Moved. It now follows “Must fly economy.”"]
    bo.click("Approve paragraph 4")
    expect bo.count(css(".move")) == 0
    team.accept()
  })
}

test "a new figure for Asia is reread, though it was approved for Europe" {
  play(() => {
    team = reviewed_by_bo(["Europe", "The limit is $50 a day.", "Asia", "The limit is $60 a day."])
    team.approve_everything()
    revised: [Str] = ["Europe", "The limit is $40 a day.", "Asia", "The limit is $50 a day."]
    expect team.preview(revised).to_read[0].count == 3
    team.revise(revised)

    bo = team.open(team.bo)
    expect bo.texts(css(".numeral")) == ["2", "3", "4"]
    expect bo.texts(css("#p2 .numeral, #p2 .move")) == ["4", "Moved. It now follows “Asia”"]
    for number in [2, 3] { bo.click("Approve paragraph {number}") }

    expect team.accept() fails e and e.message.starts_with("It can't be accepted until")
  })
}

test "a moved paragraph's place skips what's struck out, and quotes only opening words" {
  play(() => {
    team = reviewed_by_bo(["A", "B", "C", "D"])
    team.approve_everything()
    team.rewrite(1, ParagraphText.of("Pay:\n{"x".repeat(100)}") else panic("it's short"))
    team.remove(2)
    team.move(4, before: 3)
    tab = team.open(team.bo)
    expect tab.texts(css(".move")) == ["Moved. It now follows “Pay: {"x".repeat(74)}…”"]
    team.remove(1)
    wait(3s)
    expect tab.texts(css(".move")) == ["Moved. It now comes first."]
  })
}

test "a paragraph that's moved and removed is listed as both" {
  play(() => {
    team = approved_policy()
    team.move(4, before: 1)
    team.remove(4)
    (desk, bo) = (team.bo.open_tab("/"), team.open(team.bo))
    for tab in [desk, bo] {
      expect listed_in(tab) == ["Paragraph 1", alcohol]
      expect tab.texts(css(".errand small, .outstanding small"))
        == ["Moved, and the author wants to remove it"]
    }

    expect bo.texts(css(".move")) == ["Moved. It now comes first."]
    expect team.open(team.ann).texts(css(".outstanding small")) == ["To be reread by Bo."]
  })
}

test "a paragraph that's moved and rewritten has the comparison too" {
  play(() => {
    team = reviewed_by_bo(["A", "B", "C"])
    team.approve_everything()
    team.object(team.bo, 1, "Why?")
    team.move(1, before: none)
    team.move(3, before: 2)
    team.rewrite(3, "Sea")
    tab = team.open(team.bo)
    expect tab.texts(css(".move")) == ["Moved. It now comes first.", "Moved. It now follows “B”"]
    expect tab.texts(css("figure .wording")) == ["C", "Sea"]
    expect tab.texts(css(".outstanding small"))
      == ["Moved and changed since you judged it", "Moved since you judged it"]
    expect tab.is_visible("objected before the move")

    expect not tab.is_visible("Approve the 2 that are left")
    for number in [1, 3] { tab.click("Approve paragraph {number}") }

    expect team.seen_by(team.ann).stage is :ready
  })
}
