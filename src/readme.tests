// The first review that README.md walks through, press by press.
import test_tabs { css, open_tab }
import server/scenarios { wait }
import ./account { join_by_form }
import ./main { play }
import ./travel_policy { claims, dearer_hotels, hotels, train }

with scenarios, test_tabs

test "the example in README.md goes as it says" {
  play(() => {
    (ann, bo) = (open_tab("/"), open_tab("/", browser: "private window"))
    join_by_form(ann, "Ann")
    join_by_form(bo, "Bo")

    ann.click("New document")
    ann.type("Title", "Travel")
    ann.type("Text", [train, hotels, claims].join("\n\n"))
    ann.type("Reviewers", "bo@example.com")
    ann.click("Start review")
    wait(3s)

    bo.click("Read 3 paragraphs")
    bo.click("Approve the 3 that are left")
    bo.click("Approve them")
    bo.click("Your desk")
    wait(3s)
    expect ann.is_visible("Ready to accept")

    ann.click("Rewrite paragraph 2")
    ann.type("New wording", dearer_hotels)
    ann.click("Save wording")
    wait(3s)
    expect ann.is_visible("2 of 3 paragraphs approved by everyone")
    expect not ann.is_visible("Accept document")

    bo.click("Read 1 of 3 paragraphs")
    expect bo.texts(css(".numeral, figure .wording")) == ["2", hotels, dearer_hotels]
    bo.click("Approve paragraph 2")
    wait(3s)

    ann.click("Accept document")
    expect ann.has_text(css(".standing"), "with every reviewer's approval.")
  })
}
