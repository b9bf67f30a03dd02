// Copying a document's text, and revising all of it in the page's editor.
import test_tabs { css }
import server/scenarios
import ./main { play }
import ./travel_policy { approved_policy, claims, hotels, scope, train }

with scenarios, test_tabs

test "the author and a reviewer can copy the clean text, even once it's accepted" {
  play(() => {
    team = approved_policy()
    team.remove(4)
    team.approve(team.bo, 4)
    team.accept()
    tab = team.open(if each(true, false) { team.ann } else { team.bo })
    tab.click("More for this document")
    tab.click("Copy the text")
    expect tab.copied() == [scope, train, hotels, claims].join("\n\n")
    expect tab.count(css("dialog")) == 0
  })
}
