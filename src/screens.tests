// Reads the parts of the page that scenes in several files check.
import test_tabs { BrowserTab, css }
import server/scenarios { wait }

// Each number and then its words, from the list on a desk or beside a document.
pub fn listed_in(tab: BrowserTab) -> List<Text> { tab.texts(css(".list-number, .excerpt")) }

pub fn notes_in(tab: BrowserTab) -> List<Text> { tab.texts(css(".revision-note .comment")) }

// Gives a change time to reach the page.
pub fn notice_in(tab: BrowserTab) -> List<Text> {
  wait(3s)
  tab.texts(css(".change-notice li"))
}

// Returns what the question said, and declines it.
pub fn ask_about_rest(tab: BrowserTab, count: Int) -> Text {
  tab.click("Approve the {count} that are left")
  detail = tab.texts(css("dialog p")).join(" ")
  tab.click("Cancel")
  detail
}
