// What a reviewer is told when a paragraph that they've never judged changes as they read.
import test_tabs { BrowserTab, css }
import server/scenarios { wait }
import ./main { play }
import ./screens { ask_about_rest, notice_in }
import ./team { Team, reviewed_by_bo }
import ./travel_policy { claims, dearer_hotels, hotels, scope, train, unread_policy }

with scenarios, test_tabs

test "the notice gathers changes on every tab, until it's dismissed" {
  play(() => {
    team = unread_policy()
    bo = team.open(team.bo)
    team.rewrite(3, dearer_hotels)
    expect notice_in(bo) == ["Paragraph 3 was rewritten."]
    for section in ["History", "Whole document"] {
      bo.click(section)
      expect notice_in(bo) == ["Paragraph 3 was rewritten."]
    }

    team.add("Welcome.", before: 1)
    expect notice_in(bo) == ["Paragraph 1 was added.", "Paragraph 4 was rewritten."]
    expect ask_about_rest(bo, 6).ends_with(
      "2 paragraphs changed while you had this open. Paragraph 1 was added. Paragraph 4 was rewritten."
    )
    expect team.standings(team.bo) == List.filled(6, :unread)

    bo.click("Dismiss")
    expect notice_in(bo).is_empty() and ask_about_rest(bo, 6).ends_with("as they read now.")
    team.move(5, before: 6)
    expect notice_in(bo) == ["Paragraph 1 was moved."]
  })
}

test "paragraphs share a sentence in the notice while the same was done to each" {
  play(() => {
    team = unread_policy()
    bo = team.open(team.bo)
    heading: Text = "2 paragraphs changed while you had this open."
    team.rewrite(2, "Go by bus.")
    team.rewrite(3, dearer_hotels)
    expect notice_in(bo) == ["Paragraphs 2, 3 were rewritten."]
    expect bo.texts(css(".change-notice strong")) == [heading]

    team.move(3, before: none)
    team.rewrite(2, train)
    expect notice_in(bo) == ["Paragraph 2 was rewritten.", "Paragraph 5 was rewritten and moved."]
    expect bo.texts(css(".change-notice strong")) == [heading]
  })
}

test "the notice is in view wherever the reviewer has scrolled, and clear of a phone's bars" {
  set_time_limit(3m)
  play(() => {
    team = unread_policy()
    bo = team.open(team.bo)
    bo.resize(390, 700)
    bo.scroll_by(css(".shell > header"), 0.0, 9_000.0)
    team.rewrite(3, dearer_hotels)
    expect notice_in(bo) == ["Paragraph 3 was rewritten."]
    expect bo.bounding_box(css("h1")).y < 0.0 and is_in_view(bo)

    for section in ["History", "Whole document", "To read (5)"] {
      bo.click(section)
      for distance in [-9_000.0, 400.0, 9_000.0] {
        bo.scroll_by(css(".shell > header"), 0.0, distance)
        wait(1s)
        expect is_in_view(bo)
      }
    }

    bo.scroll_by(css(".shell > header"), 0.0, -600.0)
    wait(1s)
    place = bo.bounding_box(css("h1"))
    bo.click("Dismiss")
    expect notice_in(bo).is_empty() and bo.bounding_box(css("h1")) == place
  })
}

fn is_in_view(tab: BrowserTab) -> Bool {
  (top, notice) =
    (tab.bounding_box(css(".shell > header")), tab.bounding_box(css(".change-notice")))
  top.y + top.height <= notice.y and notice.y + notice.height <= tab.bounding_box(css("nav")).y
}

const business = "Managers may fly business class."
const proviso = "That applies only to flights of over ten hours."

test "a clause that's deleted is quoted to the reviewer, and not to the author" {
  play(() => {
    team = reviewed_by_bo([business, proviso, claims])
    (ann, bo) = (team.open(team.ann), team.open(team.bo))
    if each(true, false) { team.remove(2) } else { team.revise([business, claims]) }
    expect team.texts() == [business, claims]
    expect notice_in(bo) == ["A paragraph was deleted: “{proviso}”"] and notice_in(ann).is_empty()
    expect ask_about_rest(bo, 2).ends_with("A paragraph was deleted: “{proviso}”")
  })
}

test "the notice quotes all of a clause, even if it's rewritten first, and the question its start" {
  play(() => {
    long = "x".repeat(4_000)
    team = reviewed_by_bo([business, long, claims])
    bo = team.open(team.bo)
    team.rewrite(2, "Never mind.")
    expect notice_in(bo) == ["Paragraph 2 was rewritten."]
    team.remove(2)
    expect notice_in(bo)
      == ["A paragraph was deleted: “Never mind.”", "Before that, it read: “{long}”"]
    expect ask_about_rest(bo, 2).ends_with("Before that, it read: “{"x".repeat(79)}…”")
  })
}

test "there's no notice for a judged paragraph, other news, or a page that was closed" {
  play(() => {
    team = unread_policy()
    team.approve(team.bo, 3)
    bo = team.open(team.bo)
    bo.click("Whole document")
    team.rename("Trips")
    team.name_reviewers(["cy@example.com"])
    team.approve(team.cy, 1)
    team.rewrite(3, dearer_hotels)
    expect notice_in(bo).is_empty() and bo.texts(css("figure .wording")) == [hotels, dearer_hotels]

    bo.click("Your desk")
    team.rewrite(2, "Go by bus.")
    if each(true, false) { bo.back() } else { bo.click("Read 5 paragraphs") }
    expect notice_in(bo).is_empty() and bo.texts(css("#p2 .wording")) == ["Go by bus."]
  })
}

test "a change that comes while the reviewer is offline is noticed afterward" {
  play(() => {
    team = reviewed_by_bo([scope, train, hotels])
    bo = team.open(team.bo)
    bo.set_network(:offline)
    team.rewrite(3, dearer_hotels)
    wait(1m)
    bo.set_network(:ok)
    wait(1m)
    expect notice_in(bo) == ["Paragraph 3 was rewritten."]
  })
}

test "a question that was asked before a change doesn't approve anything after it" {
  play(() => {
    team = reviewed_by_bo([business, proviso, claims])
    bo = team.open(team.bo)
    bo.click("Approve the 3 that are left")
    if each(true, false) { team.remove(2) } else { team.add("Fourth.") }

    expect notice_in(bo).size == 1
    bo.click("Approve them")
    expect team.standings(team.bo).all(it => it is :unread)
  })
}
