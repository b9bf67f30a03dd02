// Holds naming to what sign-in does, which is the judge of whose an address is.
import test_tabs { css, open_tab }
import server/scenarios { anonymous }
import ../share/joining { anyone_may_join }
import ./account { join_by_form, joined, joined_as, signed_in, signed_in_as }
import ./documents
import ./home
import ./main { play }
import ./team { new_team }

with scenarios, test_tabs

// Some of each family sign in to one account, and the rest only look as if they would.
const families: List<List<Text>> = [
  ["ZOË@Example.com", "zoë@example.com", "zoe\u{308}@example.com", "zoe@example.com"],
  ["zed@BÜCHER.example", "zed@bücher.example", "zed@bucher.example", "zed@xn--bcher-kva.example"],
  ["ΟΔΟΣ@example.com", "οδος@example.com", "οδοσ@example.com", "οδός@example.com"],
  ["STRAẞE@example.com", "straße@example.com", "strasse@example.com"],
  ["İp@example.com", "I\u{307}p@example.com", "ıp@example.com", "ip@example.com"],
  ["\u{212a}im@example.com", "\u{212a}IM@example.com", "kim@example.com"],
  ["ſë@example.com", "ſË@example.com", "së@example.com"],
  ["\u{212b}sa@example.com", "åsa@example.com", "\u{ff41}sa@example.com", "asa@example.com"],
  ["a\u{1fef}@example.com", "a`@example.com", "a/b@example.com", "a?b@example.com"],
  ["a..b@example.com", "a.b@example.com", "a.b+c@example.com", "用户@例子.example"],
]

test "a document reaches just the account that signs in with the address that was named" {
  set_time_limit(5m)
  play(() => {
    family = families[each(0..families.size)]
    spellings = each(family, family.reversed())
    ann = joined("Ann")
    ids = spellings.map(it => ann.send(Server.documents.create("Hello", "Hello.", [it])))
    for spelling in spellings {
      signing_in = anonymous().post_call(Server.account.sign_in(spelling, "a-password"))
      if signing_in.status() != 200 { _ = joined_as(spelling) }
    }

    people = spellings.map(it => signed_in_as(it))
    accounts = people.map(it => it.send(Server.account.my_name()))
    for reader, person in people {
      desk = person.send(Server.home.summaries()).map(it => it.id)
      expect ids.map(it => desk.has(it)) == accounts.map(it => it == accounts[reader])
    }
  })
}

// In such a field, Chromium refuses zoë@example.com, and sends bücher.example in another spelling.
test "no address is typed into a browser's own kind of email field" {
  play(() => {
    joining = open_tab("/")
    expect joining.is_visible("Create an account") == anyone_may_join
    if anyone_may_join { joining.click("Create an account") }
    for tab in [
      joining,
      open_tab("/"),
      open_tab("/forgot-password"),
      signed_in("admin").open_tab("/people"),
    ] {
      expect tab.count(css("input[name=email]")) == 1 and tab.count(css("input[type=email]")) == 0
    }
  })
}

test "zoë is named, joins and approves, all through the page" {
  play(() => {
    team = new_team()
    _ = team.ann.send(Server.documents.create("Lunch", "Soup.", ["chloë.zoë@example.com"]))
    (ann, zoe) = (team.open(team.ann), open_tab("/"))
    ann.click("Name reviewers")
    ann.type("Who should review it?", "zoë@example.com")
    ann.press("enter")
    ann.click("Name them")
    expect ann.texts(css(".reviewer strong")).last() == "zoë@example.com"

    join_by_form(zoe, "zoë")
    zoe.click("Read 3 paragraphs")
    zoe.click("Approve paragraph 1")
    expect zoe.is_visible("zoë approved")
  })
}

test "someone whose browser respelled their domain is told what to sign in with" {
  play(() => {
    _ = joined_as("zed@xn--bcher-kva.example")
    expect anonymous().send(Server.account.sign_in("zed@bücher.example", "a-password")) fails e
      and e.message.ends_with("may have signed you up as zed@xn--bcher-kva.example.")
  })
}

test "space around an address is ignored" {
  play(() => {
    team = new_team()
    team.name_reviewers(["di@example.com"])
    expect team.standings(joined_as(" di@example.com ")) == [:unread, :unread, :unread]
  })
}
