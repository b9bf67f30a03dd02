// When a reviewer sees a revision's note.
import test_tabs { css }
import server/scenarios { wait }
import ./main { play }
import ./screens { notes_in }
import ./team { Team, reviewed_by_bo }

with scenarios, test_tabs

test "notes show newest first, each until its own paragraphs have been judged" {
  play(() => {
    team = reviewed_by_bo(["A", "B", "C"])
    team.approve(team.bo, 1)
    team.revise(["A!", "B!", "C"], note: "First.")
    team.revise(["A!", "B?", "C"], note: "Second.")
    team.revise(["A!", "B.", "C"])
    (tab, desk) = (team.open(team.bo), team.bo.open_tab("/"))
    expect notes_in(tab) == ["Second.", "First."] and notes_in(desk) == ["Second.", "First."]
    expect notes_in(team.open(team.ann)).is_empty()

    team.object(team.bo, 2, "Why?")
    wait(3s)
    expect notes_in(tab) == ["First."] and notes_in(desk) == ["First."]
    tab.click("Approve paragraph 1")
    expect notes_in(tab).is_empty()

    // Both are back on his list, but he has judged them since the revisions.
    team.rewrite(1, "A?")
    team.ann.send(team.reply_to_bo(2, "Because."))
    wait(3s)
    expect team.list_of(team.bo).size == 3 and notes_in(tab).is_empty()

    team.name_reviewers(["cy@example.com"])
    expect notes_in(team.open(team.cy)) == ["Second.", "First."]
  })
}

test "a note goes when its paragraph is back to the words that were approved" {
  play(() => {
    team = reviewed_by_bo(["A", "B"])
    team.approve(team.bo, 1)
    team.revise(["A!", "B"], note: "Louder.")
    team.rewrite(1, "A")
    expect team.seen_by(team.bo).notes.is_empty()
  })
}

test "a private draft's revision leaves no note and no entry" {
  play(() => {
    team = reviewed_by_bo(["A"]).with_draft("Plans", "We merge.")
    team.revise(["We grow."], note: "Before Legal sees it")
    team.name_reviewers(["bo@example.com"])
    expect team.texts() == ["We grow."] and team.seen_by(team.bo).notes.is_empty()
    entries = team.history(team.bo).entries
    expect entries.map(it => it.action) == [:named("bo@example.com")]
  })
}
