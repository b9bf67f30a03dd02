// Changes a document at random under an open page. The page only compares what it's shown, so its
// notice is held to what the history says was done.
import random
import test_tabs
import server/scenarios
import ../share/events { Change }
import ../share/wording { ParagraphText }
import ./history { Entry }
import ./main { play }
import ./overview { ShownParagraph }
import ./screens { ask_about_rest, notice_in }
import ./team { Team, reviewed_by_bo }

with scenarios, test_tabs

data Done { paragraph_id: Int, deed: Text, words: Text }

test "a reviewer is told of just the changes to what they've never judged" (seed: u32) {
  set_time_limit(5m)
  _ = play_changes(seed, 12)
}

// Otherwise the test above could go on passing while its draws changed nothing.
test "a long random sitting has every kind of notice" {
  set_time_limit(5m)
  told = Set.of(play_changes(1, 150).map(it => it.deed)).into_list()
  expect told.sorted() == ["added", "deleted", "moved", "removed", "restored", "rewritten"]
}

// Returns all that Bo was told.
fn play_changes(seed: u32, step_count: Int) -> List<Done> {
  var rng = random.new(seed), told = List<Done>()
  play(() => {
    team = reviewed_by_bo(["a b", "c d", "e f", "g h", "i j"])
    bo = team.open(team.bo)
    var judged = Set<Int>(), listed = List<Done>()
    for _ in 0..step_count {
      shown = team.seen_by(team.bo).paragraphs
      paragraph = shown[rng.below(shown.size)]
      match rng.below(16) {
        0 => {
          team.approve(team.bo, paragraph.id)
          judged.add(paragraph.id)
        }
        1 | 2 if not listed.is_empty() => {
          bo.click("Dismiss")
          listed.clear()
        }
        1..=3 => bo.click(if rng.below(2) == 0 { "History" } else { "Whole document" })
        else => {
          for done in change_something(edit rng, team, shown, paragraph) {
            if judged.has(done.paragraph_id)
                and not listed.any(it => it.paragraph_id == done.paragraph_id) {
              continue
            }

            listed.push(done)
            told.push(done)
          }
        }
      }

      now = team.seen_by(team.bo).paragraphs
      sentences = notice_in(bo)
      expect Set.of(sentences.flat_map(facts_in)).into_list().sorted()
        == expected_facts(listed, now)

      left = now.count(it => it.own?.standing != :approved)
      if bo.is_visible("Approve the {left} that are left") and rng.below(4) == 0 {
        expect ask_about_rest(bo, left).ends_with(sentences.join(" "))
      }
    }
  })

  told
}

// A fact is a present number and a deed, or else the words of a deleted paragraph.
fn expected_facts(listed: [Done], now: [ShownParagraph]) -> List<Text> {
  facts = listed.filter_map(done => match now.first_where(it => it.id == done.paragraph_id) {
    some(shown) => some(Text("{shown.number} {done.deed}"))
    none => if done.deed == "deleted" { some(Text("“{done.words}”")) } else { none }
  })

  Set.of(facts).into_list().sorted()
}

fn facts_in(sentence: Text) -> List<Text> {
  if sentence.strip_prefix("A paragraph was deleted: ") is some(quoted) { return [quoted] }
  if sentence.starts_with("Before that") { return [] }

  plain = sentence.replace(",", "").replace(".", "")
  words = plain.words().list()
  deeds = words.filter(it => it.ends_with("ed") or it == "rewritten")
  words.filter_map(it => it.to_int()).flat_map(number => deeds.map(it => Text("{number} {it}")))
}

const wordings: List<ParagraphText> = ["a b", "a b!", "c d", "c d!", "e f", "g h", "x y"]

fn change_something(
  edit rng: random.Rng,
  team: Team,
  shown: [ShownParagraph],
  paragraph: ShownParagraph,
) -> List<Done> {
  (id, text) = (paragraph.id, wordings[rng.below(wordings.size)])
  before = shown.get(rng.below(shown.size + 1))?.id
  last = latest_entry(team).id
  match rng.below(8) {
    0 | 1 if team.seen_by(team.ann).offer is not none => team.take_back()
    0 => team.revise(List.filled_by(3 + rng.below(3), _ => wordings[rng.below(wordings.size)][..]))
    1 => team.add(text, before: before)
    2 => team.move(id, before)
    _ if paragraph.wording.is_struck => team.restore(id)
    3..=5 if shown.count(it => not it.wording.is_struck) > 1 => team.remove(id)
    else => team.rewrite(id, text)
  }

  entry = latest_entry(team)
  if entry.id == last { return [] }
  done = Done { paragraph_id: id, deed: "", words: paragraph.wording.text }
  match entry.action {
    :revised(_, changes) | :taken_back(changes) => changes.flat_map(deeds_in)
    :added(_) => {
      added = team.seen_by(team.ann).paragraphs[entry.paragraphs[0] - 1]
      [Done { ..done, paragraph_id: added.id, deed: "added" }]
    }
    :reworded(_, to) if to.is_struck => [Done { ..done, deed: "removed" }]
    :reworded(from, _) if from.is_struck => [Done { ..done, deed: "restored" }]
    :reworded(_, _) => [Done { ..done, deed: "rewritten" }]
    :deleted(_) => [Done { ..done, deed: "deleted" }]
    :moved(_, _) => [Done { ..done, deed: "moved" }]
    else => panic("only paragraphs were changed")
  }
}

fn latest_entry(team: Team) -> Entry { team.history(team.ann).entries[0] }

fn deeds_in(change: Change) -> List<Done> {
  done = Done {
    paragraph_id: change.paragraph_id,
    deed: "",
    words: change.was?.wording.text else "",
  }

  was = change.was?.wording else return [Done { ..done, deed: "added" }]
  now = change.now?.wording else return [Done { ..done, deed: "deleted" }]
  deeds: [(Text, Bool)] = [
    ("rewritten", was.text != now.text),
    ("moved", change.is_moved),
    ("removed", now.is_struck and not was.is_struck),
    ("restored", was.is_struck and not now.is_struck),
  ]

  deeds.filter(it => it.1).map(it => Done { ..done, deed: it.0 })
}
