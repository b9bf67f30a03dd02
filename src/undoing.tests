import random
import ./differences { changes_between }
import ./redraft { Redraft }
import ./samples { document_of, spelled }

// Revises the document to these words, and takes that back. Someone may give a verdict in between.
fn round_trip(was: Document, words: [Str], is_judged: Bool) -> Document {
  var revised = Redraft(was.paragraphs, words.join("\n\n"), []).applied_to(was)
  if is_judged { revised.next_id_at_last_verdict = revised.next_paragraph_id }
  undone(revised, changes_between(was.paragraphs, revised.paragraphs))
}

fn taken_back(saved: Str, text: Str, relied_on: Int = 200, is_judged: Bool = false) -> Text {
  was = document_of(saved.words().list(), relied_on)
  spelled(round_trip(was, text.words().list(), is_judged).paragraphs)
}

test "what was added goes, what was removed comes back, and what was restored is struck again" {
  expect taken_back("a b -c d", "x a c d! y", relied_on: each(3, 4)) == "a b -c d"
  expect taken_back("a b", "x", relied_on: 0) == "a b"
}

test "moving back counts as a move" {
  expect taken_back("a b c", "b c a") == "a** b c"
  expect taken_back("a -b c d", "a c d b") == "a -b** c d"
}

test "after a verdict, what was added is struck out below the nearest one that hasn't moved" {
  expect taken_back("a b", "x a y z b", is_judged: true) == "-x a -y -z b"
  expect taken_back("a b c", "b c a x", is_judged: true) == "a** b c -x"
}

test "taking back can't make over 200 paragraphs" {
  rest = List.filled_by(199, it => "{it}").join(" ")
  expect taken_back("a {rest}", "x {rest}", relied_on: 0) == "a {rest}"
  expect taken_back("a {rest}", "x {rest}", relied_on: 0, is_judged: true) fails e
    and e.message.starts_with("Nothing was taken back, since that would make 201 paragraphs")
}

fn draw_words(edit rng: random.Rng, choices: [Text]) -> List<Text> {
  List.filled_by(1 + rng.below(7), _ => choices[rng.below(choices.size)])
}

test "any revision is taken back to the same words in the same order" (seed: u32) {
  var rng = random.new(seed)
  for _ in 0..50 {
    saved = draw_words(edit rng, ["a", "b", "c", "d", "-a", "-e"])
    text = draw_words(edit rng, ["a", "a!", "b", "c", "d", "e", "x"])
    (was, is_judged) = (document_of(saved.map(it => it[..]), rng.below(8)), rng.below(2) == 0)
    now = round_trip(was, text.map(it => it[..]), is_judged)

    // Anything else is an addition that was struck out.
    kept =
      now.paragraphs.filter(it => it.id < was.next_paragraph_id or not now.may_be_relied_on(it.id))
    expect kept.map(it => it.wording) == was.paragraphs.map(it => it.wording)
    expect now.paragraphs.all(it => kept.has(it) or (is_judged and it.wording.is_struck))
  }
}
