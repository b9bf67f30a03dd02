import random
import ../share/wording { Wording }
import ./plain_moves { moved_by_any_best_choice }
import ./samples { numbered }

// Gives the number that each of the texts had, with a star if it has moved.
fn traced(saved: [Str], texts: [ParagraphText], corrections: [Correction] = []) -> Text {
  find_origins(numbered(saved), texts, corrections)
    .map(it => if it is some(origin) {
      "{origin.position + 1}{if origin.is_moved { "*" } else { "" }}"
    } else {
      "new"
    })
    .join(" ")
}

test "a rewrite shares at least half of its words, whatever their case or punctuation" {
  expect traced(["a b c d"], ["A, B! x y"]) == "1"
  expect traced(["a b c d"], ["a b x y z"]) == "new"
  expect traced(["a b c d"], ["a a a a"]) == "new"
  expect traced(["***"], ["---"]) == "new"
  expect traced(["-a b c d"], ["a b c x"]) == "new"
}

test "the most alike are paired first" {
  expect traced(["a b c d"], ["a b x y", "a b c x"]) == "new 1"
  expect traced(["a b x y", "a b c x"], ["a b c d"]) == "2"
}

test "words restore a struck paragraph only if no other is left for them" {
  expect traced(["-x", "y", "z", "x"], ["x", "y", "z"]) == "4* 2 3"
  expect traced(["-x", "x"], ["x", "x", "x"]) == "1 2 new"
}

test "changed paragraphs are moved, however many, rather than one that's unchanged" {
  expect traced(["x", "a b", "c d"], ["a b!", "c d!", "x"]) == "2* 3* 1"
  expect traced(["x y", "a b", "c d"], ["a b!", "c d!", "x y!"]) == "2 3 1*"
}

test "of two paragraphs with the same words, the rewrite is the one that then needn't move" {
  expect traced(["a b c d", "a b f g", "a b c e"], ["a b f g", "a b f g", "a b c d"]) == "2 3 1*"
}

test "a tie counts whichever of the repeated paragraphs it would move" {
  expect traced(["Europe", "x", "Asia", "x"], ["Asia", "x", "Europe", "x"]) == "3* 2* 1* 4*"
  expect traced(["x", "y", "x"], ["y", "x", "x"]) == "2* 1* 3"
}

test "a choice of which twin to add or remove moves neither of them" {
  expect traced(["x", "x", "a", "b"], ["x", "b", "a"]) == "1 4* 3*"
  expect traced(["x", "a", "b"], ["x", "x", "b", "a"]) == "1 new 3* 2*"
}

test "a correction comes before a guess, but not before the same words" {
  saved: [Str] = ["x", "a b", "-z"]
  expect traced(saved, ["x", "a b c", "y"], [Correction { place: 2, replaces: 2 }]) == "1 new 2"
  expect traced(saved, ["x", "a b c"], [Correction { place: 1, replaces: none }]) == "1 new"

  (place, replaces): (Int, Int?) = each((0, none), (0, 2), (1, 1), (1, 3), (1, 9), (2, 2), (-1, 2))
  expect traced(saved, ["x", "y"], [Correction { place, replaces }]) fails e and e.kind is :invalid
  expect traced(saved, ["w", "y"], [0, 1].map(it => Correction { place: it, replaces: 2 })) fails _
}

// ## Against trying every choice

const phrases: List<ParagraphText> = ["x", "y", "a b c d", "a b c e", "a b f g"]

fn draw_saved(edit rng: random.Rng) -> List<Paragraph> {
  List.filled_by(1 + rng.below(6), position => Paragraph {
    id: position + 1,
    wording: Wording { text: phrases[rng.below(5)], is_struck: rng.below(4) == 0 },
  })
}

fn draw_texts(edit rng: random.Rng) -> List<ParagraphText> {
  List.filled_by(1 + rng.below(6), _ => phrases[rng.below(5)])
}

test "the same words are matched as often as they can be, and unstruck ones first" (seed: u32) {
  var rng = random.new(seed)
  (saved, texts) = (draw_saved(edit rng), draw_texts(edit rng))
  var links = List<(Wording, ParagraphText)>()
  for place, found in find_origins(saved, texts, []) {
    if found is some(origin) { links.push((saved[origin.position].wording, texts[place])) }
  }

  for text in phrases {
    (plain, struck) = (Wording { text }, Wording { text, is_struck: true })
    kept = min(texts.count(it => it == text), saved.count(it => it.wording == plain))
    expect links.count(it => it == (plain, text)) == kept
    expect links.count(it => it == (struck, text))
      == min(texts.count(it => it == text) - kept, saved.count(it => it.wording == struck))
  }
}

test "a paragraph is moved just if some choice with the fewest moves would move it" (seed: u32) {
  set_time_limit(2m)
  var rng = random.new(seed)
  for _ in 0..20 {
    (saved, texts) = (draw_saved(edit rng), draw_texts(edit rng))
    correction = Correction { place: rng.below(texts.size), replaces: 1 + rng.below(saved.size) }
    compare_moves(saved, texts, none)
    compare_moves(saved, texts, correction)
    compare_moves(saved, texts, Correction { ..correction, replaces: none })
  }
}

fn compare_moves(saved: [Paragraph], texts: [ParagraphText], correction: Correction?) {
  corrections: List<Correction> = if correction is some(given) { [given] } else { [] }
  origins = find_origins(saved, texts, corrections) catch refusal {
    expect correction is not none and refusal.message == bad_correction
    return
  }

  // The author has told these from their twins.
  var earlier = saved.map(it => it.wording), later = texts.list()
  for given in corrections {
    later[given.place] = "corrected"
    if given.replaces is some(id) { earlier[id - 1].text = "replaced" }
  }

  found = origins.filter_map(it => it)
  unmoved = found.filter(it => not it.is_moved).map(it => it.position)
  moved = moved_by_any_best_choice(earlier, later, origins.map(it => it?.position))
  expect unmoved == unmoved.sorted()
  expect (earlier, later, found.filter(it => it.is_moved).map(it => it.position).sorted())
    == (earlier, later, moved.filter(position => found.any(it => it.position == position)))
}

test "a search for ties that gives up never spares a paragraph" (seed: u32) {
  var rng = random.new(seed)
  for _ in 0..20 {
    (saved, texts) = (draw_saved(edit rng), draw_texts(edit rng))
    hurried = find_origins(saved, texts, [], rivals_tried: 3)
    for place, origin in find_origins(saved, texts, []) {
      if origin?.is_moved == true { expect hurried[place] == origin }
    }
  }
}

// A tie that went either way would favor the top or the bottom, so this needs no count of moves.
test "the same approvals survive a reordering if both texts are read backwards" (seed: u32) {
  var rng = random.new(seed)
  saved = List.filled_by(1 + rng.below(30), _ => Text("{rng.below(20)}"))
  var texts = saved.map(it => ParagraphText.of(it) else never)
  for _ in 0..rng.below(6) {
    moved = texts.remove(rng.below(saved.size))
    texts.insert(rng.below(saved.size), moved)
  }

  expect unmoved_numbers(saved, texts)
    == unmoved_numbers(saved.reversed(), texts.reversed()).map(it => saved.size + 1 - it).sorted()
}

fn unmoved_numbers(saved: [Text], texts: [ParagraphText]) -> List<Int> {
  origins = find_origins(numbered(saved.map(it => it[..])), texts, []).filter_map(it => it)
  origins.filter(it => not it.is_moved).map(it => it.position + 1)
}
