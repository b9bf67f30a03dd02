import random
import ../share/wording { Wording }
import ./dividing { wordings }

// Their ids are their numbers. One that starts with "-" is struck out.
pub fn numbered(texts: [Str]) -> List<Paragraph> {
  all = wordings(texts)
  List.filled_by(all.size, position => Paragraph { id: position + 1, wording: all[position] })
}

// Gives the number that each of the texts had, with a star if it has moved.
fn traced(saved: [Str], texts: [ParagraphText], corrections: [Correction] = []) -> Text {
  find_origins(numbered(saved), texts, corrections)
    .map(it => if it is some(origin) {
      "{origin.position + 1}{if origin.is_moved { "*" } else { "" }}"
    } else {
      "new"
    })
    .join(" ")
}

test "a rewrite shares at least half of its words, whatever their case or punctuation" {
  expect traced(["a b c d"], ["A, B! x y"]) == "1"
  expect traced(["a b c d"], ["a b x y z"]) == "new"
  expect traced(["a b c d"], ["a a a a"]) == "new"
  expect traced(["***"], ["---"]) == "new"
  expect traced(["-a b c d"], ["a b c x"]) == "new"
}

test "the most alike are paired first" {
  expect traced(["a b c d"], ["a b x y", "a b c x"]) == "new 1"
  expect traced(["a b x y", "a b c x"], ["a b c d"]) == "2"
}

test "words restore a struck paragraph only if no other is left for them" {
  expect traced(["-x", "y", "z", "x"], ["x", "y", "z"]) == "4* 2 3"
  expect traced(["-x", "x"], ["x", "x", "x"]) == "1 2 new"
}

test "changed paragraphs are moved, however many, rather than one that's unchanged" {
  expect traced(["x", "a b", "c d"], ["a b!", "c d!", "x"]) == "2* 3* 1"
  expect traced(["x y", "a b", "c d"], ["a b!", "c d!", "x y!"]) == "2 3 1*"
}

test "of two paragraphs with the same words, the rewrite is the one that then needn't move" {
  expect traced(["a b c d", "a b f g", "a b c e"], ["a b f g", "a b f g", "a b c d"]) == "2 3 1*"
}

test "a correction comes before a guess, but not before the same words" {
  saved: [Str] = ["x", "a b", "-z"]
  expect traced(saved, ["x", "a b c", "y"], [Correction { place: 2, replaces: 2 }]) == "1 new 2"
  expect traced(saved, ["x", "a b c"], [Correction { place: 1, replaces: none }]) == "1 new"

  (place, replaces): (Int, Int?) = each((0, none), (0, 2), (1, 1), (1, 3), (1, 9), (2, 2), (-1, 2))
  expect traced(saved, ["x", "y"], [Correction { place, replaces }]) fails e and e.kind is :invalid
  expect traced(saved, ["w", "y"], [0, 1].map(it => Correction { place: it, replaces: 2 })) fails _
}

// ## Against trying every pairing

const phrases: List<ParagraphText> = ["x", "y", "a b c d", "a b c e", "a b f g"]

test "no other way of telling repeated words apart would move fewer paragraphs" (seed: u32) {
  var rng = random.new(seed)
  saved = List.filled_by(1 + rng.below(6), position => Paragraph {
    id: position + 1,
    wording: Wording { text: phrases[rng.below(5)], is_struck: rng.below(4) == 0 },
  })

  texts = List.filled_by(1 + rng.below(6), _ => phrases[rng.below(5)])

  var links = List<(Wording, ParagraphText)>(), unmoved = List<(Int, Int)>()
  for place, found in find_origins(saved, texts, []) {
    origin = found else continue
    links.push((saved[origin.position].wording, texts[place]))
    if not origin.is_moved {
      unmoved.push((origin.position, worth(links[links.size - 1])))
    }
  }

  for text in phrases {
    (plain, struck) = (Wording { text }, Wording { text, is_struck: true })
    kept = min(texts.count(it => it == text), saved.count(it => it.wording == plain))
    expect links.count(it => it == (plain, text)) == kept
    expect links.count(it => it == (struck, text))
      == min(texts.count(it => it == text) - kept, saved.count(it => it.wording == struck))
  }

  expect unmoved == unmoved.sorted()
  expect unmoved.sum(it => it.1) == most_in_order(saved, texts, links)
}

fn worth(link: (Wording, ParagraphText)) -> Int {
  if link.0 == Wording { text: link.1 } { 100 } else { 1 }
}

// The most that can stay in order, if each link joins any two paragraphs that have its words.
fn most_in_order(
  saved: [Paragraph],
  texts: [ParagraphText],
  links: [(Wording, ParagraphText)],
) -> Int {
  if texts.is_empty() { return 0 }
  var best = most_in_order(saved, texts[1..], links)
  for position, paragraph in saved {
    var rest = links.list()
    link = rest.remove(links.find((paragraph.wording, texts[0])) else continue)
    best = max(best, worth(link) + most_in_order(saved[position + 1..], texts[1..], rest))
  }

  best
}
