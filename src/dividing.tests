import random
import ./samples { wordings }

test "a saved paragraph with a blank line inside stays whole, however its lines end" {
  saved = wordings(["P", each("X\n\nY", "X \r\n \r\n\r\n Y", "-X\n\nY")])
  expect divide(each("P\n\nX\n\nY", "\u{feff}P\r\n\r\n\r\nX\r\n\r\nY\r\n"), saved)
    == ["P", "X\n\nY"]
  expect divide("X\n\nY\n\nP", saved) == ["X\n\nY", "P"]
  expect divide("P\n\nX\n\nZ", saved) == ["P", "X", "Z"]
}

test "pieces that are paragraphs of their own aren't taken for a longer one elsewhere" {
  saved = wordings(["X", "Y", "Q", "X\n\nY"])
  expect divide("X\n\nY\n\nQ", saved) == ["X", "Y", "Q"]
  expect divide("Q\n\nX\n\nY", saved) == ["Q", "X\n\nY"]
  expect divide("X\n\nY", wordings(["-X\n\nY", "X"])) == ["X", "Y"]
}

test "the limit counts paragraphs, and not their pieces" {
  saved = List.filled(200, Wording { text: "X\n\nY" })
  expect divide(clean_text(saved), saved).size == 200
  expect divide("{clean_text(saved)}\n\nZ", saved) fails e
    and e.message == "Write from 1 to 200 paragraphs."
}

test "paragraphs that could start at any piece don't take long" {
  texts = List.filled_by(60, it => List.filled(400 - it, "a").join("\n\n"))
  saved = wordings(texts.map(it => it[..]))
  expect divide(clean_text(saved), saved) == saved.map(it => it.text)
}

// With so few pieces, paragraphs repeat and overlap in every way.
fn draw_wordings(edit rng: random.Rng, count: Int) -> List<Wording> {
  texts = List.filled_by(count, place => {
    mark = if place > 0 and rng.below(4) == 0 { "-" } else { "" }
    "{mark}{List.filled_by(1 + rng.below(3), _ => "{rng.below(3)}").join("\n\n")}"
  })

  wordings(texts.map(it => it[..]))
}

test "a document's own text gives back its paragraphs" (seed: u32) {
  var rng = random.new(seed)
  saved = draw_wordings(edit rng, 30)
  expect divide(clean_text(saved), saved) == saved.filter(it => not it.is_struck).map(it => it.text)
}

test "shuffled paragraphs are all found again" (seed: u32) {
  var rng = random.new(seed)
  saved = draw_wordings(edit rng, 6)
  var shuffled = saved.filter(it => not it.is_struck).map(it => it.text)
  rng.shuffle(edit shuffled)
  found = divide(shuffled.join("\n\n"), saved)
  expect found.join("\n\n") == shuffled.join("\n\n") and found.sorted() == shuffled.sorted()
}
