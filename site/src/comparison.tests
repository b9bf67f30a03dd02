import ../../share/wording { ParagraphText }

fn text_of(pieces: [Piece]) -> Text { pieces.map(it => it.text).join("") }

fn wording_from(choices: [u8]) -> Wording? {
  words: [Str] = ["pay ", "not ", "may", " ", "\n", "$80", "0", ".", "é", "日本", "Staff ", "\t"]
  text = choices.map(it => words[Int(it) % words.size]).join("")
  Wording { text: try ParagraphText.of(Text(text.trim())) }
}

test "each side has exactly its own wording" (shared: List<u8>, first: List<u8>, second: List<u8>) {
  before = wording_from(shared + first + shared) else return
  after = wording_from(shared + second + shared) else return
  rows = compare(before, after)
  expect text_of(without(rows, :added)) == before.text
  expect text_of(without(rows, :removed)) == after.text
}

test "two wordings that differ never look alike" (
  first: List<u8>,
  second: List<u8>,
  struck: (Bool, Bool),
) {
  before = Wording { ..wording_from(first) else return, is_struck: struck.0 }
  after = Wording { ..wording_from(each(first, second)) else return, is_struck: struck.1 }
  rows = compare(before, after)
  expect (text_of(without(rows, :added)) == text_of(without(rows, :removed))) == (before == after)
}
