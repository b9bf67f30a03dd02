import ./samples { document_of, spelled }

fn revised(saved: Str, text: Str, relied_on: Int = 200) -> Text {
  sample = document_of(saved.words().list(), relied_on)
  spelled(Redraft(sample.paragraphs, text.replace(" ", "\n\n"), []).applied_to(sample).paragraphs)
}

test "a struck paragraph follows the nearest one above that's neither moved nor deleted" {
  expect revised("a b c", "a x c") == "a -b x c"
  expect revised("a b -c d e", "a d e b") == "a -c d e b*"
  expect revised("a b -c d e", "x d e a") == "-b -c x d e a*"
  expect revised("a -b -c d e", "a d e b") == "a -c d e b*"
  expect revised("a -b -c d", "a b x d") == "a b -c x d"
}

test "a missing paragraph is deleted if it was added since the last verdict" {
  expect revised("a b c d", "a d", relied_on: 2) == "a -b d"
}

test "struck paragraphs count toward the limit, and deleted ones don't" {
  rest = List.filled_by(199, it => "{it}").join(" ")
  expect revised("a {rest}", "x {rest}") fails e and e.message.starts_with("That makes 201 ")
  expect revised("a {rest}", "x {rest}", relied_on: 0) == "x {rest}"
}

test "a revision's check refuses paragraphs that don't read as its text" {
  was = document_of(["a", "-b", "c"], relied_on: 3)
  expect reads_as(was.paragraphs, ["a", "c"])
  expect not reads_as(was.paragraphs, ["c", "a"]) and not reads_as(was.paragraphs, ["a"])
}
