import ./samples { document_of }

test "an uncounted move isn't safe, and nor is a lost or repeated paragraph" {
  was = document_of(["a", "-b", "c"], relied_on: 3)
  [a, b, c] = was.paragraphs else panic("there are three")
  expect is_safe(was, Document { ..was, paragraphs: [Paragraph { ..c, move_count: 1 }, a, b] })
  expect not is_safe(was, Document { ..was, paragraphs: each([a, c, b], [a, c], [a, b, c, c]) })
}
