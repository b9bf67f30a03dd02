import ./samples { approved_document, force_verdict, unread_document }

fn standings(sample: Document, reviewer: Address) -> List<Standing> {
  sample.paragraphs.map(paragraph => sample.standing(paragraph, reviewer))
}

test "a document is ready only when no approval is missing" {
  var sample = approved_document()
  expect sample.stage() is :ready
  _ = sample.verdicts.swap_remove((each(1, 2), each("bo", "cy")))
  expect sample.stage() is :in_review
}

test "a verdict counts only while the paragraph has the wording that was judged" {
  var sample = approved_document()
  force_verdict(edit sample, 0, "cy", :objection("Too slow."))
  sample.paragraphs[0].wording =
    each(Wording { text: "Go by train!" }, Wording { text: "Go by train.", is_struck: true })
  expect standings(sample, each("bo", "cy")) == [:changed, :approved]

  sample.paragraphs[0].wording = Wording { text: "Go by train." }
  expect standings(sample, "bo") == [:approved, :approved]
  expect standings(sample, "cy") == [:objected, :approved]
}

test "two paragraphs with the same words each need their own approval" {
  var sample = approved_document()
  sample.paragraphs.push(Paragraph { id: 3, wording: Wording { text: "Go by train." } })
  expect standings(sample, "bo") == [:approved, :approved, :unread]
}

test "a reply doesn't clear an objection" {
  var sample = approved_document()
  force_verdict(edit sample, 1, "bo", :objection("For how long?"))
  sample.replies[(2, "bo")] = Reply { text: "It doesn't matter.", at: Moment.epoch() }
  expect standings(sample, "bo") == [:approved, :answered]
  expect sample.stage() is :in_review
}

test "a document with no reviewers or no text can't be accepted" {
  expect Document { ..approved_document(), reviewers: [] }.stage() is :draft
  expect not Document { ..approved_document(), reviewers: [] }.is_acceptable()
  expect not Document { ..approved_document(), paragraphs: [] }.is_acceptable()
}

fn as_version_1(sample: Document) -> DocumentV1 {
  Document {
    author,
    title,
    paragraphs,
    next_paragraph_id,
    reviewers,
    accepted_at,
    verdicts,
    replies,
    ..,
  } = sample

  DocumentV1 {
    author,
    title,
    paragraphs,
    next_paragraph_id,
    reviewers,
    accepted_at,
    verdicts,
    replies,
  }
}

test "a document from version 1 keeps everything, and its author can still open it" {
  var sample = Document { ..approved_document(), author: "zoË", accepted_at: Moment.epoch() }
  sample.replies[(2, "bo")] = Reply { text: "Thanks.", at: Moment.epoch() }
  expect Document.upgrade(as_version_1(sample)) == Document { ..sample, author: "zoë" }
  expect Document.upgrade(as_version_1(unread_document())) == unread_document()
}
