// Sample paragraphs and documents, for the tests that need no server.
import ../share/review { Opinion }
import ../share/wording { ParagraphText, Wording }
import ./document { Address, Document, Paragraph, Verdict }

// A paragraph that starts with "-" is struck out.
pub fn wordings(texts: [Str]) -> List<Wording> {
  texts.map(text => Wording {
    text: ParagraphText.of(Text(text.strip_prefix("-") else text)) else panic("it's short"),
    is_struck: text.starts_with("-"),
  })
}

// Their ids are their numbers. One that starts with "-" is struck out.
pub fn numbered(texts: [Str]) -> List<Paragraph> {
  all = wordings(texts)
  List.filled_by(all.size, position => Paragraph { id: position + 1, wording: all[position] })
}

// Each word is a paragraph. It starts with "-" if it's struck out, and has a "*" for each move.
pub fn spelled(paragraphs: [Paragraph]) -> Text {
  paragraphs
    .map(it => {
      "{if it.wording.is_struck { "-" } else { "" }}{it.wording.text}{"*".repeat(it.move_count)}"
    })
    .join(" ")
}

// Ann's document has two paragraphs, and Bo and Cy haven't read it yet.
pub fn unread_document() -> Document {
  Document {
    author: "ann",
    title: "Travel",
    paragraphs: [
      Paragraph { id: 1, wording: Wording { text: "Go by train." } },
      Paragraph { id: 2, wording: Wording { text: "Keep receipts." } },
    ],
    next_paragraph_id: 3,
    reviewers: ["bo", "cy"],
  }
}

pub fn approved_document() -> Document {
  var sample = unread_document()
  for position in 0..2 {
    for reviewer in ["bo", "cy"] { force_verdict(edit sample, position, reviewer, :approval) }
  }

  sample
}

// Records a verdict with none of the checks that a reviewer's call gets.
pub fn force_verdict(edit sample: Document, position: Int, reviewer: Address, opinion: Opinion) {
  paragraph = copy sample.paragraphs[position]
  sample.verdicts[(paragraph.id, reviewer)] = Verdict {
    wording: paragraph.wording,
    opinion,
    at: Moment.epoch(),
    move_count: paragraph.move_count,
  }

  sample.next_id_at_last_verdict = sample.next_paragraph_id
}

// Paragraphs up to the id `relied_on` were there for a verdict.
pub fn document_of(texts: [Str], relied_on: Int) -> Document {
  Document {
    ..unread_document(),
    paragraphs: numbered(texts),
    next_paragraph_id: texts.size + 1,
    next_id_at_last_verdict: min(relied_on, texts.size) + 1,
  }
}
