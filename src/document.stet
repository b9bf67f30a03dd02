// A document as it's saved.
import ../share/wording { ParagraphText, Title }

// A person's email address, in lower case. Documents know people by this, and not by an account's
// id, so that an author can name someone who hasn't joined yet.
pub type Address = Text

// A paragraph keeps its id when it's rewritten or moved, and no later one is given it.
pub data Paragraph { id: Int, text: ParagraphText }

pub data Document {
  author: Address,
  title: Title,
  paragraphs: List<Paragraph> = [],
  next_paragraph_id: Int = 1,
}

pub fn Document.includes(self, person: Str) -> Bool { person == @author }
