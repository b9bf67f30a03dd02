// What a revised text makes of a document's paragraphs.
import calls
import ../share/wording { ParagraphText, Wording, max_paragraphs }
import ./differences { is_safe }
import ./dividing { divide, tidied }
import ./document { Document, Paragraph }
import ./matching { Correction, Origin, find_origins }
import ./striking { Fate, with_struck }

// A text's paragraphs, and which saved one each of them is.
pub data Redraft { texts: List<ParagraphText>, origins: List<Origin?> }

pub fn Redraft.new(saved: [Paragraph], text: Str, corrections: [Correction]) -> Redraft {
  texts = divide(text, saved.map(it => it.wording))
  Redraft { origins: find_origins(saved, texts, corrections), texts }
}

fn Redraft.origin_at(self, position: Int) -> Origin? {
  try @origins.first_where(it => it?.position == position)
}

// All that a revision's outcome takes from the document. So while this is as it was at the preview,
// the same text makes the same changes. Verdicts matter only through `deleted_ids`.
pub data Basis { paragraphs: List<Paragraph>, next_paragraph_id: Int, deleted_ids: List<Int> }

pub fn Redraft.basis_in(self, saved: Document) -> Basis {
  claim result.paragraphs == saved.paragraphs

  var deleted_ids = List<Int>()
  for position, paragraph in saved.paragraphs {
    if @origin_at(position) is none and not saved.may_be_relied_on(paragraph.id) {
      deleted_ids.push(paragraph.id)
    }
  }

  Basis { paragraphs: saved.paragraphs, next_paragraph_id: saved.next_paragraph_id, deleted_ids }
}

pub fn Redraft.applied_to(self, saved: Document) -> Document {
  claim if succeeds {
    result.paragraphs == @laid_over(@basis_in(saved)) and reads_as(result.paragraphs, @texts)
  }

  claim if succeeds {
    Document { paragraphs, next_paragraph_id, .. } = result
    identical(result, Document { ..saved, paragraphs, next_paragraph_id })
      and is_safe(saved, result)
  }

  revised = Document {
    ..saved,
    paragraphs: @laid_over(@basis_in(saved)),
    next_paragraph_id: saved.next_paragraph_id + @origins.count(it => it is none),
  }

  if revised.paragraphs.size > max_paragraphs {
    fail calls.invalid(
      "That makes {revised.paragraphs.size} paragraphs, counting those that are struck out. A document can have up to {max_paragraphs}.",
      field: "text",
    )
  }

  // The searches that led here aren't proved, so their answer is checked.
  if not is_safe(saved, revised) or not reads_as(revised.paragraphs, @texts) {
    panic("a revision follows its text and the rules")
  }

  revised
}

pub fn Redraft.laid_over(self, basis: Basis) -> List<Paragraph> {
  var paragraphs = List<Paragraph>(), next_id = basis.next_paragraph_id
  for place, text in @texts {
    if @origins[place] is some(origin) {
      was = basis.paragraphs[origin.position]
      paragraphs.push(Paragraph {
        id: was.id,
        wording: Wording { text: if has_words(was, text) { was.wording.text } else { text } },
        move_count: if origin.is_moved { was.move_count + 1 } else { was.move_count },
      })
    } else {
      paragraphs.push(Paragraph { id: next_id, wording: Wording { text } })
      next_id += 1
    }
  }

  fates = List.filled_by(basis.paragraphs.size, position => @fate_at(position, basis))
  with_struck(paragraphs, basis.paragraphs, fates)
}

fn Redraft.fate_at(self, position: Int, basis: Basis) -> Fate {
  if @origin_at(position) is some(origin) {
    return if origin.is_moved { :moved } else { :unmoved }
  }

  if basis.deleted_ids.has(basis.paragraphs[position].id) { :deleted } else { :struck }
}

pub fn reads_as(paragraphs: [Paragraph], texts: [ParagraphText]) -> Bool {
  clean = paragraphs.filter(it => not it.wording.is_struck)
  if clean.size != texts.size { return false }
  for place, text in texts {
    if not has_words(clean[place], text) { return false }
  }

  true
}

fn has_words(paragraph: Paragraph, text: Str) -> Bool {
  paragraph.wording.text == text or tidied(paragraph.wording.text) == text
}
