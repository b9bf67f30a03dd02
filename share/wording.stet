// The text that people write, and its limits. A form shows the message that follows each `where`.
import unicode

pub const max_paragraphs = 200

pub type Title = Text where fits(it, 120), "Enter a title of up to 120 characters."

pub type ParagraphText = Text where fits(it, 4_000), "Write a paragraph of up to 4,000 characters."

pub type Comment = Text where fits(it, 1_000), "Write a comment of up to 1,000 characters."

pub type NoteText = Text where fits(it, 1_000), "Write a note of up to 1,000 characters."

// What a reviewer judges. Striking a paragraph out changes its wording, just as rewriting it does.
pub data Wording { text: ParagraphText, is_struck: Bool = false }

pub fn fits(text: Str, max_characters: Int) -> Bool {
  not unicode.trim(text).is_empty() and text.char_count() <= max_characters
}

expect Title.of("é".repeat(120)) is not none and Title.of("é".repeat(121)) is none
expect Comment.of("é".repeat(1_000)) is not none and Comment.of("é".repeat(1_001)) is none
expect NoteText.of("é".repeat(1_000)) is not none and NoteText.of("é".repeat(1_001)) is none
expect Comment.of(each("", " \n", "\u{a0}")) is none

pub fn trimmed(text: ParagraphText) -> ParagraphText {
  claim result == unicode.trim(text)

  ParagraphText.of(Text(unicode.trim(text))) else panic("trimming leaves a paragraph's words")
}

// Divides a text at its blank lines. A single line break stays inside its paragraph, as in a list.
pub fn split_paragraphs(text: Str) -> List<Text> {
  var paragraphs = List<Text>(), current = ""
  for line in text.lines() {
    if unicode.trim(line).is_empty() {
      paragraphs.push(replace(edit current, ""))
    } else {
      current.add("{line}\n")
    }
  }

  paragraphs.push(current)
  paragraphs.map(it => Text(unicode.trim(it))).filter(it => not it.is_empty())
}

expect split_paragraphs("One.\n\nTwo:\n- a\n- b") == ["One.", "Two:\n- a\n- b"]
expect split_paragraphs("\n  One.\r\n \u{a0}\r\n\r\nTwo\r\nlines. \n") == ["One.", "Two\nlines."]
expect split_paragraphs(each("", " \n\n")).is_empty()

// The text that people copy, and that a revision starts from.
pub fn clean_text(wordings: [Wording]) -> Text {
  wordings.filter(it => not it.is_struck).map(it => it.text).join("\n\n")
}
