// The wording that a reviewer last judged, beside the current one.
import unicode
import extra/prose_diff { Change, Piece, Row, Span }
import ../../share/wording { Wording }

pub view Comparison(before: Wording, after: Wording, has_objected: Bool) {
  live are_removals = before.is_struck and after.is_struck
  live verdict: Text = if has_objected { "You objected to" } else { "You approved" }

  <SideBySide
    before={before}
    after={after}
    before_caption={if @are_removals { "{@verdict} removing" } else { @verdict }}
    after_caption={if @are_removals { "It now removes" } else { "It now reads" }}
  />
}

pub view SideBySide(before: Wording, after: Wording, before_caption: Str, after_caption: Str) {
  live rows = compare(before, after)

  <div class="comparison">
    <Side class="before" caption={before_caption} pieces={without(@rows, :added)}/>
    <Side class="after" caption={after_caption} pieces={without(@rows, :removed)}/>
  </div>
  if @rows.any(row => row.pieces.any(it => may_hide_a_change(it))) {
    <p class="alert warning">
      "This has invisible characters, which can change how unmarked words read. Read all of it."
    </p>
  }
}

// A mark on an invisible character can't be seen. A direction control matters even if it was there
// before, since an edit can change how far it reaches.
fn may_hide_a_change(piece: Piece) -> Bool {
  for character in piece.text.chars {
    if character is '\u{202a}'..='\u{202e}' | '\u{2066}'..='\u{2069}' { return true }
    if piece.change is not :same and unicode.is_default_ignorable(character) { return true }
  }

  false
}

expect may_hide_a_change(Piece { change: :same, text: "$\u{202e}91" })
expect not may_hide_a_change(Piece { change: :same, text: "re\u{ad}ceipts" })

view Side(caption: Str, pieces: [Piece], ...figure) {
  <figure ...>
    <figcaption>{caption}</figcaption>
    <p class="wording">
      if pieces.is_empty() { <em class="muted">"Nothing: the paragraph is removed."</em> }
      for index, piece in pieces key index {
        match piece.change {
          :added => <ins>{piece.text}</ins>
          :removed => <del>{piece.text}</del>
          else => "{piece.text}"
        }
      }
    </p>
  </figure>
}

pub fn compare(before: Wording, after: Wording) -> List<Row> {
  prose_diff.compare(blocks(before, beside: after), blocks(after, beside: before))
}

// A wording is one block, so that its line breaks are compared like any other text. A removal has
// no words, except beside another, since those two differ only in what they remove.
fn blocks(wording: Wording, beside: Wording) -> List<prose_diff.Paragraph> {
  if wording.is_struck and not beside.is_struck { return [] }
  [prose_diff.Paragraph { spans: [Span { text: wording.text }] }]
}

// Leaving out what was added gives the old wording, and leaving out what was removed gives the new.
fn without(rows: [Row], hidden: Change) -> List<Piece> {
  rows.flat_map(row => row.pieces.filter(it => it.change != hidden))
}
