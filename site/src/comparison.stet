// The wording that a reviewer last judged, beside the current one.
import extra/prose_diff { Change, Piece, Row, Span }
import ../../share/wording { Wording }

pub view Comparison(before: Wording, after: Wording, has_objected: Bool) {
  live rows = compare(before, after)

  <div class="comparison">
    <Side
      class="before"
      caption={if has_objected { "You objected to" } else { "You approved" }}
      pieces={without(@rows, :added)}
    />
    <Side class="after" caption="It now reads" pieces={without(@rows, :removed)}/>
  </div>
}

view Side(caption: Str, pieces: [Piece], ...figure) {
  <figure ...>
    <figcaption>{caption}</figcaption>
    <p class="wording">
      if pieces.is_empty() { <em class="muted">"Nothing: the paragraph is removed."</em> }
      for index, piece in pieces key index {
        match piece.change {
          :added => <ins>{piece.text}</ins>
          :removed => <del>{piece.text}</del>
          else => "{piece.text}"
        }
      }
    </p>
  </figure>
}

// Each wording is passed as one block, so that its line breaks are compared like any other text.
pub fn compare(before: Wording, after: Wording) -> List<Row> {
  prose_diff.compare(blocks(before), blocks(after))
}

fn blocks(wording: Wording) -> List<prose_diff.Paragraph> {
  if wording.is_struck { return [] }
  [prose_diff.Paragraph { spans: [Span { text: wording.text }] }]
}

// Leaving out what was added gives the old wording, and leaving out what was removed gives the new.
fn without(rows: [Row], hidden: Change) -> List<Piece> {
  rows.flat_map(row => row.pieces.filter(it => it.change != hidden))
}
