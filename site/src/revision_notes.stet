// The author's notes on the revisions that a reviewer has yet to read.
import ../../src/overview { Overview }
import ./how_long_ago { HowLongAgo }

pub view RevisionNotes(shown: Overview) {
  for note in shown.notes {
    <div class="revision-note" role="note">
      <p class="hint">"{shown.author.name} revised the text " <HowLongAgo at={note.at}/></p>
      <p class="comment">{note.text}</p>
    </div>
  }
}
