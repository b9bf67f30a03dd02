// The things that a document's history records.
import ./review { Opinion }
import ./wording { Wording }

pub type Action =
  | renamed(from: Text, to: Text)
  | named(reviewer: Text)
  | dropped(reviewer: Text, open_objections: Int)
  | left
  | accepted(paragraphs: List<Wording>)
  | reopened
  | revised(note: Text?, changes: List<Change>)
  // The rest are about one paragraph.
  | added(text: Text)
  | reworded(from: Wording, to: Wording)
  | deleted(text: Text)
  | moved(from: Int, to: Int)
  | judged(Opinion)
  | replied(text: Text)

pub data Numbered { number: Int, wording: Wording }

// What a revision does to one paragraph. `was` is none if it's added, and `now` if it's deleted.
pub data Change { key paragraph_id: Int, was: Numbered?, now: Numbered?, is_moved: Bool }
