// The things that a document's history records.
import ./review { Opinion }
import ./wording { Wording }

pub type Action =
  | renamed(from: Text, to: Text)
  | named(reviewer: Text)
  | dropped(reviewer: Text, open_objections: Int)
  | left
  | accepted(paragraphs: List<Wording>)
  | reopened
  | revised(note: Text?, changes: List<Change>)
  | taken_back(changes: List<Change>)
  // The rest are about one paragraph.
  | added(text: Text)
  | reworded(from: Wording, to: Wording)
  | deleted(text: Text)
  | moved(from: Int, to: Int)
  | judged(Opinion)
  | replied(text: Text)

// A revision can be taken back until the next of these.
pub fn Action.is_milestone(self) -> Bool {
  match self {
    :revised(_, _) | :taken_back(_) | :accepted(_) => true
    :added(_) | :reworded(_, _) | :deleted(_) | :moved(_, _) => true
    :renamed(_, _) | :named(_) | :dropped(_, _) | :left | :reopened => false
    :judged(_) | :replied(_) => false
  }
}

// What a revision, or taking one back, did to each paragraph. Any other action lists nothing.
pub fn Action.changes(self) -> [Change] {
  match self {
    :revised(_, changes) | :taken_back(changes) => changes
    else => []
  }
}

// The same action, with just this one of its changes.
pub fn Action.narrowed_to(self, change: Change) -> Action {
  match self {
    :revised(note, _) => :revised(note, [change])
    :taken_back(_) => :taken_back([change])
    else => panic("no other action lists changes")
  }
}

pub data Numbered { number: Int, wording: Wording }

// What a revision, or taking it back, does to one paragraph. `was` is none if it's added, and `now`
// if it's deleted.
pub data Change { key paragraph_id: Int, was: Numbered?, now: Numbered?, is_moved: Bool }
