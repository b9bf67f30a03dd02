// How a review stands, in terms that the server and the page share.
import ./wording { Comment }

pub const max_reviewers = 12

pub type Opinion = approval | objection(Comment)

// Where one reviewer stands on one paragraph.
pub type Standing =
  | unread   // They've never judged it.
  | changed  // The wording that they last judged isn't the current one.
  | moved    // It has been moved since they last judged it.
  | moved_and_changed
  | objected
  | answered  // They object, and the author has replied.
  | approved

// Whether a rewrite or a move has overtaken their last verdict.
pub fn Standing.is_outdated(self) -> Bool { self is :changed | :moved | :moved_and_changed }

// Whether the paragraph is on the reviewer's list.
pub fn Standing.needs_reading(self) -> Bool { self is :unread | :answered or @is_outdated() }

pub fn Standing.is_objection(self) -> Bool { self is :objected | :answered }

// Whether "Approve the N that are left" takes in a paragraph. `has_objected` is whether the
// reviewer's last verdict on it is an objection.
pub table is_left_to_approve(standing: Standing, has_objected: Bool) -> Bool {
  :unread or :changed or :moved_and_changed | _     => true
  :moved                                    | false => true
  :moved                                    | true  => false
  :objected or :answered or :approved       | _     => false
}

// A draft has no reviewers. One that's ready is waiting for its author to accept it.
pub type Stage = draft | in_review | ready | accepted
