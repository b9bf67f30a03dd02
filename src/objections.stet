// An objection that its reviewer hasn't withdrawn, with the author's reply.
import ./document { Address, Document }

pub data Objection { comment: Text, at: Moment, reply: Text? }

// `key` is a paragraph's id and a reviewer. This is none unless their last verdict on it objects.
pub fn last_objection(saved: Document, key: (Int, Address)) -> Objection? {
  verdict = try saved.verdicts.get(key)
  :objection(comment) = verdict.opinion else return none
  Objection { comment, at: verdict.at, reply: saved.replies.get(key)?.text }
}
