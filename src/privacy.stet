// Proves that asking for someone else's document gives nothing away. Nothing calls this code.
import server/backend { User }
import server/private_rows { Private }
import ./access
import ./history
import ./matching { Correction }
import ./overview
import ./revisions
import ./state { Event, EventIndexes, State }

// The two stores may differ in anything but the stranger's own address, so the document may say
// something else in one, or not be there at all.
pub proof fn a_stranger_gets_the_same_refusal(
  one: State,
  other: State,
  user: User,
  id: Text,
  paragraph_id: Int?,
  cursor: Text,
  text: Text,
  corrections: List<Correction>,
) {
  require not access.takes_part(one, user, id) and not access.takes_part(other, user, id)
  require one.address_of(user.id) == other.address_of(user.id)
  claim overview.show(user, one, id) fails refusal and overview.show(user, other, id) fails refusal
  claim history.page(user, one, id, paragraph_id, cursor) fails refusal
    and history.page(user, other, id, paragraph_id, cursor) fails refusal
  claim revisions.preview(user, one, id, text, corrections) fails refusal
    and revisions.preview(user, other, id, text, corrections) fails refusal

  // Each mutation of a document begins with one of these.
  claim access.authored(one, user, id) fails refusal
    and access.authored(other, user, id) fails refusal
  claim access.editable(one, user, id) fails refusal
    and access.editable(other, user, id) fails refusal
  claim access.reviewable(one, user, id) fails refusal
    and access.reviewable(other, user, id) fails refusal
}

// Any query can search the history's indexes. They come out the same for any two events that are
// both acceptances or both not, so they reveal nothing else of who did what, or when.
pub fn history_is_indexed_only_by_acceptance(
  start: EventIndexes,
  key: (Text, Int),
  one: Event,
  other: Event,
) -> ProofOnly<Bool> {
  claim result

  if (one.action is :accepted(_)) != (other.action is :accepted(_)) { return proof_only(true) }
  var with_one = copy start, with_other = copy start
  with_one.add_keys(key, Private(key.0, one))
  with_other.add_keys(key, Private(key.0, other))
  proof_only(identical(with_one, with_other))
}
