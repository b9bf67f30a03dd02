// Who reviews a document.
import calls { Seen }
import server/account as accounts
import server/backend { Tx, User }
import ../share/review { max_reviewers }
import ./access
import ./addresses { address_key }
import ./document { Address, Document }
import ./objections { last_objection }
import ./participants { Participant, participant }
import ./saving { record, record_naming, save }
import ./state { State, max_unstarted }

// The other people on the documents that the user has written or judged. There's no directory,
// since anyone may join, and being named isn't enough, since anyone may name them.
export query colleagues(user: User, db: State) -> List<Participant> {
  // Nobody gets here by their own doing alone.
  claim if succeeds {
    every person in result {
      any id: Text { has_worked_with(db, user, id, person.address) }
    }
  }

  caller = access.address(db, user)
  var found = Map<Address, Participant>()
  for id in access.document_ids(db, user) {
    saved = access.readable(db, user, id)
    if not saved.has_heard_from(caller) { continue }
    for address in saved.reviewers + [copy saved.author] {
      has_name = found.get(address) is some(known) and known.name != address
      if address != caller and not has_name { found[address] = participant(db, saved, address) }
    }
  }

  found.values().sorted_by(it => it.address[..])
}

export mutation add(user: User, edit db: State, edit tx: Tx, id: Text, reviewers: List<Text>) {
  // Naming a reviewer costs nobody their place or their verdicts, and the author can't be one.
  claim if succeeds {
    (old db).document(id) is some(was)
      and db.document(id) is some(now)
      and identical(now, Document { ..was, reviewers: now.reviewers })
      and (every earlier in was.reviewers { now.reviewers.has(earlier) })
      and now.reviewers.has(now.author) == was.reviewers.has(was.author)
      and db.documents.differs_only_at((old db).documents, id)
  }

  var changed = access.editable(db, user, id)
  named = name_reviewers(edit changed, reviewers)
  if named.is_empty() { return }

  check_room_on_desks(db, changed.author, named)
  record_naming(edit db, tx, user, id, named)
  save(edit db, id, changed)
}

// Returns those who weren't reviewers already.
pub fn name_reviewers(edit changed: Document, typed: [Text]) -> List<Address> {
  claim identical(changed, Document { ..old changed, reviewers: changed.reviewers })
  claim if succeeds {
    changed.reviewers == (old changed).reviewers + result and not result.has(changed.author)
  }

  addresses = Set.of(typed.map(it => read_address(it))).into_list()
  named = addresses.filter(it => not changed.reviewers.has(it))
  if named.has(changed.author) {
    fail calls.invalid("You can't review your own document.", field: "reviewers")
  }

  if changed.reviewers.size + named.size > max_reviewers {
    fail calls.invalid("A document can have up to {max_reviewers} reviewers.", field: "reviewers")
  }

  changed.reviewers.extend(named)
  named
}

pub fn check_room_on_desks(db: State, author: Address, named: [Address]) {
  if named.first_where(it => db.unstarted_count(author, it) >= max_unstarted) is some(reviewer) {
    fail calls.invalid(
      "{reviewer} hasn't started on {max_unstarted} of your documents, so can't be named on more yet.",
      field: "reviewers",
    )
  }
}

// This takes just the addresses that joining does.
fn read_address(typed: Str) -> Address {
  if accounts.is_email(typed.trim()) { return address_key(typed.trim()) }
  fail calls.invalid("“{typed.first_bytes(80)}” isn't an email address.", field: "reviewers")
}

// `seen` is how many objections the author was told that the reviewer hasn't withdrawn.
export mutation drop(
  user: User,
  edit db: State,
  edit tx: Tx,
  id: Text,
  reviewer: Text,
  seen: Seen<Int>,
) {
  claim if succeeds { excuses_only(old db, db, id, reviewer) }

  claim if succeeds {
    (old db).document(id) is some(was) and seen.value == open_objections(was, reviewer)
  }

  // The others are told of each objection that the reviewer hasn't withdrawn, whatever the author
  // has done to its paragraph.
  claim before record(action: entry) {
    (old db).document(id) is some(was)
      and entry is :dropped(person, count)
      and person == reviewer
      and count == open_objections(was, reviewer)
  }

  var changed = access.editable(db, user, id)
  objections =
    changed.paragraphs.count(it => last_objection(changed, (it.id, reviewer)) is not none)
  seen.check_unchanged(
    objections,
    message: "Their objections have changed since you were asked, so they weren't dropped.",
  )
  if not changed.reviewers.has(reviewer) { return }

  changed.reviewers.retain(it => it != reviewer)
  record(edit db, tx, user, id, :dropped(reviewer, objections))
  save(edit db, id, changed)
}

// Anyone can name anyone, so a reviewer needs a way out.
export mutation leave(user: User, edit db: State, edit tx: Tx, id: Text) {
  claim if succeeds {
    (old db).address_of(user.id) is some(leaver) and excuses_only(old db, db, id, leaver)
  }

  var changed = access.reviewable(db, user, id)
  caller = access.address(db, user)
  changed.reviewers.retain(it => it != caller)
  record(edit db, tx, user, id, :left)
  save(edit db, id, changed)
}

// ## What the claims above mean

// The user wrote this document or gave a verdict on it, and the other person is on it too.
spec fn has_worked_with(db: State, user: User, id: Str, other: Address) -> Bool {
  db.document(id) is some(saved)
    and db.address_of(user.id) is some(caller)
    and (caller == saved.author or any key, _ in saved.verdicts { key.1 == caller })
    and (other == saved.author or saved.reviewers.has(other))
}

spec fn open_objections(saved: Document, reviewer: Address) -> Int {
  saved.paragraphs.count(
    it => saved.verdicts.get((it.id, reviewer))?.opinion is some(:objection(_))
  )
}

// This person's approval is no longer needed, and everyone else's still is.
spec fn excuses_only(before: State, after: State, id: Str, gone: Address) -> Bool {
  before.document(id) is some(was)
    and after.document(id) is some(now)
    and identical(now, Document { ..was, reviewers: now.reviewers })
    and now.reviewers == was.reviewers.filter(it => it != gone)
    and after.documents.differs_only_at(before.documents, id)
}
