// The author's edits to paragraphs. None of them touches a verdict.
import calls { Edit, Seen }
import server/backend { Tx, User }
import ../share/wording { ParagraphText, Wording, max_paragraphs, trimmed }
import ./access
import ./document { Address, Document, Paragraph }
import ./rules
import ./saving { record, save }
import ./state { State }

// The new paragraph goes before the one whose id is `before`, or else at the end.
export mutation add(
  user: User,
  edit db: State,
  edit tx: Tx,
  id: Text,
  before: Int?,
  text: ParagraphText,
) {
  // The new paragraph starts with nobody's verdict, even if another has the same words.
  claim if succeeds {
    (old db).document(id) is some(earlier)
      and edits_only(old db, db, id, earlier.next_paragraph_id)
      and if earlier.has_sound_ids() {
        wording_in(db, id, earlier.next_paragraph_id) == Wording { text: trimmed(text) }
          and not is_judged(db, id, earlier.next_paragraph_id)
      }
  }

  // It takes no other paragraph's place.
  claim if succeeds {
    (old db).document(id) is some(earlier)
      and db.document(id) is some(later)
      and every kept in earlier.paragraphs { later.paragraphs.has(kept) }
  }

  var changed = access.editable(db, user, id)
  if changed.paragraphs.size >= max_paragraphs {
    fail calls.invalid("A document can have up to {max_paragraphs} paragraphs.")
  }

  added = Paragraph { id: changed.next_paragraph_id, wording: Wording { text: trimmed(text) } }
  spec was = changed
  changed.paragraphs.insert(place_before(changed, before), added)
  changed.next_paragraph_id += 1
  prove leaves_the_rest(was, changed, added.id)
  record(edit db, tx, user, id, :added(added.wording.text), added.id)
  save(edit db, id, changed)
}

export mutation rewrite(
  user: User,
  edit db: State,
  edit tx: Tx,
  id: Text,
  paragraph_id: Int,
  text: Edit<ParagraphText>,
) -> ParagraphText {
  claim if succeeds { edits_only(old db, db, id, paragraph_id) }
  claim if succeeds {
    wording_in(old db, id, paragraph_id) is some(earlier)
      and result == trimmed(text.over(earlier.text))
      and wording_in(db, id, paragraph_id) == Wording { text: result }
  }

  var changed = access.editable(db, user, id)
  position = changed.find_paragraph(paragraph_id)
  was = copy changed.paragraphs[position].wording
  if was.is_struck {
    fail calls.invalid("That paragraph has been removed. Restore it first.")
  }

  now = Wording { text: trimmed(text.over(was.text)) }
  if now != was {
    reword(edit changed, position, now)
    record(edit db, tx, user, id, :reworded(was, now), paragraph_id)
    save(edit db, id, changed)
  }

  now.text
}

// A paragraph that people may have relied on is only struck out, so that its removal is reviewed
// too. `strikes_out` is whether the author was told that it would be.
export mutation remove(
  user: User,
  edit db: State,
  edit tx: Tx,
  id: Text,
  paragraph_id: Int,
  seen: Seen<Wording>,
  strikes_out: Bool,
) {
  claim if succeeds { edits_only(old db, db, id, paragraph_id) }

  // What happens is what the author was told.
  claim if succeeds {
    (old db).document(id) is some(earlier)
      and strikes_out == earlier.may_be_relied_on(paragraph_id)
      and if not strikes_out and earlier.has_sound_ids() {
        wording_in(db, id, paragraph_id) is none
      }
  }

  claim if succeeds and strikes_out {
    wording_in(db, id, paragraph_id) == Wording { text: seen.value.text, is_struck: true }
  }

  var changed = access.editable(db, user, id)
  position = changed.find_paragraph(paragraph_id)
  was = copy changed.paragraphs[position].wording
  seen.check_unchanged(was)
  if strikes_out != changed.may_be_relied_on(paragraph_id) {
    fail calls.invalid(
      "Someone has given a verdict since you were asked, so nothing was removed. That paragraph can now only be struck out."
    )
  }

  if strikes_out {
    if was.is_struck { return }
    now = Wording { text: was.text, is_struck: true }
    reword(edit changed, position, now)
    record(edit db, tx, user, id, :reworded(was, now), paragraph_id)
  } else {
    delete(edit changed, position)
    record(edit db, tx, user, id, :deleted(was.text), paragraph_id)
  }

  if not changed.has_text() {
    fail calls.invalid("A document needs at least one paragraph.")
  }

  save(edit db, id, changed)
}

export mutation restore(
  user: User,
  edit db: State,
  edit tx: Tx,
  id: Text,
  paragraph_id: Int,
  seen: Seen<Wording>,
) {
  claim if succeeds { edits_only(old db, db, id, paragraph_id) }
  claim if succeeds {
    wording_in(db, id, paragraph_id) == Wording { text: seen.value.text }
  }

  var changed = access.editable(db, user, id)
  position = changed.find_paragraph(paragraph_id)
  was = copy changed.paragraphs[position].wording
  seen.check_unchanged(was)
  if not was.is_struck { return }

  now = Wording { text: was.text }
  reword(edit changed, position, now)
  record(edit db, tx, user, id, :reworded(was, now), paragraph_id)
  save(edit db, id, changed)
}

// A move sends everyone who had judged the paragraph back to it.
export mutation move(
  user: User,
  edit db: State,
  edit tx: Tx,
  id: Text,
  paragraph_id: Int,
  before: Int?,
) {
  claim if succeeds { edits_only(old db, db, id, paragraph_id) }

  // Unless nothing changes at all, the move is counted, and costs the paragraph its approvals.
  claim if succeeds {
    (old db).document(id) is some(earlier)
      and db.document(id) is some(later)
      and earlier.position_of(paragraph_id) is some(at)
      and (identical(later, earlier)
        or any moved in later.paragraphs { is_sent_back(earlier.paragraphs[at], moved, later) })
  }

  var changed = access.editable(db, user, id)
  from = changed.find_paragraph(paragraph_id)
  place = place_before(changed, before)
  to = if place > from { place - 1 } else { place }
  if to == from { return }

  spec was = changed
  count_move(edit changed, from)
  spec counted = changed.paragraphs[from]
  reorder(edit changed.paragraphs, from, to)
  prove changed.paragraphs.has(counted) and is_sent_back(was.paragraphs[from], counted, changed)
  prove leaves_the_rest(was, changed, paragraph_id)
  record(edit db, tx, user, id, :moved(from + 1, to + 1), paragraph_id)
  save(edit db, id, changed)
}

fn delete(edit changed: Document, position: Size) {
  require position < changed.paragraphs.size
  claim leaves_the_rest(old changed, changed, (old changed).paragraphs[position].id)

  changed.paragraphs.remove(position)
}

fn count_move(edit changed: Document, position: Size) {
  require position < changed.paragraphs.size
  claim leaves_the_rest(old changed, changed, (old changed).paragraphs[position].id)
  claim changed.paragraphs.size == (old changed).paragraphs.size
  claim is_sent_back((old changed).paragraphs[position], changed.paragraphs[position], changed)

  changed.paragraphs[position].move_count += 1
}

fn reorder(edit paragraphs: List<Paragraph>, from: Size, to: Size) {
  claim is_permutation(paragraphs, old paragraphs)
  claim every kept in old paragraphs { paragraphs.any(it => it.id == kept.id) }
  claim paragraphs.all_distinct(it => it.id) == (old paragraphs).all_distinct(it => it.id) by {
    permutation_distinct(paragraphs, old paragraphs, it => it.id)
  }

  moved = paragraphs.remove(from)
  paragraphs.insert(to, moved)
}

fn place_before(saved: Document, paragraph_id: Int?) -> Size {
  if paragraph_id is some(next) { saved.find_paragraph(next) } else { saved.paragraphs.size }
}

fn reword(edit changed: Document, position: Size, wording: Wording) {
  require position < changed.paragraphs.size
  spec was = old changed
  claim changed.paragraphs.size == was.paragraphs.size
  claim changed.paragraphs[position] == Paragraph { ..was.paragraphs[position], wording }
  claim every id: Int { changed.position_of(id) == was.position_of(id) }

  // Everyone stands where they did on every other paragraph.
  claim leaves_the_rest(was, changed, was.paragraphs[position].id)
  claim every other in 0..was.paragraphs.size {
    every reviewer: Address {
      other == position
        or changed.standing(changed.paragraphs[other], reviewer)
          == was.standing(was.paragraphs[other], reviewer)
    }
  }

  // Nobody's approval of the old words is taken for an approval of different ones.
  claim every reviewer: Address {
    if was.has_approved(reviewer, was.paragraphs[position])
        and wording != was.paragraphs[position].wording {
      not changed.has_approved(reviewer, changed.paragraphs[position])
    }
  }

  changed.paragraphs[position].wording = wording
}

// ## What the claims above mean

spec fn edits_only(before: State, after: State, id: Str, edited_id: Int) -> Bool {
  before.document(id) is some(was)
    and after.document(id) is some(now)
    and after.documents.differs_only_at(before.documents, id)
    and leaves_the_rest(was, now, edited_id)
}

// No verdict or reply is touched. Apart from the edited paragraph, none comes or goes, each reads
// as it did, and everyone stands where they did on it.
spec fn leaves_the_rest(was: Document, now: Document, edited_id: Int) -> Bool {
  Document { paragraphs, next_paragraph_id, .. } = now
  identical(now, Document { ..was, paragraphs, next_paragraph_id })
    and next_paragraph_id >= was.next_paragraph_id
    and rules.keeps_moves(rules.Update { by: none, was, now })
    and (if was.has_sound_ids() { now.has_sound_ids() })
    and (every other in now.paragraphs { other.id == edited_id or was.paragraphs.has(other) })
    and (every other in was.paragraphs { other.id == edited_id or now.paragraphs.has(other) })
    and every other in was.paragraphs {
      every reviewer: Address {
        now.standing(other, reviewer) == was.standing(other, reviewer)
      }
    }
}

// It reads as it did, and no approval from any of its earlier places counts for it.
spec fn is_sent_back(was: Paragraph, now: Paragraph, saved: Document) -> Bool {
  now.id == was.id
    and now.wording == was.wording
    and now.move_count == was.move_count + 1
    and every reviewer: Address {
      if saved.verdicts.get((was.id, reviewer)) is some(given)
          and given.move_count <= was.move_count {
        not saved.has_approved(reviewer, now)
      }
    }
}

spec fn wording_in(db: State, id: Str, paragraph_id: Int) -> Wording? {
  saved = try db.document(id)
  saved.paragraphs[try saved.position_of(paragraph_id)].wording
}

spec fn is_judged(db: State, id: Str, paragraph_id: Int) -> Bool {
  db.document(id) is some(saved) and any key, _ in saved.verdicts { key.0 == paragraph_id }
}
