// A document as it's saved, and what its verdicts add up to.
//
// Each verdict keeps a copy of the wording that was judged, and counts only while the paragraph
// reads the same and hasn't been moved again. So an edit has no approvals to clear, and can't
// forget to.
import calls
import server/store
import ../share/review { Opinion, Stage, Standing }
import ../share/wording { Comment, NoteText, Title, Wording }
import ./addresses { address_key }

// The `address_key` of a person's email address. Documents know people by this, and not by an
// account's id, so that an author can name someone who hasn't joined yet.
pub type Address = Text

// A paragraph keeps its id when it's rewritten or moved, and no later one is given it.
// `move_count` is how often it has been moved itself, and not just renumbered.
pub data Paragraph { id: Int, wording: Wording, move_count: Int = 0 }

// `count` is how many verdicts its reviewer has given on the paragraph, including this one.
// `move_count` is the paragraph's, as it was then, and `note_count` is the document's.
pub data Verdict {
  wording: Wording,
  opinion: Opinion,
  at: Moment,
  count: Int = 1,
  move_count: Int = 0,
  note_count: Int = 0,
}

pub data Reply { text: Comment, at: Moment }

// What the author said of a revision, and the paragraphs that it changed. There are none once it
// has been taken back.
pub data Note { text: NoteText, at: Moment, paragraph_ids: List<Int> }

pub data Document {
  author: Address,
  title: Title,
  paragraphs: List<Paragraph> = [],
  next_paragraph_id: Int = 1,
  reviewers: List<Address> = [],
  accepted_at: Moment? = none,

  // Each reviewer's last verdict on each paragraph, by the paragraph's id and the reviewer.
  verdicts: Map<(Int, Address), Verdict> = Map(),

  // The author's replies to those verdicts, by the same key.
  replies: Map<(Int, Address), Reply> = Map(),

  // This is what `next_paragraph_id` was at the latest verdict, or none if there has been none.
  next_id_at_last_verdict: Int? = none,

  // These are oldest first. They all stay, since a reviewer who's named later has read none of
  // them.
  notes: List<Note> = [],

  // A deleted paragraph that's brought back gets a new id. This has its latest, by each earlier
  // one.
  later_ids: Map<Int, Int> = Map(),
} where (next_id_at_last_verdict else next_paragraph_id) <= next_paragraph_id

pub Document is store.Row {
  version = 2

  fn upgrade(take saved: DocumentV1) -> Document {
    // Its paragraphs count as having been there from the start.
    claim every id: Int {
      result.may_be_relied_on(id) == (saved.verdicts.size > 0 and id < saved.next_paragraph_id)
    }

    Document {
      next_id_at_last_verdict: if saved.verdicts.size > 0 { saved.next_paragraph_id } else { none },
      author: address_key(saved.author),
      title: saved.title,
      paragraphs: saved.paragraphs,
      next_paragraph_id: saved.next_paragraph_id,
      reviewers: saved.reviewers,
      accepted_at: saved.accepted_at,
      verdicts: saved.verdicts,
      replies: saved.replies,
    }
  }
}

// In this version, only an author's address could go beyond ASCII, and it wasn't yet a key.
data DocumentV1 {
  author: Address,
  title: Title,
  paragraphs: List<Paragraph> = [],
  next_paragraph_id: Int = 1,
  reviewers: List<Address> = [],
  accepted_at: Moment? = none,
  verdicts: Map<(Int, Address), Verdict> = Map(),
  replies: Map<(Int, Address), Reply> = Map(),
}

pub DocumentV1 is store.Row

pub fn Document.includes(self, person: Address) -> Bool {
  person == @author or @reviewers.has(person)
}

// Whether they wrote it or have given a verdict on it, and haven't just been named.
pub fn Document.has_heard_from(self, person: Address) -> Bool {
  person == @author or @verdicts.any((key, _) => key.1 == person)
}

pub fn Document.position_of(self, paragraph_id: Int) -> Size? {
  // The code and its claims both call this, so nothing else would notice a mistake in it.
  claim if result is some(at) {
    at < @paragraphs.size and @paragraphs[at].id == paragraph_id
  } else {
    every paragraph in @paragraphs { paragraph.id != paragraph_id }
  }

  @paragraphs.find_where(it => it.id == paragraph_id)
}

// The history names a paragraph by the id that it had at the time.
pub fn Document.latest_id(self, paragraph_id: Int) -> Int {
  @later_ids.get(paragraph_id) else paragraph_id
}

// Returns its position, or refuses the call if it has gone.
pub fn Document.find_paragraph(self, paragraph_id: Int) -> Size {
  @position_of(paragraph_id) else fail calls.invalid("That paragraph has been deleted.")
}

// Verdicts go by a paragraph's id. So two paragraphs with one id would share their approvals, and a
// new one would inherit any verdict that its id already had.
pub fn Document.has_sound_ids(self) -> Bool {
  claim result
    == (@paragraphs.all_distinct(it => it.id)
      and (every paragraph in @paragraphs { paragraph.id < @next_paragraph_id })
      and every key, _ in @verdicts { key.0 < @next_paragraph_id })

  for position, paragraph in @paragraphs {
    if @paragraphs[..position].any(it => it.id == paragraph.id) { return false }
  }

  @paragraphs.all(it => it.id < @next_paragraph_id)
    and @verdicts.all((key, _) => key.0 < @next_paragraph_id)
}

// Whether anyone has given a verdict, anywhere in the document, since this paragraph was added.
pub fn Document.may_be_relied_on(self, paragraph_id: Int) -> Bool {
  @next_id_at_last_verdict is some(next_id) and paragraph_id < next_id
}

pub fn Document.standing(self, paragraph: Paragraph, reviewer: Address) -> Standing {
  spec last = @verdicts.get((paragraph.id, reviewer))
  claim (result is :approved) == @has_approved(reviewer, paragraph)
  claim (result is :unread) == (last is none)
  claim (result is :changed | :moved_and_changed)
    == (last is some(judged) and judged.wording != paragraph.wording)
  claim (result is :moved | :moved_and_changed)
    == (last is some(judged) and judged.move_count != paragraph.move_count)
  claim (result is :objected) == @awaits_reply(reviewer, paragraph)

  key = (paragraph.id, reviewer)
  verdict = @verdicts.get(key) else return :unread
  is_changed = verdict.wording != paragraph.wording
  if verdict.move_count != paragraph.move_count {
    return if is_changed { :moved_and_changed } else { :moved }
  }

  if is_changed { return :changed }
  if verdict.opinion is :approval { return :approved }
  if @replies.has(key) { :answered } else { :objected }
}

// Whether the note at `index` is about a paragraph that's on the reviewer's list, and that they
// haven't judged since.
pub fn Document.shows_note(self, index: Size, reviewer: Address) -> Bool {
  require index < @notes.size
  claim result
    == (@reviewers.has(reviewer) and any paragraph in @paragraphs {
      @notes[index].paragraph_ids.has(paragraph.id)
        and not @has_approved(reviewer, paragraph)
        and not @awaits_reply(reviewer, paragraph)
        and not (@verdicts.get((paragraph.id, reviewer)) is some(last) and last.note_count > index)
    })

  @reviewers.has(reviewer) and @paragraphs.any(paragraph => {
    @notes[index].paragraph_ids.has(paragraph.id)
      and @standing(paragraph, reviewer).needs_reading()
      and (@verdicts.get((paragraph.id, reviewer))?.note_count else 0) <= index
  })
}

// Whether this paragraph keeps the document from being accepted.
pub fn Document.is_held_up_by(self, paragraph: Paragraph) -> Bool {
  claim result == any reviewer in @reviewers { not @has_approved(reviewer, paragraph) }

  @reviewers.any(reviewer => @standing(paragraph, reviewer) is not :approved)
}

pub fn Document.has_text(self) -> Bool { @paragraphs.any(it => not it.wording.is_struck) }

pub fn Document.is_acceptable(self) -> Bool {
  claim result == @is_unanimous()

  not @reviewers.is_empty() and @has_text() and not @paragraphs.any(it => @is_held_up_by(it))
}

pub fn Document.stage(self) -> Stage {
  // The page offers to accept a document that's `:ready`.
  claim (result is :ready) == (@accepted_at is none and @is_unanimous())
  claim (result is :accepted) == (@accepted_at is not none)
  claim if result is :draft { @reviewers.is_empty() }

  if @accepted_at is not none { return :accepted }
  if @reviewers.is_empty() { return :draft }
  if @is_acceptable() { :ready } else { :in_review }
}

// ## The brief's words, which the claims hold the code to

pub spec fn Document.has_approved(self, reviewer: Address, paragraph: Paragraph) -> Bool {
  @verdicts.get((paragraph.id, reviewer)) is some(verdict)
    and verdict.opinion is :approval
    and verdict.wording == paragraph.wording
    and verdict.move_count == paragraph.move_count
}

// Their last verdict is an objection to these very words, wherever the paragraph was then.
pub spec fn Document.objects_to(self, reviewer: Address, paragraph: Paragraph) -> Bool {
  @verdicts.get((paragraph.id, reviewer)) is some(verdict)
    and verdict.opinion is :objection(_)
    and verdict.wording == paragraph.wording
}

// They've objected to these very words in this place, and the author hasn't answered.
pub spec fn Document.awaits_reply(self, reviewer: Address, paragraph: Paragraph) -> Bool {
  @verdicts.get((paragraph.id, reviewer)) is some(verdict)
    and verdict.opinion is :objection(_)
    and verdict.wording == paragraph.wording
    and verdict.move_count == paragraph.move_count
    and not @replies.has((paragraph.id, reviewer))
}

pub spec fn Document.is_unanimous(self) -> Bool {
  @reviewers.size > 0
    and (any paragraph in @paragraphs { not paragraph.wording.is_struck })
    and every paragraph in @paragraphs {
      every reviewer in @reviewers { @has_approved(reviewer, paragraph) }
    }
}
