// A slow, plain version of one document's review, written from SPEC.md and NOTES.md. It keeps a log
// of all that was said, and shares only types with the server. model.tests compares the two.
import ../share/events { Action, Change, Numbered }
import ../share/review { Opinion, Stage, Standing }
import ../share/wording { Comment, NoteText, ParagraphText, Title, Wording }
import ./acceptance { Edition }
import ./document { Paragraph }
import ./home { Errand, Summary }
import ./notes { ShownNote }
import ./objections { Objection }
import ./overview { Overview, OwnReview, PartingObjection, ShownParagraph, Stance }
import ./participants { Participant }
import ./plain_moves { moved_by_any_best_choice }
import ./revisions { Preview }
import ./state { Event }
import ./taking_back { Offer }
import ./verdicts { Reading }

pub const author: Text = "ann@example.com"

pub type Request =
  | approve(Reading)
  | object(Reading, Comment)
  | approve_all(List<Reading>)
  | leave
  | reply(paragraph_id: Int, reviewer: Text, seen: Objection, text: Comment)
  | add(before: Int?, text: ParagraphText)
  | rewrite(paragraph_id: Int, seen: ParagraphText, text: ParagraphText)
  | remove(paragraph_id: Int, seen: Wording, strikes_out: Bool)
  | restore(paragraph_id: Int, seen: Wording)
  | move(paragraph_id: Int, before: Int?)
  | revise(texts: List<ParagraphText>, seen: Preview, note: NoteText?)
  | take_back(revision: Int)
  | name(List<Text>)
  | drop(reviewer: Text, seen_objections: Int)
  | rename(seen: Title, title: Title)
  | accept(Edition)
  | reopen(Moment)

data Said {
  by: Text,
  on: Paragraph,
  among: List<Int>,  // These are the ids of all the paragraphs that were there.
  opinion: Opinion,
  at: Moment,
  reply: Text? = none,
  is_before_move: Bool = false,
}

pub data PlainReview {
  title: Title,
  paragraphs: List<Paragraph>,
  last_id: Int,
  reviewers: List<Text> = [],
  accepted_at: Moment? = none,
  log: List<Said> = [],
  events: List<Event> = [],                  // This has the draft's too.
  before_revision: List<Paragraph>? = none,  // This is there while that can be taken back.
  // Each is a deleted one's id, and the one it came back by.
  same_paragraphs: List<(Int, Int)> = [],
}

pub data Refused {}

fn insist(is_allowed: Bool) {
  if not is_allowed { fail Refused {} }
}

// ## What people do

pub fn PlainReview.after(self, by: Text, at: Moment, request: Request) -> PlainReview {
  is_reviewing = request is :approve(_) | :object(_, _) | :approve_all(_) | :leave
  insist(if is_reviewing { @reviewers.has(by) } else { by == author })
  insist(@accepted_at is none or request is :reopen(_))

  var next = copy self
  for (action, paragraph_id) in next.carry_out(by, at, request) {
    next.events.push(Event { by, at, action, paragraph_id })
  }

  if next.paragraphs != @paragraphs or next.accepted_at is not none {
    is_offered = request is :revise(_, _, _) and not @history().is_empty()
    next.before_revision = if is_offered { some(@paragraphs) } else { none }
  }

  next
}

// Returns what was done, and to which paragraphs.
fn PlainReview.carry_out(
  edit self,
  by: Text,
  at: Moment,
  request: Request,
) -> List<(Action, Int?)> {
  match request {
    :approve(seen) => @judge(by, at, [seen], :approval)
    :object(seen, comment) => @judge(by, at, [seen], :objection(comment))
    :approve_all(seen) => {
      insist(not seen.is_empty() and Set.of(seen.map(it => it.paragraph_id)).size == seen.size)
      @judge(by, at, seen, :approval)
    }
    :leave => {
      @reviewers.retain(it => it != by)
      [(:left, none)]
    }
    :reply(id, reviewer, seen, text) => {
      insist(@reviewers.has(reviewer) and @objects(reviewer, @paragraphs[@place(id)]))
      insist(@objection(reviewer, id) == seen)
      last = @log.find_last_where(it => it.by == reviewer and it.on.id == id) else never
      @log[last].reply = text
      [(:replied(text), id)]
    }
    :add(before, text) => {
      @insert(Paragraph { id: @last_id + 1, wording: Wording { text } }, before)
      @last_id += 1
      [(:added(text), @last_id)]
    }
    :rewrite(id, seen, text) => {
      insist(@wording(id) == Wording { text: seen })
      @reword(id, Wording { text })
    }
    :remove(id, seen, strikes_out) => {
      insist(@wording(id) == seen and strikes_out == @was_there_for_a_verdict(id))
      insist(@paragraphs.any(it => it.id != id and not it.wording.is_struck))
      if strikes_out { return @reword(id, Wording { ..seen, is_struck: true }) }
      @paragraphs.retain(it => it.id != id)
      [(:deleted(seen.text), id)]
    }
    :restore(id, seen) => {
      insist(@wording(id) == seen)
      @reword(id, Wording { text: seen.text })
    }
    :move(id, before) => {
      from = @place(id)
      if before != id {
        moved = @paragraphs.remove(from)
        @insert(moved, before)
      }

      if @place(id) == from { return [] }
      @count_move(id)
      [(:moved(from + 1, @place(id) + 1), id)]
    }
    :revise(texts, seen, note) => @revise(texts, seen, note)
    :take_back(revision) => {
      insist(@offer()?.revision == revision)
      [(:taken_back(@take_back()), none)]
    }
    :name(addresses) => {
      insist(not addresses.has(author))
      var done = List<(Action, Int?)>()
      for address in addresses {
        if @reviewers.has(address) { continue }
        @reviewers.push(address)
        done.push((:named(address), none))
      }

      done
    }
    :drop(reviewer, seen_objections) => {
      insist(seen_objections == @open_objections(reviewer))
      if not @reviewers.has(reviewer) { return [] }
      @reviewers.retain(it => it != reviewer)
      [(:dropped(reviewer, @open_objections(reviewer)), none)]
    }
    :rename(seen, title) => {
      insist(@title == seen)
      @title = title
      if title == seen { [] } else { [(:renamed(seen, title), none)] }
    }
    :accept(seen) => {
      insist(@edition() == seen and @stage() is :ready)
      @accepted_at = at
      [(:accepted(seen.wordings), none)]
    }
    :reopen(seen) => {
      if @accepted_at is none { return [] }
      insist(@accepted_at == seen)
      @accepted_at = none
      [(:reopened, none)]
    }
  }
}

fn PlainReview.count_move(edit self, id: Int) {
  @paragraphs[@place(id)].move_count += 1
  for edit said in @log {
    if said.on.id == id { said.is_before_move = true }
  }
}

// Rewrites are a guess, so the preview says which paragraph is which.
fn PlainReview.revise(
  edit self,
  texts: [ParagraphText],
  seen: Preview,
  note: NoteText?,
) -> List<(Action, Int?)> {
  insist(seen.basis.paragraphs == @paragraphs and seen.basis.next_paragraph_id == @last_id + 1)
  insist(not seen.changes.any(it => it.now is none and @was_there_for_a_verdict(it.paragraph_id)))

  earlier = replace(edit @paragraphs, [])
  matched = seen.text_ids.map(id => earlier.find_where(it => it.id == id).map(it => Int(it)))
  moved = moved_by_any_best_choice(earlier.map(it => it.wording), texts, matched)
    .map(it => earlier[it].id)
    .filter(it => seen.text_ids.has(it))

  for place, text in texts {
    id = seen.text_ids[place]
    move_count = earlier.first_where(it => it.id == id)?.move_count else 0
    @paragraphs.push(Paragraph { id, wording: Wording { text }, move_count })
    @last_id = max(@last_id, id)
    if moved.has(id) { @count_move(id) }
  }

  var next_place = 0
  for was in earlier.filter(it => not moved.has(it.id)) {
    if not seen.text_ids.has(was.id) {
      if not @was_there_for_a_verdict(was.id) { continue }
      wording = Wording { text: was.wording.text, is_struck: true }
      @paragraphs.insert(next_place, Paragraph { ..was, wording })
    }

    expect @place(was.id) >= next_place
    next_place = @place(was.id) + 1
  }

  for id in 1..=@last_id {
    (was, now) = (numbered(earlier, id), numbered(@paragraphs, id))
    shown = seen.changes.filter(it => it.paragraph_id == id)
    expect shown.size == if was?.wording != now?.wording or moved.has(id) { 1 } else { 0 }
    expect shown.all(it => it.was == was and it.now == now and it.is_moved == moved.has(id))
  }

  if @paragraphs == earlier { [] } else { [(:revised(note, seen.changes), none)] }
}

fn PlainReview.take_back(edit self) -> List<Change> {
  earlier = copy (@before_revision else never)
  moved = earlier.filter(it => @has_moved_since(it)).map(it => it.id)
  revised = replace(edit @paragraphs, [])
  for was in earlier {
    if revised.first_where(it => it.id == was.id) is some(now) {
      @paragraphs.push(Paragraph { ..now, wording: was.wording })
      if moved.has(was.id) { @count_move(was.id) }
    } else {
      @last_id += 1
      @paragraphs.push(Paragraph { id: @last_id, wording: was.wording })
      @same_paragraphs.push((was.id, @last_id))
    }
  }

  var next_place = 0
  for now in revised.filter(it => not moved.has(it.id)) {
    if not earlier.any(it => it.id == now.id) {
      if not @was_there_for_a_verdict(now.id) { continue }
      wording = Wording { text: now.wording.text, is_struck: true }
      @paragraphs.insert(next_place, Paragraph { ..now, wording })
    }

    next_place = @place(now.id) + 1
  }

  ids = Set.of((@paragraphs + revised).map(it => it.id)).into_list()
  ids
    .map(id => Change {
      paragraph_id: id,
      was: numbered(revised, id),
      now: numbered(@paragraphs, id),
      is_moved: moved.has(id),
    })
    .filter(it => it.is_moved or it.was?.wording != it.now?.wording)
}

fn PlainReview.id_now(self, id_then: Int) -> Int {
  var id = id_then
  for (deleted, back) in @same_paragraphs {
    if id == deleted { id = back }
  }

  id
}

fn numbered(paragraphs: [Paragraph], id: Int) -> Numbered? {
  place = try paragraphs.find_where(it => it.id == id)
  Numbered { number: place + 1, wording: paragraphs[place].wording }
}

fn PlainReview.judge(
  edit self,
  by: Text,
  at: Moment,
  readings: [Reading],
  opinion: Opinion,
) -> List<(Action, Int?)> {
  for seen in readings {
    on = Paragraph { id: seen.paragraph_id, wording: seen.wording, move_count: seen.move_count }
    insist(@paragraphs.has(on) and seen == @reading(by, on))
    @log.push(Said { by, on, among: @paragraphs.map(it => it.id), opinion, at })
  }

  readings.map(it => (Action.judged(opinion), some(it.paragraph_id)))
}

pub fn PlainReview.was_there_for_a_verdict(self, id: Int) -> Bool {
  @log.any(it => it.among.has(id))
}

// Only its reviewer's approval clears an objection.
pub fn PlainReview.open_objections(self, reviewer: Str) -> Int {
  var disputed = Set<Int>()
  for said in @log.filter(it => it.by == reviewer) {
    if said.opinion is :approval {
      disputed.swap_remove(said.on.id)
    } else {
      disputed.add(said.on.id)
    }
  }

  disputed.size
}

fn PlainReview.reword(edit self, id: Int, wording: Wording) -> List<(Action, Int?)> {
  was = @wording(id)
  @paragraphs[@place(id)].wording = wording
  if was == wording { [] } else { [(:reworded(was, wording), id)] }
}

fn PlainReview.insert(edit self, paragraph: Paragraph, before: Int?) {
  place = if before is some(id) { @place(id) } else { @paragraphs.size }
  @paragraphs.insert(place, paragraph)
}

fn PlainReview.place(self, id: Int) -> Int {
  @paragraphs.find_where(it => it.id == id) else fail Refused {}
}

fn PlainReview.wording(self, id: Int) -> Wording { @paragraphs[@place(id)].wording }

// ## What people are shown

fn PlainReview.last_said(self, reviewer: Str, id: Int) -> Said? {
  @log.last_where(it => it.by == reviewer and it.on.id == id)
}

fn PlainReview.standing(self, reviewer: Str, paragraph: Paragraph) -> Standing {
  last = @last_said(reviewer, paragraph.id) else return :unread
  match last.opinion {
    _ if last.is_before_move and last.on.wording != paragraph.wording => :moved_and_changed
    _ if last.is_before_move => :moved
    _ if last.on.wording != paragraph.wording => :changed
    :approval => :approved
    :objection(_) => if last.reply is none { :objected } else { :answered }
  }
}

fn PlainReview.objects(self, reviewer: Str, paragraph: Paragraph) -> Bool {
  @standing(reviewer, paragraph) is :objected | :answered
}

fn PlainReview.lacks_approval(self, paragraph: Paragraph) -> Bool {
  not @reviewers.all(it => @standing(it, paragraph) is :approved)
}

fn PlainReview.stage(self) -> Stage {
  if @accepted_at is not none { return :accepted }
  if @reviewers.is_empty() { return :draft }
  if @paragraphs.any(it => @lacks_approval(it)) { :in_review } else { :ready }
}

pub fn name_for(address: Str) -> Text { address.cut('@').0.upper_ascii() }

fn PlainReview.participant(self, address: Text) -> Participant {
  is_known = address == author or @log.any(it => it.by == address)
  Participant { address, name: if is_known { name_for(address) } else { address } }
}

pub fn PlainReview.objection(self, reviewer: Str, id: Int) -> Objection? {
  last = try @last_said(reviewer, id)
  :objection(comment) = last.opinion else return none
  Objection { comment, at: last.at, reply: last.reply }
}

pub fn PlainReview.reading(self, reviewer: Str, paragraph: Paragraph) -> Reading {
  verdict_count = @log.count(it => it.by == reviewer and it.on.id == paragraph.id)
  Reading {
    paragraph_id: paragraph.id,
    wording: paragraph.wording,
    verdict_count,
    move_count: paragraph.move_count,
  }
}

pub fn PlainReview.edition(self) -> Edition {
  Edition { title: @title, wordings: @paragraphs.map(it => it.wording), reviewers: @reviewers }
}

pub fn PlainReview.overview(self, id: Text, person: Str) -> Overview {
  Overview {
    id,
    title: @title,
    author: @participant(author),
    is_author: person == author,
    may_edit: person == author and @accepted_at is none,
    may_delete: person == author and not @events.any(it => it.action is :accepted(_)),
    may_judge: person != author and @accepted_at is none,
    stage: @stage(),
    is_private: @history().is_empty(),
    accepted_at: @accepted_at,
    reviewers: @reviewers.map(it => @participant(it)),
    paragraphs: List.filled_by(@paragraphs.size, place => @shown_paragraph(person, place)),
    parting_objections: @parting_objections(),
    notes: @notes(person),
    offer: if person == author { @offer() } else { none },
  }
}

pub fn PlainReview.offer(self) -> Offer? {
  earlier = try @before_revision
  added = @paragraphs.filter(now => not earlier.any(it => it.id == now.id))
  Offer {
    revision: try @history().reversed().find_last_where(it => it.action is :revised(_, _)),
    change_count: added.size + earlier.count(it => not @paragraphs.has(it)),
    moved_count: earlier.count(was => @has_moved_since(was)),
    added_count: added.size,
    strikes_out: added.any(it => @was_there_for_a_verdict(it.id)),
  }
}

fn PlainReview.has_moved_since(self, was: Paragraph) -> Bool {
  @paragraphs.any(it => it.id == was.id and it.move_count > was.move_count)
}

// This relies on each step of a review having its own time.
fn PlainReview.notes(self, person: Str) -> List<ShownNote> {
  if person == author { return [] }
  listed = @paragraphs.filter(it => not (@standing(person, it) is :approved | :objected))

  var found = List<ShownNote>(), index = 0
  past = @history().reversed()
  for place, event in past {
    :revised(some(text), changes) = event.action else continue
    next = past[place + 1..].first_where(it => it.action is :revised(_, _) | :taken_back(_))
    is_taken_back = next?.action is some(:taken_back(_))
    unjudged = listed.filter(it => (@last_said(person, it.id)?.at else event.at) <= event.at)
    if not is_taken_back
        and changes.any(change => unjudged.any(it => it.id == @id_now(change.paragraph_id))) {
      found.insert(0, ShownNote { index, text, at: event.at })
    }

    index += 1
  }

  found
}

fn PlainReview.parting_objections(self) -> List<PartingObjection> {
  gone = Set.of(@log.map(it => it.by)).into_list().filter(it => not @reviewers.has(it))
  var found = List<PartingObjection>()
  for person in gone.sorted() {
    for place, paragraph in @paragraphs {
      comment = @objection(person, paragraph.id)?.comment else continue
      found.push(PartingObjection { by: @participant(person), number: place + 1, comment })
    }
  }

  found
}

fn PlainReview.shown_paragraph(self, person: Str, place: Int) -> ShownParagraph {
  paragraph = @paragraphs[place]
  last = @last_said(person, paragraph.id)
  own = OwnReview {
    standing: @standing(person, paragraph),
    last_judged: last?.on.wording,
    has_objected: @objection(person, paragraph.id) is not none,
    verdict_count: @reading(person, paragraph).verdict_count,
  }

  ShownParagraph {
    id: paragraph.id,
    number: place + 1,
    wording: paragraph.wording,
    move_count: paragraph.move_count,
    is_holding_up: @lacks_approval(paragraph),
    may_be_relied_on: @was_there_for_a_verdict(paragraph.id),
    stances: @reviewers.map(it => Stance {
      reviewer: @participant(it),
      standing: @standing(it, paragraph),
      objection: @objection(it, paragraph.id),
    }),
    own: if person == author { none } else { own },
  }
}

pub fn PlainReview.summary(self, id: Text, person: Str) -> Summary {
  var errands = List<Errand>()
  for place, paragraph in @paragraphs {
    standing = if person == author { :objected } else { @standing(person, paragraph) }
    is_waiting = if person == author {
      @reviewers.any(it => @standing(it, paragraph) is :objected)
    } else {
      standing is not :approved and standing is not :objected
    }

    Wording { text, is_struck } = paragraph.wording
    if is_waiting {
      errands.push(Errand { number: place + 1, excerpt: text, is_struck, standing })
    }
  }

  notes = @notes(person).map(it => it.text)
  unopposed = @paragraphs.count(it => not @lacks_approval(it))
  Summary {
    id,
    title: @title,
    author: name_for(author),
    is_author: person == author,
    stage: @stage(),
    paragraph_count: @paragraphs.size,
    settled_count: if @reviewers.is_empty() { 0 } else { unopposed },
    has_parting_objections: not @parting_objections().is_empty(),
    errand_count: errands.size,
    errands: errands[..min(errands.size, 4)],
    notes: notes[..min(notes.size, 4)],
  }
}

pub fn PlainReview.colleagues(self, person: Str) -> List<Participant> {
  if person != author and not @log.any(it => it.by == person) { return [] }
  (@reviewers + [author]).filter(it => it != person).sorted().map(it => @participant(it))
}

// Newest first, back to when the first reviewer was named.
pub fn PlainReview.history(self) -> List<Event> {
  first = @events.find_where(it => it.action is :named(_)) else return []
  @events[first..].reversed()
}
