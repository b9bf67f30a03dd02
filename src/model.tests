// Plays random reviews against the server, and compares it with a plain log of who said what.
import calls { Edit, Seen }
import random
import server/backend { Tx, User, fake_user }
import server/saved_state
import server/scenarios { TestClient }
import ../share/review { Standing }
import ../share/wording { Comment, NoteText, ParagraphText, Title, Wording }
import ./acceptance
import ./access
import ./document { Paragraph }
import ./documents
import ./history
import ./home
import ./main { play }
import ./objections { Objection }
import ./overview
import ./paragraphs
import ./plain_review { PlainReview, Request, author, name_for }
import ./reviewers
import ./revisions
import ./state { Profile, State, UserName }
import ./taking_back
import ./team { Team, new_team }
import ./verdicts

// ## Verdicts and rewrites, sent to the running server

type Reviewer = Int where 0 <= it <= 1
type Place = Int where 0 <= it <= 2

// A reviewer's screen only changes when they refresh it, so many verdicts are out of date.
type Step =
  | refresh(Reviewer)
  | approve(Reviewer, Place)
  | object(Reviewer, Place)
  | rewrite(Place, Bool)

data Said { reviewer: Reviewer, place: Place, text: Text, approves: Bool }

fn expected_standing(log: [Said], reviewer: Int, place: Int, current: Str) -> Standing {
  last = log.last_where(it => it.reviewer == reviewer and it.place == place) else return :unread
  if last.text != current { :changed } else if last.approves { :approved } else { :objected }
}

test "the server agrees with a plain log of the review" (steps: List<Step>) with scenarios {
  set_time_limit(5m)
  play(() => {
    team = new_team()
    people = [copy team.bo, copy team.cy]
    var texts: List<Text> = ["Go by train.", "Spend up to $80 a night.", "Keep receipts."]
    var screens = [copy texts, copy texts], log = List<Said>()

    for step in steps {
      match step {
        :refresh(reviewer) => screens[reviewer] = texts
        :rewrite(place, is_yes) => {
          text: ParagraphText = if is_yes { "Yes." } else { "No." }
          team.rewrite(place + 1, text)
          texts[place] = text
        }
        :approve(reviewer, place) | :object(reviewer, place) => {
          said = Said {
            reviewer,
            place,
            text: screens[reviewer][place],
            approves: step is :approve(_, _),
          }

          is_current = said.text == texts[place]
          expect is_taken(team, people[reviewer], said) == is_current
          if is_current { log.push(said) }
        }
      }
    }

    for reviewer, person in people {
      expect team.standings(person)
        == List.filled_by(3, place => expected_standing(log, reviewer, place, texts[place]))
    }
  })
}

fn is_taken(team: Team, person: TestClient, said: Said) -> Bool {
  var reading = copy team.reading(person, said.place + 1).value
  reading.wording.text = ParagraphText.of(said.text) else panic("it was on the screen")
  call = if said.approves {
    Server.verdicts.approve(team.id, Seen.of(reading))
  } else {
    Server.verdicts.object(team.id, Seen.of(reading), "No.")
  }

  status = person.post_call(call).status()
  expect status == 200 or status == 400
  status == 200
}

// ## Every kind of step, with the exports called directly so that reviews can be long

test "whatever is done to a document, everyone is shown what the plain review shows" (seed: u32) {
  set_time_limit(5m)
  _ = play_review(seed, 80, revises: false)
  _ = play_review(seed, 80, revises: true)
}

// Otherwise the test above could go on passing while its draws were all refused.
test "a long random review makes every kind of change" {
  set_time_limit(5m)
  done = play_review(1, 1_000, revises: false).events.map(it => it.action)
  expect done.any(it => it is :judged(:approval)) and done.any(it => it is :judged(:objection(_)))
  expect done.any(it => it is :replied(_)) and done.any(it => it is :renamed(_, _))
  expect done.any(it => it is :added(_)) and done.any(it => it is :deleted(_))
  expect done.any(it => it is :moved(_, _))
  for struck in [(false, false), (false, true), (true, false)] {
    expect done.any(it => it is :reworded(from, to) and (from.is_struck, to.is_struck) == struck)
  }

  expect done.any(it => it is :dropped(_, 1..)) and done.has(:left)
  expect done.any(it => it is :accepted(_)) and done.has(:reopened)
}

test "a long random review makes every kind of change in its revisions" {
  set_time_limit(5m)
  done = play_review(1, 1_000, revises: true).events.map(it => it.action)
  revised = done.flat_map(it => if it is :revised(_, changes) { changes } else { [] })
  expect revised.any(it => it.was is none) and revised.any(it => it.now is none)
  expect revised.any(it => it.is_moved)
  expect revised.any(it => it.was?.wording.is_struck == true)
  expect revised.any(it => it.now?.wording.is_struck == true)

  undone = done.flat_map(it => if it is :taken_back(changes) { changes } else { [] })
  expect undone.any(it => it.was is none) and undone.any(it => it.now is none)
  expect undone.any(it => it.is_moved)
  expect undone.any(it => it.was?.wording.is_struck == true)
  expect undone.any(it => it.now?.wording.is_struck == true)
}

// Here an account's id is the same as its address.
const everyone: List<Text> = [author, "bo@example.com", "cy@example.com", "di@example.com"]

// Revisions soon fill a document with struck paragraphs, which leaves few single ones to be added.
fn play_review(seed: u32, step_count: Int, revises: Bool) -> PlainReview {
  var db = State {}, tx = saved_state.fake_tx(author, Moment.epoch())
  for person in everyone {
    db.profiles.insert(person, Profile(UserName.of(name_for(person)) else never, person))
  }

  id = documents.create(fake_user(author), edit db, edit tx, "Travel", "Yes.\n\nYes.")
  twins = [1, 2].map(it => Paragraph { id: it, wording: Wording { text: "Yes." } })
  var model = PlainReview { title: "Travel", paragraphs: twins, last_id: 2 }
  var old_screen = copy model, old_db = copy db, rng = random.new(seed)

  for step in 1..=step_count {
    if rng.below(8) == 0 {
      old_screen = model
      old_db = copy db
    }

    is_stale = rng.below(4) == 0
    screen = if is_stale { copy old_screen } else { copy model }
    revision = if revises and rng.below(10) == 0 {
      draw_revision(edit rng, if is_stale { old_db } else { db }, id)
    } else if screen.offer() is some(offer) and rng.below(5) == 0 {
      some((draw_writer(edit rng), Request.take_back(offer.revision)))
    } else {
      none
    }

    (by, request) = revision else draw_request(edit rng, screen)
    now = Moment.epoch() + 1m * step
    expected = some(model.after(by, now, request)) catch _ { none }
    was_taken = transact(edit db, by, now, id, request)
    expect (by, request, was_taken) == (by, request, expected is not none)

    model = expected else model
    if was_taken and not is_stale and request is :revise(_, seen, _) {
      compare_counts(model, id, seen)
    }

    for person in everyone { compare_screens(db, model, id, person) }
  }

  model
}

fn compare_screens(db: State, model: PlainReview, id: Text, person: Text) {
  user = fake_user(person)
  if person == author or model.reviewers.has(person) {
    var shown = overview.show(user, db, id)
    shown.parting_objections.sort_by(it => (it.by.address[..], it.number))  // as the page does
    expect shown == model.overview(id, person)
    expect home.summaries(user, db) == [model.summary(id, person)]
    expect reviewers.colleagues(user, db) == model.colleagues(person)
    events = model.history()
    expect history.events(db, user, id, access.readable(db, user, id), none, "").items
        .map(it => it.1)
      == events[..min(events.size, 100)]
  } else {
    expect overview.show(user, db, id) fails calls.CallError { kind: :not_found, .. }
    expect history.page(user, db, id, none, "") fails calls.CallError { kind: :not_found, .. }
    expect access.events(db, user, id, "", 1, (number, _) => some(number)) fails calls.CallError {
      kind: :not_found,
      ..,
    }

    expect home.summaries(user, db).is_empty() and reviewers.colleagues(user, db).is_empty()
  }
}

fn compare_counts(model: PlainReview, id: Text, seen: revisions.Preview) {
  changed = seen.changes.map(it => it.paragraph_id)
  expect seen.to_read.map(it => it.reviewer.address) == model.reviewers
  for share in seen.to_read {
    shown = model.overview(id, share.reviewer.address).paragraphs.filter(it => changed.has(it.id))
    expect share.count == shown.count(it => not (it.own?.standing is some(:approved | :objected)))
  }
}

fn pick<T: Copy + Owned>(edit rng: random.Rng, choices: [T]) -> T {
  choices[rng.below(choices.size)]
}

// With so few texts, paragraphs often match each other, and often go back to earlier words.
const sentences: List<ParagraphText> = ["Yes.", "No.", "Maybe."]
const comments: List<Comment> = ["Why?", "Why not?"]
const titles: List<Title> = ["Travel", "Trips"]

const redrafted: List<ParagraphText> = ["Yes.", "No.", "Yes, maybe."]
const notes: List<NoteText?> = [none, "From Legal.", "From Finance."]

// Previews a revision in `screen`, and returns who sends it.
fn draw_revision(edit rng: random.Rng, screen: State, id: Text) -> (Text, Request)? {
  texts = List.filled_by(1 + rng.below(3), _ => pick(edit rng, redrafted))
  seen = revisions.preview(fake_user(author), screen, id, texts.join("\n\n"), []) catch _ {
    expect overview.show(fake_user(author), screen, id).stage is :accepted
    return none
  }

  (draw_writer(edit rng), :revise(texts, seen, pick(edit rng, notes)))
}

fn draw_writer(edit rng: random.Rng) -> Text {
  if rng.below(10) == 0 { pick(edit rng, everyone) } else { author }
}

// Returns who sends what from this screen. Now and then it's someone who has no right to.
fn draw_request(edit rng: random.Rng, screen: PlainReview) -> (Text, Request) {
  anyone = pick(edit rng, everyone)
  is_intruding = rng.below(10) == 0
  reviewer = if is_intruding or screen.reviewers.is_empty() {
    copy anyone
  } else {
    pick(edit rng, screen.reviewers)
  }

  writer = if is_intruding { pick(edit rng, everyone) } else { author }
  paragraph = pick(edit rng, screen.paragraphs)
  before = if rng.below(3) == 0 { none } else { some(pick(edit rng, screen.paragraphs).id) }
  objection = screen.objection(reviewer, paragraph.id)
    else Objection { comment: "Why?", at: Moment.epoch(), reply: none }

  if screen.accepted_at is some(at) and rng.below(3) == 0 { return (writer, :reopen(at)) }
  match rng.below(24) {
    0..=1 => (reviewer, :approve(screen.reading(reviewer, paragraph)))
    2..=4 => (reviewer, :object(screen.reading(reviewer, paragraph), pick(edit rng, comments)))
    5..=7 => (reviewer, :approve_all(draw_batch(edit rng, screen, reviewer)))
    8 => (reviewer, :leave)
    9..=11 => (writer, :reply(paragraph.id, reviewer, objection, pick(edit rng, comments)))
    12 if screen.paragraphs.size < 6 => (writer, :add(before, pick(edit rng, sentences)))
    12..=13 => (writer, :rewrite(paragraph.id, paragraph.wording.text, pick(edit rng, sentences)))
    14 => (
      writer,
      :remove(paragraph.id, paragraph.wording, screen.was_there_for_a_verdict(paragraph.id)),
    )
    15 => (writer, :restore(paragraph.id, paragraph.wording))
    16 => (writer, :move(paragraph.id, before))
    17..=18 => (writer, :name(List.filled_by(rng.below(3), _ => pick(edit rng, everyone))))
    19 => (writer, :drop(anyone, screen.open_objections(anyone)))
    20 => (writer, :rename(screen.title, pick(edit rng, titles)))
    21..=22 => (writer, :accept(screen.edition()))
    else => (writer, :reopen(screen.accepted_at else Moment.epoch()))
  }
}

// Usually this is every paragraph. Otherwise it's any few, and one that repeats has its next count.
fn draw_batch(edit rng: random.Rng, screen: PlainReview, reviewer: Str) -> List<verdicts.Reading> {
  whole = screen.paragraphs.map(it => screen.reading(reviewer, it))
  if rng.below(4) > 0 { return whole }

  var batch = List<verdicts.Reading>()
  for _ in 0..rng.below(4) {
    var reading = pick(edit rng, whole)
    reading.verdict_count += batch.count(it => it.paragraph_id == reading.paragraph_id)
    batch.push(reading)
  }

  batch
}

// Does what the store would: keeps nothing of a call that's refused, and runs the rules on the
// rest.
fn transact(edit db: State, by: Str, now: Moment, id: Text, request: Request) -> Bool {
  var after = copy db, tx = saved_state.fake_tx(by, now)
  send(fake_user(by), edit after, edit tx, id, request) catch _ { return false }
  saved_state.run_rules(db, after, edit tx)
  expect tx.broken_rule is none
  db = after
  true
}

fn send(user: User, edit db: State, edit tx: Tx, id: Text, request: Request) {
  match request {
    :approve(seen) => verdicts.approve(user, edit db, edit tx, id, Seen.of(seen))
    :object(seen, comment) => verdicts.object(user, edit db, edit tx, id, Seen.of(seen), comment)
    :approve_all(seen) => verdicts.approve_all(user, edit db, edit tx, id, Seen.of(seen))
    :leave => reviewers.leave(user, edit db, edit tx, id)
    :reply(on, reviewer, seen, text) => {
      verdicts.reply(user, edit db, edit tx, id, on, reviewer, Seen.of(seen), text)
    }
    :add(before, text) => paragraphs.add(user, edit db, edit tx, id, before, text)
    :rewrite(on, seen, text) => {
      _ = paragraphs.rewrite(user, edit db, edit tx, id, on, Edit.of(seen, text))
    }
    :remove(on, seen, strikes_out) => {
      paragraphs.remove(user, edit db, edit tx, id, on, Seen.of(seen), strikes_out)
    }
    :restore(on, seen) => paragraphs.restore(user, edit db, edit tx, id, on, Seen.of(seen))
    :move(on, before) => paragraphs.move(user, edit db, edit tx, id, on, before)
    :revise(texts, seen, note) => {
      revisions.send(user, edit db, edit tx, id, texts.join("\n\n"), [], Seen.of(seen.basis), note)
    }
    :take_back(revision) => taking_back.take_back(user, edit db, edit tx, id, Seen.of(revision))
    :name(addresses) => reviewers.add(user, edit db, edit tx, id, addresses)
    :drop(reviewer, seen) => reviewers.drop(user, edit db, edit tx, id, reviewer, Seen.of(seen))
    :rename(seen, title) => _ = documents.rename(user, edit db, edit tx, id, Edit.of(seen, title))
    :accept(seen) => acceptance.accept(user, edit db, edit tx, id, Seen.of(seen))
    :reopen(seen) => acceptance.reopen(user, edit db, edit tx, id, Seen.of(seen))
  }
}
