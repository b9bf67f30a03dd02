// A document as one of its people is shown it.
import calls
import server/backend { User }
import ../share/review { Stage, Standing, is_left_to_approve }
import ../share/wording { Title, Wording }
import ./access
import ./document { Address, Document, Paragraph }
import ./notes { ShownNote, are_the_notes_for, notes_for }
import ./objections { Objection, last_objection }
import ./participants { Participant, participant }
import ./state { State }
import ./taking_back { Offer, offer_for }

// `objection` is there if that's the reviewer's last verdict, even if the wording has changed
// since.
pub data Stance { reviewer: Participant, standing: Standing, objection: Objection? }

// What a reviewer is told about their own verdicts on a paragraph.
pub data OwnReview {
  standing: Standing,
  last_judged: Wording?,
  has_objected: Bool,
  verdict_count: Int,
}

pub data ShownParagraph {
  key id: Int,
  number: Int,
  wording: Wording,
  move_count: Int,
  is_holding_up: Bool,
  may_be_relied_on: Bool,  // If so, removing it only strikes it out.
  stances: List<Stance>,
  own: OwnReview?,  // This is none for the author.
}

// An objection that its reviewer hadn't withdrawn when they were dropped or left. `number` is its
// paragraph's present one.
pub data PartingObjection { by: Participant, number: Int, comment: Text }

pub data Overview {
  id: Text,
  title: Title,
  author: Participant,
  is_author: Bool,
  may_edit: Bool,
  may_delete: Bool,
  may_judge: Bool,
  stage: Stage,
  is_private: Bool,  // The page tells the author that nobody else will see their changes.
  accepted_at: Moment?,
  reviewers: List<Participant>,
  paragraphs: List<ShownParagraph>,
  parting_objections: List<PartingObjection>,
  notes: List<ShownNote>,
  offer: Offer?,  // This is the revision that they may take back.
}

export query show(user: User, db: State, id: Text) -> Overview {
  claim succeeds == access.takes_part(db, user, id)
  claim if access.readable(db, user, id) fails refusal { fails calls.CallError(refusal) }
  claim if succeeds {
    db.document(id) is some(stored)
      and db.address_of(user.id) is some(reader)
      and result.stage == stored.stage()
      and result.paragraphs.size == stored.paragraphs.size
      and every place in 0..stored.paragraphs.size {
        is_true_to(result.paragraphs[place], stored, stored.paragraphs[place], reader)
      }
  }

  claim if succeeds {
    db.document(id) is some(stored) and are_those_left_behind(result.parting_objections, stored)
  }

  claim if succeeds {
    db.document(id) is some(stored)
      and db.address_of(user.id) is some(reader)
      and are_the_notes_for(result.notes, stored, reader)
  }

  // Nobody else can open a private draft, and `State.rules` keeps its changes out of the history.
  claim if succeeds {
    db.document(id) is some(stored)
      and result.is_private == (stored.stage() is :draft and not db.history_has_begun(id))
  }

  (saved, caller) = (access.readable(db, user, id), access.address(db, user))
  reviewers = saved.reviewers.map(address => participant(db, saved, address))

  var paragraphs = List<ShownParagraph>()
  for index, paragraph in saved.paragraphs {
    paragraphs.push(ShownParagraph {
      id: paragraph.id,
      number: index + 1,
      wording: paragraph.wording,
      move_count: paragraph.move_count,
      is_holding_up: saved.is_held_up_by(paragraph),
      may_be_relied_on: saved.may_be_relied_on(paragraph.id),
      stances: reviewers.map(reviewer => stance(saved, paragraph, reviewer)),
      own: own_review(saved, paragraph, caller),
    })
  }

  is_open = saved.accepted_at is none
  Overview {
    id,
    title: saved.title,
    author: participant(db, saved, saved.author),
    is_author: saved.author == caller,
    may_edit: saved.author == caller and is_open,
    may_delete: saved.author == caller and not db.was_ever_accepted(id),
    may_judge: saved.reviewers.has(caller) and is_open,
    stage: saved.stage(),
    is_private: saved.stage() is :draft and not db.has_history(id),
    accepted_at: saved.accepted_at,
    reviewers,
    paragraphs,
    parting_objections: parting_objections(db, saved),
    notes: notes_for(saved, caller),
    offer: offer_for(db, user, id, saved),
  }
}

fn parting_objections(db: State, saved: Document) -> List<PartingObjection> {
  claim are_those_left_behind(result, saved)

  var objectors = Set<Address>()
  for key, verdict in saved.verdicts {
    invariant every objector in objectors { not saved.reviewers.has(objector) }
    invariant every other, given in saved.verdicts {
      _rest.has(other)
        or given.opinion is :approval
        or saved.reviewers.has(other.1)
        or objectors.has(other.1)
    }

    if verdict.opinion is :objection(_) and not saved.reviewers.has(key.1) { objectors.add(key.1) }
  }

  var found = List<PartingObjection>()
  for objector in objectors {
    invariant every done in objectors { _rest.has(done) or has_all_by(found, saved, done) }
    invariant every shown in found {
      not saved.reviewers.has(shown.by.address) and is_last_word(shown, saved)
    }

    found.append(objections_by(saved, participant(db, saved, objector)))
  }

  found
}

fn objections_by(saved: Document, by: Participant) -> List<PartingObjection> {
  claim has_all_by(result, saved, by.address)
  claim every shown in result { shown.by == by and is_last_word(shown, saved) }

  var found = List<PartingObjection>()
  for index, paragraph in saved.paragraphs {
    objection = last_objection(saved, (paragraph.id, by.address)) else continue
    found.push(PartingObjection { by, number: index + 1, comment: objection.comment })
  }

  found
}

fn stance(saved: Document, paragraph: Paragraph, reviewer: Participant) -> Stance {
  Stance {
    reviewer,
    standing: saved.standing(paragraph, reviewer.address),
    objection: last_objection(saved, (paragraph.id, reviewer.address)),
  }
}

fn own_review(saved: Document, paragraph: Paragraph, caller: Address) -> OwnReview? {
  if not saved.reviewers.has(caller) { return none }
  verdict = saved.verdicts.get((paragraph.id, caller))
  OwnReview {
    standing: saved.standing(paragraph, caller),
    last_judged: verdict?.wording,
    has_objected: verdict?.opinion is some(:objection(_)),
    verdict_count: verdict?.count else 0,
  }
}

// ## What the claims above mean

// The list has every objection that's the last word of someone who has gone, and nothing else.
spec fn are_those_left_behind(listed: [PartingObjection], saved: Document) -> Bool {
  (every person: Address {
    saved.reviewers.has(person) or has_all_by(listed, saved, person)
  })
    and every shown in listed {
      not saved.reviewers.has(shown.by.address) and is_last_word(shown, saved)
    }
}

spec fn has_all_by(listed: [PartingObjection], saved: Document, person: Address) -> Bool {
  every place, paragraph in saved.paragraphs {
    if saved.verdicts.get((paragraph.id, person))?.opinion is some(:objection(_)) {
      any shown in listed { shown.by.address == person and shown.number == place + 1 }
    }
  }
}

spec fn is_last_word(shown: PartingObjection, saved: Document) -> Bool {
  1 <= shown.number <= saved.paragraphs.size
    and saved.verdicts.get((saved.paragraphs[shown.number - 1].id, shown.by.address)) is some(last)
    and last.opinion is :objection(comment)
    and shown.comment == comment
}

spec fn is_true_to(
  shown: ShownParagraph,
  saved: Document,
  paragraph: Paragraph,
  reader: Address,
) -> Bool {
  shown.id == paragraph.id
    and shown.wording == paragraph.wording
    and shown.move_count == paragraph.move_count
    and shown.may_be_relied_on == saved.may_be_relied_on(paragraph.id)
    and shown.is_holding_up
      == (any reviewer in saved.reviewers { not saved.has_approved(reviewer, paragraph) })
    and shown.stances.size == saved.reviewers.size
    and (every place, theirs in shown.stances {
      theirs.reviewer.address == saved.reviewers[place]
        and theirs.standing == saved.standing(paragraph, saved.reviewers[place])
    })
    and if saved.reviewers.has(reader) {
      shown.own is some(own)
        and own.last_judged == saved.verdicts.get((paragraph.id, reader))?.wording
        and own.verdict_count == (saved.verdicts.get((paragraph.id, reader))?.count else 0)
        and own.standing == saved.standing(paragraph, reader)
        and is_left_to_approve(own.standing, own.has_objected)
          == not (saved.has_approved(reader, paragraph) or saved.objects_to(reader, paragraph))
    } else {
      shown.own is none
    }
}
