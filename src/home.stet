// What the first screen shows: each of a person's documents, and what it needs from them.
import unicode
import server/backend { User }
import ../share/review { Stage, Standing }
import ./access
import ./document { Address, Document, Paragraph }
import ./notes { notes_for }
import ./participants { participant }
import ./state { State }

// A paragraph that's waiting for this person.
pub data Errand { key number: Int, excerpt: Text, is_struck: Bool, standing: Standing }

pub data Summary {
  key id: Text,
  title: Text,
  author: Text,
  is_author: Bool,
  stage: Stage,
  paragraph_count: Int,
  settled_count: Int,  // These are the paragraphs that every reviewer has approved.
  has_parting_objections: Bool,
  errand_count: Int,
  errands: List<Errand>,  // These are only the first few.
  notes: List<Text>,      // These are excerpts of the newest few.
}

const errands_per_card = 4

export query summaries(user: User, db: State) -> List<Summary> {
  claim if succeeds {
    every summary in result {
      access.takes_part(db, user, summary.id)
        and db.document(summary.id) is some(stored)
        and db.address_of(user.id) is some(reader)
        and summary.errand_count == stored.paragraphs.count(it => waits_for(stored, it, reader))
        and lists_what_waits(summary.errands, stored, reader)
    }
  }

  // No document is left off their desk.
  claim if succeeds {
    every id: Text {
      if access.takes_part(db, user, id) { result.any(it => it.id == id) }
    }
  }

  // Anyone can put a document on a desk, so none may take much room there.
  claim if succeeds {
    every summary in result { is_short(summary.errands) and are_short(summary.notes) }
  }

  caller = access.address(db, user)
  access.document_ids(db, user).map(id => {
    saved = access.readable(db, user, id)
    Summary {
      id,
      title: saved.title,
      author: participant(db, saved, saved.author).name,
      is_author: saved.author == caller,
      stage: saved.stage(),
      paragraph_count: saved.paragraphs.size,
      settled_count: saved.paragraphs.count(
        it => not saved.reviewers.is_empty() and not saved.is_held_up_by(it)
      ),
      has_parting_objections: saved.verdicts.any(
        (key, verdict) => verdict.opinion is :objection(_) and not saved.reviewers.has(key.1)
      ),
      errand_count: errand_count(saved, caller),
      errands: errands(saved, caller),
      notes: note_excerpts(saved, caller),
    }
  })
}

fn errand_count(saved: Document, person: Address) -> Int {
  claim result == saved.paragraphs.count(it => waits_for(saved, it, person))

  saved.paragraphs.count(it => reason_to_look(saved, it, person) is not none)
}

fn errands(saved: Document, person: Address) -> List<Errand> {
  claim lists_what_waits(result, saved, person)
  claim is_short(result)

  var found = List<Errand>()
  for index, paragraph in saved.paragraphs {
    standing = reason_to_look(saved, paragraph, person) else continue
    found.push(Errand {
      number: index + 1,
      excerpt: excerpt(paragraph.wording.text),
      is_struck: paragraph.wording.is_struck,
      standing,
    })

    if found.size == errands_per_card { break }
  }

  found
}

fn note_excerpts(saved: Document, person: Address) -> List<Text> {
  claim are_short(result)

  var notes = notes_for(saved, person)
  notes.truncate(errands_per_card)
  notes.map(it => excerpt(it.text))
}

fn excerpt(text: Str) -> Text {
  line = unicode.truncate(text.replace("\n", " "), 140)
  line.first_bytes(600)  // Any number of accents fit in one column.
}

// A reviewer has paragraphs to read, and an author has objections to deal with.
fn reason_to_look(saved: Document, paragraph: Paragraph, person: Address) -> Standing? {
  // Nobody is sent back to words that they've approved, and a reviewer whose approval is missing is
  // asked for it, unless they've objected to these words.
  claim if person != saved.author and saved.has_approved(person, paragraph) { result is none }
  claim if person != saved.author and result is none {
    saved.verdicts.get((paragraph.id, person))?.wording == paragraph.wording
  }

  claim (result is not none) == waits_for(saved, paragraph, person)

  if person == saved.author {
    is_disputed = saved.reviewers.any(it => saved.standing(paragraph, it) is :objected)
    return if is_disputed { :objected } else { none }
  }

  standing = saved.standing(paragraph, person)
  if standing.needs_reading() { standing } else { none }
}

// ## What the claims above mean

// A paragraph that lacks a reviewer's approval waits for them, unless their objection to it waits
// for the author.
spec fn waits_for(saved: Document, paragraph: Paragraph, person: Address) -> Bool {
  if person == saved.author {
    any reviewer in saved.reviewers { saved.awaits_reply(reviewer, paragraph) }
  } else {
    not saved.has_approved(person, paragraph) and not saved.awaits_reply(person, paragraph)
  }
}

// The list has the paragraphs that wait, in order, and only stops early once it has four.
spec fn lists_what_waits(listed: [Errand], saved: Document, person: Address) -> Bool {
  (every errand in listed {
    1 <= errand.number <= saved.paragraphs.size
      and waits_for(saved, saved.paragraphs[errand.number - 1], person)
  })
    and (every later in 1..listed.size { listed[later - 1].number < listed[later].number })
    and every place, paragraph in saved.paragraphs {
      if waits_for(saved, paragraph, person) {
        listed.any(it => it.number == place + 1) or (listed.size == 4 and listed[3].number <= place)
      }
    }
}

spec fn is_short(listed: [Errand]) -> Bool {
  listed.size <= 4 and every errand in listed { errand.excerpt.size <= 600 }
}

spec fn are_short(notes: [Text]) -> Bool {
  notes.size <= 4 and every note in notes { note.size <= 600 }
}

// A review never stalls with everyone told that they're up to date.
pub proof fn what_holds_up_is_on_a_desk(saved: Document, paragraph: Paragraph) {
  require not saved.reviewers.has(saved.author)
  claim saved.is_held_up_by(paragraph)
    == (reason_to_look(saved, paragraph, saved.author) is not none
      or any reviewer in saved.reviewers { reason_to_look(saved, paragraph, reviewer) is not none })
}
