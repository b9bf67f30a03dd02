// What the first screen shows: each of a person's documents, and what it needs from them.
import unicode
import server/backend { User }
import ../share/review { Stage, Standing }
import ./access
import ./document { Address, Document, Paragraph }
import ./overview { participant }
import ./state { State }

// A paragraph that's waiting for this person.
pub data Errand { key number: Int, excerpt: Text, is_struck: Bool, standing: Standing }

pub data Summary {
  key id: Text,
  title: Text,
  author: Text,
  is_author: Bool,
  stage: Stage,
  paragraph_count: Int,
  settled_count: Int,  // These are the paragraphs that every reviewer has approved.
  errands: List<Errand>,
}

export query summaries(user: User, db: State) -> List<Summary> {
  caller = access.address(db, user)
  access.document_ids(db, user).map(id => {
    saved = access.readable(db, user, id)
    Summary {
      id,
      title: saved.title,
      author: participant(db, saved, saved.author).name,
      is_author: saved.author == caller,
      stage: saved.stage(),
      paragraph_count: saved.paragraphs.size,
      settled_count: saved.paragraphs.count(
        it => not saved.reviewers.is_empty() and not saved.is_held_up_by(it)
      ),
      errands: errands(saved, caller),
    }
  })
}

fn errands(saved: Document, person: Address) -> List<Errand> {
  var found = List<Errand>()
  for index, paragraph in saved.paragraphs {
    standing = reason_to_look(saved, paragraph, person) else continue
    excerpt = unicode.truncate(paragraph.wording.text.replace("\n", " "), 140)
    found.push(Errand {
      number: index + 1,
      excerpt,
      is_struck: paragraph.wording.is_struck,
      standing,
    })
  }

  found
}

// A reviewer has paragraphs to read, and an author has objections to deal with.
fn reason_to_look(saved: Document, paragraph: Paragraph, person: Address) -> Standing? {
  // Nobody is sent back to words that they've approved, and a reviewer whose approval is missing is
  // asked for it, unless they've objected to these words.
  claim if person != saved.author and saved.has_approved(person, paragraph) { result is none }
  claim if person != saved.author and result is none {
    saved.verdicts.get((paragraph.id, person))?.wording == paragraph.wording
  }

  if person == saved.author {
    is_disputed = saved.reviewers.any(it => saved.standing(paragraph, it) is :objected)
    return if is_disputed { :objected } else { none }
  }

  standing = saved.standing(paragraph, person)
  if standing.needs_reading() { standing } else { none }
}
