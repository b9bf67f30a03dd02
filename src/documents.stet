// Starting a document, and changing its title.
import calls { Edit }
import server/backend { Tx, User }
import server/private_rows { Private }
import ../share/wording { Title, Wording }
import ./access
import ./dividing { divide }
import ./document { Document, Paragraph }
import ./reviewers { check_room_on_desks, name_reviewers }
import ./saving { record, record_naming, save }
import ./state { State }

// Returns the new document's id.
export mutation create(
  user: User,
  edit db: State,
  edit tx: Tx,
  title: Title,
  text: Text,
  reviewers: List<Text> = [],
) -> Text {
  paragraphs = read_paragraphs(text)
  var draft = Document {
    author: access.address(db, user),
    title,
    next_paragraph_id: paragraphs.size + 1,
    paragraphs,
  }

  named = name_reviewers(edit draft, reviewers)
  check_room_on_desks(db, draft.author, named)
  id = tx.new_id()
  if db.has_history(id) { panic("a new id has no history") }
  db.documents.insert(id, Private(id, draft))
  record_naming(edit db, tx, user, id, named)
  id
}

fn read_paragraphs(text: Str) -> List<Paragraph> {
  claim if succeeds {
    every place in 0..result.size { result[place].id == place + 1 }
  }

  var paragraphs = List<Paragraph>()
  for index, checked in divide(text, saved: []) {
    paragraphs.push(Paragraph { id: index + 1, wording: Wording { text: checked } })
  }

  paragraphs
}

export mutation rename(
  user: User,
  edit db: State,
  edit tx: Tx,
  id: Text,
  title: Edit<Title>,
) -> Title {
  claim if succeeds {
    (old db).document(id) is some(was)
      and db.document(id) is some(now)
      and identical(now, Document { ..was, title: result })
      and db.documents.differs_only_at((old db).documents, id)
  }

  saved = access.editable(db, user, id)
  new_title = title.over(saved.title)
  if new_title != saved.title {
    record(edit db, tx, user, id, :renamed(saved.title, new_title))
    save(edit db, id, Document { ..saved, title: new_title })
  }

  new_title
}
