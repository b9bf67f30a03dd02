// Which revisions' notes a reviewer is shown, on a document and on their desk.
import ./document { Address, Document }

pub data ShownNote { key index: Int, text: Text, at: Moment }

// The notes that go above this person's list, newest first.
pub fn notes_for(saved: Document, person: Address) -> List<ShownNote> {
  claim are_the_notes_for(result, saved, person)

  var found = List<ShownNote>()
  for index, note in reverse saved.notes {
    if saved.shows_note(index, person) {
      found.push(ShownNote { index, text: note.text, at: note.at })
    }
  }

  found
}

// ## What the claim above means

pub spec fn are_the_notes_for(listed: [ShownNote], saved: Document, person: Address) -> Bool {
  (every index in 0..saved.notes.size {
    if saved.shows_note(index, person) { listed.any(it => it.index == index) }
  })
    and (every shown in listed {
      0 <= shown.index < saved.notes.size
        and saved.shows_note(shown.index, person)
        and shown.text == saved.notes[shown.index].text
    })
    and every older in 1..listed.size { listed[older].index < listed[older - 1].index }
}
