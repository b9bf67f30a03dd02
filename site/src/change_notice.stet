// The notice of what has changed under a reviewer, in paragraphs that they've never judged. With no
// verdict, there's no comparison to show them.
import ../../src/overview { ShownParagraph }
import ./opening_words

// Gathers the changes from when the page opens, or from when they were last dismissed.
pub helper watching(paragraphs: [ShownParagraph]) {
  var watch = Watch { paragraphs }
  pub live is_empty = @watch.noticed.size == 0

  pub live heading =
    "{@watch.noticed.size.with_noun("paragraph", "paragraphs")} changed while you had this open."

  pub live sentences = @watch.sentences()

  // This is for a question, which whole paragraphs would push off the screen.
  pub live summary = "{@heading} {@watch.sentences(is_brief: true).join(" ")}"

  task follow {
    restart on paragraphs

    @watch.follow(paragraphs)
  }

  pub fn dismiss() { @watch.noticed.clear() }
}

pub view ChangeNotice(changes: watching) {
  if not changes.is_empty {
    <div class="change-notice alert warning" role="alert">
      <strong>{changes.heading}</strong>
      <button class="small" on.click={changes.dismiss()}>"Dismiss"</button>
      <ul tabindex="0" aria-label="Changes">
        for index, sentence in changes.sentences key index { <li>{sentence}</li> }
      </ul>
    </div>
  }
}

type Deed = added | rewritten | moved | removed | restored | deleted

// Each deed is listed once, and the latest comes last. The words are from before the first deed,
// and from after the last.
data Noticed { deeds: List<Deed> = [], first_words: Text, last_words: Text }

// `paragraphs` are those that the page last showed, and `noticed` goes by their ids.
data Watch { paragraphs: List<ShownParagraph>, noticed: Map<Int, Noticed> = Map() }

fn Watch.follow(edit self, latest: [ShownParagraph]) {
  earlier = replace(edit @paragraphs, latest.list())
  for now in latest {
    // One that's in the notice is kept up to date there, even once they've judged it.
    if now.own?.standing != :unread and not @noticed.has(now.id) { continue }
    if earlier.first_where(it => it.id == now.id) is some(was) {
      for deed in deeds_between(was, now) { @note(deed, was, now) }
    } else {
      @note(:added, now, now)
    }
  }

  // Only a paragraph that nobody has judged can be deleted.
  for was in earlier {
    if was.own is not none and not latest.any(it => it.id == was.id) { @note(:deleted, was, was) }
  }
}

fn deeds_between(was: ShownParagraph, now: ShownParagraph) -> List<Deed> {
  var deeds = List<Deed>()
  if was.wording.is_struck and not now.wording.is_struck { deeds.push(:restored) }
  if was.wording.text != now.wording.text { deeds.push(:rewritten) }
  if was.move_count != now.move_count { deeds.push(:moved) }
  if now.wording.is_struck and not was.wording.is_struck { deeds.push(:removed) }
  deeds
}

fn Watch.note(edit self, deed: Deed, was: ShownParagraph, now: ShownParagraph) {
  edit noticed =
    @noticed.get_or_insert(now.id, Noticed { first_words: was.wording.text, last_words: "" })
  noticed.deeds.retain(it => it != deed)
  noticed.deeds.push(deed)
  noticed.last_words = now.wording.text
}

// Paragraphs that had the same things done to them share a sentence. Any deletions come last.
fn Watch.sentences(self, is_brief: Bool = false) -> List<Text> {
  var numbers = Map<Text, List<Text>>()
  for paragraph in @paragraphs {
    deeds = @noticed.get(paragraph.id)?.deeds else continue
    numbers.get_or_insert(deeds.map(it => it.name).join(" and "), []).push("{paragraph.number}")
  }

  var sentences = numbers.map((done, listed) => {
    if listed is [only] {
      "Paragraph {only} was {done}."
    } else {
      "Paragraphs {listed.join(", ")} were {done}."
    }
  })

  for _, noticed in @noticed {
    if not noticed.deeds.has(:deleted) { continue }
    sentences.push("A paragraph was deleted: {quote(noticed.last_words, is_brief)}")
    if noticed.first_words != noticed.last_words {
      sentences.push("Before that, it read: {quote(noticed.first_words, is_brief)}")
    }
  }

  sentences
}

fn quote(words: Str, is_brief: Bool) -> Text {
  if is_brief { "“{opening_words.quoted(words)}”" } else { "“{words}”" }
}
