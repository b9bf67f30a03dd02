// Where an author revises a document's whole text, previews the changes, and sends them.
import calls { CallError }
import router
import widgets/toasts
import ../../share/wording { NoteText, clean_text }
import ../../src/document { Paragraph }
import ../../src/matching { Correction }
import ../../src/overview { Overview }
import ../../src/revisions
import ./layout { Shell }
import ./revision_preview { Previewed, RevisionPreview }

view RevisionScreen(id: Text) at "/documents/{id}/revise" in Shell {
  live shown = await Server.overview.show(id)

  // If it's accepted in another tab, what was typed here stays.
  var was_editable = @shown.may_edit

  <title>"Revise {@shown.title}"</title>
  <hgroup>
    <h1>"Revise the text"</h1>
    <p><a href="/documents/{id}">{@shown.title}</a></p>
  </hgroup>
  if @shown.may_edit or @was_editable {
    <Editor shown={@shown}/>
  } else if @shown.is_author {
    <p>"This document has been accepted. Reopen it to make changes."</p>
  } else {
    <p>"Only the document's author can revise it."</p>
  }
}

fn paragraphs_of(shown: Overview) -> List<Paragraph> {
  shown.paragraphs.map(it => Paragraph {
    id: it.id,
    wording: it.wording,
    move_count: it.move_count,
  })
}

view Editor(shown: Overview) {
  var text = clean_text(shown.paragraphs.map(it => it.wording))

  // This is none once the author has been told that they've changed, until the next preview.
  var taken_up: List<Paragraph>? = paragraphs_of(shown)
  var previewed: Previewed? = none
  var refusal: Text? = none
  live is_previewed = @refusal is none and @previewed?.text == @text

  fn ask(typed: Text, corrections: List<Correction>) -> Previewed {
    found = await Server.revisions.preview(shown.id, typed, corrections)
    if @taken_up is some(earlier) and earlier != found.basis.paragraphs {
      fail calls.invalid(
        "The paragraphs have changed since the editor took them up, and your text may undo that. Preview it again, against the document as it is now."
      ).with_code("paragraphs_changed")
    }

    @taken_up = found.basis.paragraphs
    Previewed { text: typed, corrections, preview: found }
  }

  fn refuse(error: CallError) {
    @refusal = error.message
    if error.code == "paragraphs_changed" { @taken_up = none }
  }

  action preview() {
    skip if running

    {
      var fresh = await ask(@text, [])
      kept = @previewed?.corrections_for(fresh.preview) else []
      if not kept.is_empty() { fresh = await ask(fresh.text, kept) }
      @previewed = fresh
      @refusal = none
    } catch error {
      refuse(error)
    }
  }

  action correct(correction: Correction) {
    queue if running

    earlier = @previewed else return
    @previewed = await ask(earlier.text, earlier.corrections_with(correction)) catch error {
      refuse(error)
      return
    }
  }

  fn send(note: NoteText?) {
    seen = @previewed else return

    // allow(unchecked-edit): A preview only changes when the author asks for another.
    basis = calls.Seen.of(seen.preview.basis)
    await Server.revisions.send(shown.id, seen.text, seen.corrections, basis, note) catch error {
      refuse(error)
      return
    }

    toasts.show("The text has been revised.", kind: :success)
    router.push("/documents/{shown.id}")
  }

  // allow(unchecked-edit): The one named field is the note, which starts empty.
  <form class="revision" key={shown.id} on.submit={await send(form)}>
    <div>
      <label>"Text" <textarea class="wording" value={edit @text}></textarea></label>
      <p class="hint">
        "Leave a blank line between paragraphs. Nobody else sees anything until you send it."
      </p>
    </div>
    <div>
      <label>"Note (optional)" <textarea name="note"></textarea></label>
      <p class="hint">
        if shown.is_private {
          "This is a private draft, so its revisions and notes aren't kept."
        } else {
          "Reviewers see this above the paragraphs that they have to read, and in the history."
        }
      </p>
    </div>
    if @refusal is some(message) { <p class="alert danger" role="alert">{message}</p> }
    if @is_previewed and @previewed is some(previewed) {
      <RevisionPreview preview={previewed.preview} on.correct={correct(value)}/>
    }
    <footer>
      <button type="button" on.click={router.push("/documents/{shown.id}")}>"Cancel"</button>
      <button
        type="button"
        class.primary={not @is_previewed}
        aria-busy={preview.running}
        on.click={preview()}
      >
        "Preview"
      </button>
      if @is_previewed and @previewed?.preview.changes.is_empty() == false {
        <button class="primary" disabled={preview.running or correct.running}>
          "Send revision"
        </button>
      }
    </footer>
  </form>
}
