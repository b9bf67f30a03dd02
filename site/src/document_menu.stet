// The less usual things to do with a whole document.
import browser
import calls
import editing { Draft }
import icons { Icon }
import router
import extra/sortable { Sortable }
import widgets/dialog
import widgets/menus
import widgets/toasts
import ../../share/wording { clean_text }
import ../../src/acceptance
import ../../src/documents
import ../../src/overview { Overview, ShownParagraph }
import ../../src/paragraphs
import ../../src/reviewers
import ./acceptance_panel { edition_of }
import ./layout { Field }
import ./opening_words
import ./take_back_button { TakeBackButton }

pub view DocumentMenu(shown: Overview) {
  live decision = calls.deciding_on(edition_of(shown))
  var is_renaming = false
  var is_reordering = false
  var uncopied: Text? = none

  action copy_text() {
    skip if running

    text = clean_text(shown.paragraphs.map(it => it.wording))
    if await Clipboard.write(text) {
      toasts.show("Text copied, without numbers or removed paragraphs.", kind: :success)
    } else {
      @uncopied = text
    }
  }

  action delete() {
    skip if running

    detail = "Its verdicts and its history go too, for everyone. This can't be undone."
    if await dialog.confirm(
      "Delete this document?",
      detail: detail,
      accept: "Delete it",
      is_destructive: true,
    ) {
      await Server.acceptance.delete(shown.id, @decision.seen)
      router.replace("/")
    }
  }

  action leave() {
    skip if running

    detail = "The document can then be accepted without you, and you won't see it."
    if await dialog.confirm(
      "Leave this review?",
      detail: detail,
      accept: "Leave it",
      is_destructive: true,
    ) {
      await Server.reviewers.leave(shown.id)
      router.replace("/")
    }
  }

  <div class="row actions">
    if shown.may_edit {
      <a class="button" href="/documents/{shown.id}/revise">
        <Icon name={icons.file_pen_line}/>"Revise the text"
      </a>
    }
    <TakeBackButton id={shown.id} offer={shown.offer}/>
    <button class="ghost" on.click={copy_link(shown.id)}>
      <Icon name={icons.link}/>"Copy link"
    </button>
    <menus.Menu class="ghost icon" aria-label="More for this document">
      view label() { <Icon name={icons.ellipsis}/> }
      <menus.MenuItem on.click={Window.print()}>"Print"</menus.MenuItem>
      <menus.MenuItem on.click={copy_text()}>"Copy the text"</menus.MenuItem>
      if shown.may_edit {
        <menus.MenuItem on.click={@is_renaming = true}>"Change the title"</menus.MenuItem>
        <menus.MenuItem on.click={@is_reordering = true}>"Reorder paragraphs"</menus.MenuItem>
      }
      if shown.may_delete {
        <menus.MenuItem on.click={delete()}>"Delete the document"</menus.MenuItem>
      }
      if shown.may_judge {
        <menus.MenuItem on.click={leave()}>"Leave the review"</menus.MenuItem>
      }
    </menus.Menu>
  </div>
  if @is_renaming {
    <RenameDialog shown={shown} on.close={@is_renaming = false}/>
  }
  if @is_reordering {
    <ReorderDialog shown={shown} on.close={@is_reordering = false}/>
  }
  if @uncopied is some(text) {
    <CopyByHandDialog text={text} on.close={@uncopied = none}/>
  }
}

// A browser may refuse the clipboard, as it does on a local network with no TLS.
view CopyByHandDialog(text: Str, on.close) {
  <dialog.Dialog aria-label="Copy the text" on.close={on.close()}>
    <div class="stack">
      <label>
        "Your browser didn't copy the text, so copy it from here."
        <textarea class="wording" style.max-height="60vh" value={text} readonly></textarea>
      </label>
      <div class="row actions"><button class="primary" on.click={on.close()}>"Done"</button></div>
    </div>
  </dialog.Dialog>
}

// The link leaves out the tab that's open, so that each reviewer starts at their own list.
action copy_link(id: Text) {
  skip if running

  if await Clipboard.write("{window.origin}/documents/{id}") {
    toasts.show("Link copied. Only the author and the reviewers can open it.", kind: :success)
  } else {
    toasts.show("The link couldn't be copied. Use the browser's address instead.", kind: :error)
  }
}

view RenameDialog(shown: Overview, on.close) {
  var draft = Draft.of(shown.title)

  <dialog.Dialog aria-label="New title" on.close={on.close()}>
    <form
      edits={edit @draft}
      key={shown.id}
      on.submit={
        await Server.documents.rename(shown.id, form)
        on.close()
      }
    >
      <Field label="Title" value={edit @draft} required autofocus/>
      <footer>
        <button type="button" on.click={on.close()}>"Cancel"</button>
        <button class="primary">"Save title"</button>
      </footer>
    </form>
  </dialog.Dialog>
}

view ReorderDialog(shown: Overview, on.close) {
  live unsaved = Server.paragraphs.move.pending.map(it => (it.args.paragraph_id, it.args.before))

  <dialog.Dialog aria-label="Order of paragraphs" on.close={on.close()}>
    <div class="stack">
      <h2>"Order of paragraphs"</h2>
      <p class="muted">
        "Drag a paragraph to move it. Everyone who has judged it will have to reread it, even if you move it back. The others keep their approvals."
      </p>
      <Sortable
        items={with_moves(shown.paragraphs, @unsaved)}
        id={it => it.id}
        name={it => "paragraph {it.number}"}
        label="Paragraphs"
        on.move={Server.paragraphs.move(shown.id, value.id, value.before)}
      >
        view row(paragraph) {
          <span class="excerpt" class.struck={paragraph.wording.is_struck}>
            {opening_words.for_reordering(paragraph.wording.text)}
          </span>
        }
      </Sortable>
      <div class="row actions"><button class="primary" on.click={on.close()}>"Done"</button></div>
    </div>
  </dialog.Dialog>
}

// Applies the moves that are still being saved, so that a dropped row doesn't jump back.
fn with_moves(saved: [ShownParagraph], moves: [(Int, Int?)]) -> List<ShownParagraph> {
  var rows = saved.list()
  for (id, before) in moves {
    moved = rows.remove(rows.find_where(it => it.id == id) else continue)
    rows.insert(rows.find_where(it => it.id == before) else rows.size, moved)
  }

  rows
}
