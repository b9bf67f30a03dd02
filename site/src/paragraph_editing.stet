// The author's buttons and forms for one paragraph.
import calls
import editing { Draft }
import icons { Icon }
import widgets/dialog
import widgets/menus
import ../../src/overview { ShownParagraph }
import ../../src/paragraphs

pub view AuthorButtons(id: Str, paragraph: ShownParagraph, on.rewrite, on.insert) {
  live decision = calls.deciding_on(paragraph.wording)

  action remove() {
    skip if running

    strikes_out = paragraph.may_be_relied_on
    detail = if strikes_out {
      "It stays in place, struck out, and every reviewer is asked to approve its removal."
    } else {
      "Nobody has given a verdict since it was added, so it's simply deleted."
    }

    if await dialog.confirm(
      "Remove paragraph {paragraph.number}?",
      detail: detail,
      accept: "Remove it",
      is_destructive: true,
    ) {
      await Server.paragraphs.remove(id, paragraph.id, @decision.seen, strikes_out)
    }
  }

  <div class="row actions">
    if paragraph.wording.is_struck {
      <button
        class="small"
        aria-label="Restore paragraph {paragraph.number}"
        on.click={await Server.paragraphs.restore(id, paragraph.id, @decision.seen)}
      >
        <Icon name={icons.undo_2}/>"Restore"
      </button>
    } else {
      <button
        class="small"
        aria-label="Rewrite paragraph {paragraph.number}"
        on.click={on.rewrite()}
      >
        <Icon name={icons.pencil}/>"Rewrite"
      </button>
    }
    <menus.Menu class="ghost icon small" aria-label="More for paragraph {paragraph.number}">
      view label() { <Icon name={icons.ellipsis}/> }
      <menus.MenuItem on.click={on.insert()}>"Insert a paragraph above"</menus.MenuItem>
      if not paragraph.wording.is_struck {
        <menus.MenuItem on.click={remove()}>"Remove"</menus.MenuItem>
      }
    </menus.Menu>
  </div>
}

pub view RewriteForm(id: Str, paragraph: ShownParagraph, on.close) {
  var draft = Draft.of(paragraph.wording.text)
  live readers =
    paragraph.stances.filter(it => it.standing is not :unread).map(it => it.reviewer.name)

  <form
    class="inline-form"
    edits={edit @draft}
    key={paragraph.id}
    on.submit={
      await Server.paragraphs.rewrite(id, paragraph.id, form)
      on.close()
    }
  >
    <div>
      <textarea
        class="wording"
        aria-label="New wording"
        value={edit @draft}
        required
        autofocus
      ></textarea>
    </div>
    if not @readers.is_empty() {
      <p class="hint">
        "A change sends {@readers.join(", ")} back to this paragraph, and no other."
      </p>
    }
    <footer>
      <button type="button" on.click={on.close()}>"Cancel"</button>
      <button class="primary">"Save wording"</button>
    </footer>
  </form>
}

// `before` is the id of the paragraph that it goes above, or none for the end.
pub view NewParagraphForm(id: Str, before: Int?, on.close) {
  <form
    class="inline-form between-paragraphs"
    key={before else 0}
    on.submit={
      await Server.paragraphs.add(id, before, form)
      on.close()
    }
  >
    <div>
      <label>
        "New paragraph" <textarea class="wording" name="text" required autofocus></textarea>
      </label>
    </div>
    <footer>
      <button type="button" on.click={on.close()}>"Cancel"</button>
      <button class="primary">"Add paragraph"</button>
    </footer>
  </form>
}

pub view AddAtEnd(id: Str) {
  var is_open = false

  if @is_open {
    <NewParagraphForm id={id} before={none} on.close={@is_open = false}/>
  } else {
    <div class="between-paragraphs">
      <button class="ghost" on.click={@is_open = true}>
        <Icon name={icons.plus}/>"Add a paragraph"
      </button>
    </div>
  }
}
