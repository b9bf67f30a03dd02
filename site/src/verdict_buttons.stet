// What a reviewer presses. Each call carries the paragraph as their screen showed it.
import calls
import icons { Icon }
import widgets/dialog
import ../../share/review { is_left_to_approve }
import ../../src/overview { ShownParagraph }
import ../../src/verdicts { Reading }
import ./change_notice { watching }

fn reading_of(paragraph: ShownParagraph) -> Reading {
  Reading {
    paragraph_id: paragraph.id,
    wording: paragraph.wording,
    verdict_count: paragraph.own?.verdict_count else 0,
    move_count: paragraph.move_count,
  }
}

pub view VerdictButtons(id: Str, paragraph: ShownParagraph) {
  live decision = calls.deciding_on(reading_of(paragraph))
  live standing = paragraph.own?.standing else :unread
  var is_objecting = false

  if @is_objecting {
    <form
      class="inline-form"
      key={paragraph.id}
      on.submit={
        await Server.verdicts.object(id, @decision.seen, form)
        @is_objecting = false
      }
    >
      <div>
        <label>"What has to change?" <textarea name="comment" required autofocus></textarea></label>
      </div>
      <footer>
        <button type="button" on.click={@is_objecting = false}>"Cancel"</button>
        <button class="primary">"Send objection"</button>
      </footer>
    </form>
  } else {
    <div class="row actions">
      <button
        class="small"
        class.ghost={not @standing.needs_reading()}
        aria-label="Object to paragraph {paragraph.number}"
        on.click={@is_objecting = true}
      >
        if @standing.is_objection() { "Object again" } else { "Object" }
      </button>
      if @standing is not :approved {
        <button
          class="small"
          class.primary={@standing.needs_reading()}
          aria-label="Approve paragraph {paragraph.number}"
          on.click={await Server.verdicts.approve(id, @decision.seen)}
        >
          <Icon name={icons.check}/>
          if paragraph.wording.is_struck { "Approve removal" } else { "Approve" }
        </button>
      }
    </div>
  }
}

// This leaves out paragraphs whose present wording the reviewer objects to, so that no objection is
// withdrawn by accident.
pub view ApproveRest(id: Str, paragraphs: [ShownParagraph], changes: watching) {
  live rest = paragraphs.filter(
    it => it.own is some(own) and is_left_to_approve(own.standing, own.has_objected)
  )
  live decision = calls.deciding_on(@rest.map(it => reading_of(it)))

  if @rest.size > 1 {
    <div class="row actions">
      <button
        on.click={
          numbers = @rest.map(it => "{it.number}").join(", ")
          var detail = "This approves paragraphs {numbers}, as they read now."
          if not changes.is_empty { detail += " {changes.summary}" }
          if await dialog.confirm(
            "Approve {@rest.size} paragraphs?",
            detail: detail,
            accept: "Approve them",
          ) {
            await Server.verdicts.approve_all(id, @decision.seen)
          }
        }
      >
        <Icon name={icons.check_check}/>
        "Approve the {@rest.size} that are left"
      </button>
    </div>
  }
}
