// A document's reviewers, and how far each has got.
import avatar { Avatar }
import calls { Seen }
import icons { Icon }
import widgets/combobox
import widgets/dialog
import ../../share/review { Standing }
import ../../src/overview { Overview }
import ../../src/participants { Participant }
import ../../src/reviewers
import ./labels { standing_label }
import ./reviewer_picker { ReviewerPicker }

pub view ReviewersPanel(shown: Overview) {
  var is_adding = false

  <section class="panel" tabindex="-1">
    <h2>"Reviewers"</h2>
    for reviewer in shown.reviewers { <ReviewerRow shown={shown} reviewer={reviewer}/> }
    if shown.may_edit {
      <button class.primary={shown.stage is :draft} on.click={@is_adding = true}>
        <Icon name={icons.user_plus}/>"Name reviewers"
      </button>
    }
    if @is_adding {
      <AddReviewers shown={shown} on.close={@is_adding = false}/>
    }
  </section>
}

fn standings_of(shown: Overview, reviewer: Participant) -> List<Standing> {
  shown.paragraphs.filter_map(
    paragraph => paragraph.stances.first_where(it => it.reviewer == reviewer)?.standing
  )
}

// This includes those to earlier wording.
fn open_objections(shown: Overview, reviewer: Participant) -> Int {
  shown.paragraphs.count(
    paragraph => paragraph.stances.any(it => it.reviewer == reviewer and it.objection is not none)
  )
}

fn objections_warning(count: Int) -> Text {
  if count == 0 { return "They have no open objections." }
  "They have {count.with_noun("open objection", "open objections")}, which will stay at the top of the document."
}

view ReviewerRow(shown: Overview, reviewer: Participant) {
  live standings = standings_of(shown, reviewer)

  action drop() {
    skip if running

    objections = open_objections(shown, reviewer)
    detail = "{objections_warning(objections)} Their approval will no longer be needed, and they won't see the document. The history will show that you dropped them."
    if await dialog.confirm(
      "Drop {reviewer.name}?",
      detail: detail,
      accept: "Drop them",
      is_destructive: true,
    ) {
      // allow(unchecked-edit): This is the number that the question showed, and no refresh changes it.
      await Server.reviewers.drop(shown.id, reviewer.address, Seen.of(objections))
    }
  }

  <div class="reviewer">
    <Avatar name={reviewer.name}/>
    <div class="who">
      <strong>{reviewer.name}</strong>
      if reviewer.name != reviewer.address { <small>{reviewer.address}</small> }
    </div>
    <small class="tally">"{@standings.count(it => it is :approved)} of {@standings.size}"</small>
    if shown.may_edit {
      <button
        class="ghost icon small"
        aria-label="Drop {reviewer.name}"
        data-tip="Drop this reviewer"
        on.click={drop()}
      >
        <Icon name={icons.x}/>
      </button>
    }
    <div class="strip" class.dense={@standings.size > 40} aria-hidden="true">
      for index, standing in @standings key index {
        <span
          class="is-{standing.name}"
          data-tip="Paragraph {index + 1}: {standing_label(standing)}"
        ></span>
      }
    </div>
  </div>
}

view AddReviewers(shown: Overview, on.close) {
  var chosen: List<combobox.Option> = []

  <dialog.Dialog aria-label="Name reviewers" on.close={on.close()}>
    // allow(unchecked-edit): This form starts empty, and only adds reviewers.
    <form
      on.submit={
        await Server.reviewers.add(shown.id, form)
        on.close()
      }
    >
      <ReviewerPicker
        label="Who should review it?"
        chosen={edit @chosen}
        already_named={shown.reviewers.map(it => it.address)}
      />
      <p class="muted">
        "Each has to approve every paragraph. Send them this page's link, and they can sign in or join with that address."
      </p>
      <footer>
        <button type="button" on.click={on.close()}>"Cancel"</button>
        <button class="primary">"Name them"</button>
      </footer>
    </form>
  </dialog.Dialog>
}
