// The author's button for taking back their latest revision.
import calls
import icons { Icon }
import widgets/dialog
import widgets/toasts
import ../../src/taking_back { Offer }

// `dialog.confirm` would withdraw its question when the offer ends, and not say why.
pub view TakeBackButton(id: Str, offer: Offer?) {
  var asked: Offer? = none

  action take_back(revision: Int) {
    skip if running

    @asked = none

    // allow(unchecked-edit): This is the revision that was asked about, whatever has come since.
    await Server.taking_back.take_back(id, calls.Seen.of(revision))
    toasts.show("The revision has been taken back.", kind: :success)
  }

  if offer is not none {
    <button aria-busy={take_back.running} on.click={@asked = offer}>
      <Icon name={icons.undo_2}/>"Take back this revision"
    </button>
  }
  if @asked is some(asked) {
    <dialog.AlertDialog aria-label="Take back this revision?" on.close={@asked = none}>
      <h2>"Take back this revision?"</h2>
      <div class="stack">
        for sentence in consequences(asked) { <p>{sentence}</p> }
      </div>
      <footer>
        <button autofocus on.click={@asked = none}>"Cancel"</button>
        <button class="danger" on.click={take_back(asked.revision)}>"Take it back"</button>
      </footer>
    </dialog.AlertDialog>
  }
}

// A verdict may come while the question is open, so this has to stay true if one does.
fn consequences(offer: Offer) -> List<Text> {
  var sentences: List<Text> = [
    "{offer.change_count.with_noun("paragraph", "paragraphs")} will change, and there's no redo.",
    "Reviewers will stand where they did before the revision, except on a changed paragraph that they've judged since.",
  ]

  if offer.moved_count > 0 {
    sentences.push(
      "Moving back counts as a move, so {offer.moved_count.with_noun("paragraph", "paragraphs")} will have to be reread."
    )
  }

  if offer.strikes_out {
    sentences.push(
      "Someone has given a verdict since, so what the revision added is only struck out, and every reviewer is asked to approve its removal."
    )
  } else if offer.added_count > 0 {
    sentences.push(
      "What the revision added is deleted, or struck out if someone gives a verdict first."
    )
  }

  sentences
}
