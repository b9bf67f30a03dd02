// How near a document is to being accepted, and the author's buttons to accept or reopen it.
import calls
import icons { Icon }
import locale
import widgets/dialog
import ../../src/acceptance { Edition }
import ../../src/overview { Overview }
import ./approval_words

pub fn edition_of(shown: Overview) -> Edition {
  Edition {
    title: shown.title,
    wordings: shown.paragraphs.map(it => it.wording),
    reviewers: shown.reviewers.map(it => it.address),
  }
}

pub view AcceptancePanel(shown: Overview) {
  <div class="standing row" class.is-approved={shown.stage is :ready | :accepted} tabindex="-1">
    if shown.accepted_at is some(at) {
      <Accepted shown={shown} at={at}/>
    } else if shown.stage is :ready {
      <Ready shown={shown}/>
    } else if shown.is_private {
      <Icon name={icons.eye_off}/>
      <p>"Only you can see this draft. Name its reviewers when it's ready."</p>
    } else if shown.stage is :draft {
      <Icon name={icons.eye}/>
      <p>
        "This has no reviewers now. Anyone you name will see each of your changes in its history."
      </p>
    } else {
      (settled, total) = (shown.paragraphs.count(it => not it.is_holding_up), shown.paragraphs.size)
      <p>
        <strong>"{settled} of {total.with_noun("paragraph", "paragraphs")}"</strong>
        {approval_words.for_document(shown).after_count}
      </p>
      <progress
        aria-label="Paragraphs that everyone has approved"
        value="{settled}"
        max="{total}"
      ></progress>
    }
  </div>
}

view Ready(shown: Overview) {
  live decision = calls.deciding_on(edition_of(shown))

  <Icon name={icons.circle_check}/>
  <p>
    {approval_words.for_document(shown).all_approved}
    if not shown.is_author { " {shown.author.name} can now accept it." }
  </p>
  if shown.may_edit {
    <button class="primary" on.click={await Server.acceptance.accept(shown.id, @decision.seen)}>
      "Accept document"
    </button>
  }
}

view Accepted(shown: Overview, at: Moment) {
  live decision = calls.deciding_on(at)

  action reopen() {
    skip if running

    detail = "It will no longer be accepted. Every approval stays, so reviewers will reread only what you change."
    if await dialog.confirm("Reopen this document?", detail: detail, accept: "Reopen it") {
      await Server.acceptance.reopen(shown.id, @decision.seen)
    }
  }

  <Icon name={icons.badge_check}/>
  <p>
    <strong>"Accepted on {locale.date_time(at)}"</strong>
    {approval_words.for_document(shown).after_acceptance}
  </p>
  if shown.is_author { <button on.click={reopen()}>"Reopen to amend"</button> }
}
