// The first screen: what's waiting for this person, and then all of their documents.
import icons { Icon }
import ../../src/home { Summary }
import ./approval_words
import ./document_table { DocumentTable }
import ./labels { StandingIcon, reason_to_read }
import ./layout { Shell }

view HomeScreen() at "/" in Shell {
  live summaries = await Server.home.summaries()
  live waiting =
    @summaries.filter(it => not it.errands.is_empty() or (it.is_author and it.stage is :ready))

  <title>"Your desk"</title>
  <header>
    <h1>"Your desk"</h1>
    <a class="button primary" href="/new"><Icon name={icons.plus}/>"New document"</a>
  </header>
  if @summaries.is_empty() {
    <div class="empty">
      <Icon name={icons.file_text}/>
      <h2>"No documents yet"</h2>
      <p>
        "Write a policy or a proposal, and name its reviewers. If someone names you, their document appears here."
      </p>
    </div>
  } else {
    <h2>"Waiting for you"</h2>
    if @waiting.is_empty() {
      <p class="row muted"><StandingIcon standing={:approved}/>"Nothing. You're up to date."</p>
    } else {
      <div class="cards">
        for summary in @waiting { <WaitingCard summary={summary}/> }
      </div>
    }
    <section>
      <h2>"All your documents"</h2>
      <DocumentTable summaries={@summaries}/>
    </section>
  }
}

view WaitingCard(summary: Summary) {
  <article class="card stack">
    <hgroup>
      <h3>{summary.title}</h3>
      <p>
        if summary.is_author { "By you" } else { "By {summary.author}" }
      </p>
    </hgroup>
    for index, note in summary.notes key index {
      <div class="revision-note" role="note"><p class="comment">{note}</p></div>
    }
    for errand in summary.errands {
      <div class="errand">
        <StandingIcon standing={errand.standing}/>
        <div class="list-number">"Paragraph {errand.number}"</div>
        <span class="excerpt">{errand.excerpt}</span>
        <small class="muted">{reason_to_read(errand.standing, errand.is_struck)}</small>
      </div>
    }
    if summary.errand_count > summary.errands.size {
      <p class="muted">"And {summary.errand_count - summary.errands.size} more."</p>
    } else if summary.errands.is_empty() {
      <p class="errand">
        <StandingIcon standing={:approved}/>
        {approval_words.for_desk(summary).all_approved}
      </p>
    }
    <a
      class="button"
      href="/documents/{summary.id}?show={if summary.errands.is_empty() { "whole" } else { "outstanding" }}"
    >
      {next_step(summary)}
      <Icon name={icons.arrow_right}/>
    </a>
  </article>
}

fn next_step(summary: Summary) -> Text {
  if summary.errands.is_empty() { return "Go and accept it" }
  paragraphs = summary.errand_count.with_noun("paragraph", "paragraphs")
  if summary.is_author { return "See objections to {paragraphs}" }
  if summary.errand_count == summary.paragraph_count { return "Read {paragraphs}" }
  "Read {summary.errand_count} of {summary.paragraph_count} paragraphs"
}
