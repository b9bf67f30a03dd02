// A document's history, for all of its paragraphs or for one.
import avatar { Avatar }
import extra/diff_view
import ../../share/events { Action }
import ../../share/wording { Wording }
import ../../src/history { Entry }
import ../../src/overview { Overview }
import ./comparison { compare }
import ./how_long_ago { HowLongAgo }
import ./revision_change { RevisionChange }

pub view HistoryList(shown: Overview) {
  var paragraph_id: Int? = none
  var cursor = ""
  live found = Server.history.page(shown.id, @paragraph_id, @cursor)

  <select aria-label="History of" value={edit @paragraph_id} on.change={@cursor = ""}>
    <option value="">"The whole document"</option>
    for paragraph in shown.paragraphs {
      <option value="{paragraph.id}">"Paragraph {paragraph.number}"</option>
    }
  </select>
  if @found is some(found) {
    if found.entries.is_empty() {
      <p class="empty">"There's nothing here yet. The history begins when a reviewer is named."</p>
    } else {
      <div class="paper">
        for entry in found.entries { <EntryRow entry={entry}/> }
      </div>
    }
    <div class="row">
      if not @cursor.is_empty() { <button on.click={@cursor = ""}>"Newest"</button> }
      if found.next is some(next) {
        <button class="end" on.click={@cursor = next}>"Older"</button>
      }
    </div>
  }
}

view EntryRow(entry: Entry) {
  <article class="entry">
    <Avatar name={entry.by.name}/>
    <p class="deed">
      <strong tabindex="0" data-tip={entry.by.address}>{entry.by.name}</strong> " {describe(entry)}"
    </p>
    <span class="muted"><HowLongAgo at={entry.at}/></span>
    <Details action={entry.action}/>
  </article>
}

fn describe(entry: Entry) -> Text {
  subject: Text = match entry.paragraphs {
    [] => "a paragraph"
    [number] => "paragraph {number}"
    else => "paragraphs {entry.paragraphs.map(it => "{it}").join(", ")}"
  }

  match entry.action {
    :renamed(from, to) => "changed the title from “{from}” to “{to}”"
    :named(reviewer) => "named {reviewer} as a reviewer"
    :dropped(reviewer, 0) => "dropped {reviewer}"
    :dropped(reviewer, count) =>
      "dropped {reviewer}, who had {count.with_noun("open objection", "open objections")}"
    :left => "left the review"
    :accepted(_) => "accepted the document"
    :reopened => "reopened the document"
    :revised(_, _) => "revised the text"
    :taken_back(_) => "took back the revision"
    :added(_) => "added {subject}"
    :reworded(_, to) if to.is_struck => "removed {subject}"
    :reworded(from, _) if from.is_struck => "restored {subject}"
    :reworded(_, _) => "rewrote {subject}"
    :deleted(_) => "deleted a paragraph that nobody had judged"
    :moved(from, to) => "moved a paragraph from number {from} to number {to}"
    :judged(:approval) => "approved {subject}"
    :judged(:objection(_)) => "objected to {subject}"
    :replied(_) => "replied to an objection to {subject}"
  }
}

view Details(action: Action) {
  match action {
    :added(text) | :deleted(text) => <p class="details wording">{text}</p>
    :judged(:objection(comment)) => <p class="details comment">{comment}</p>
    :replied(text) => <p class="details comment">{text}</p>
    :reworded(from, to) => <diff_view.ProseRows
      class="details wording"
      rows={compare(from, to)}
      whole_text={true}
    />
    :accepted(paragraphs) => <AcceptedText paragraphs={paragraphs}/>
    :revised(note, changes) => <div class="details stack">
      if note is some(text) { <p class="comment">{text}</p> }
      for change in changes { <RevisionChange change={change}/> }
    </div>
    :taken_back(changes) => <div class="details stack">
      for change in changes { <RevisionChange change={change} is_taking_back={true}/> }
    </div>
    else => {}
  }
}

view AcceptedText(paragraphs: [Wording]) {
  <details class="details">
    <summary>"The text that was accepted"</summary>
    for index, paragraph in paragraphs key index {
      <p class="wording">
        "{index + 1}. " if paragraph.is_struck { <em>"Removed."</em> } else { {paragraph.text} }
      </p>
    }
  </details>
}
