// The people and the document that most scenes start with.
import calls { Edit, ExportCall, Seen }
import tasks
import test_tabs { BrowserTab }
import server/scenarios { TestClient }
import ../share/review { Standing }
import ../share/wording { Comment, NoteText, ParagraphText, Title }
import ./acceptance { Edition }
import ./account { joined }
import ./documents
import ./history { HistoryPage }
import ./overview { Overview, ShownParagraph }
import ./paragraphs
import ./reviewers
import ./revisions { Preview }
import ./taking_back
import ./verdicts { Reading }

// Three people with accounts of their own, and a document that Ann wrote.
pub data Team { ann: TestClient, bo: TestClient, cy: TestClient, id: Text }

// Bo and Cy review the document. Its paragraphs have the ids 1, 2 and 3.
pub fn new_team() -> Team {
  start_review(
    ["Go by train.", "Spend up to $80 a night.", "Keep receipts."],
    ["bo@example.com", "cy@example.com"],
  )
}

// Cy has joined, but isn't a reviewer.
pub fn reviewed_by_bo(texts: [Str]) -> Team { start_review(texts, ["bo@example.com"]) }

fn start_review(texts: [Str], addresses: List<Text>) -> Team {
  (ann, bo, cy) = (joined("Ann"), joined("Bo"), joined("Cy"))
  id = ann.send(Server.documents.create("Travel", texts.join("\n\n"), addresses))
  Team { ann, bo, cy, id }
}

// The paragraphs are then: one that's new, one that both approve, one rewritten, and one disputed.
pub fn team_in_mid_review() -> Team {
  team = new_team()
  team.approve_everything()
  team.rewrite(2, "Spend $90.")
  team.approve(team.cy, 2)
  team.object(team.bo, 3, "For how long?")
  team.object(team.cy, 3, "Photos should do.")
  team.ann.send(team.reply_to_bo(3, "Until you're paid."))
  team.add("Ask first.", before: 1)
  team
}

// The same people, with another document of Ann's. It's a private draft.
pub fn Team.with_draft(self, title: Title, text: Str) -> Team {
  Team { ..self, id: @ann.send(Server.documents.create(title, text)) }
}

// ## What people are shown

pub fn Team.seen_by(self, person: TestClient) -> Overview { person.send(Server.overview.show(@id)) }

pub fn Team.open(self, person: TestClient) -> BrowserTab { person.open_tab("/documents/{@id}") }

pub fn Team.standings(self, reviewer: TestClient) -> List<Standing> {
  @seen_by(reviewer).paragraphs.filter_map(it => it.own?.standing)
}

// The numbers of the paragraphs on the reviewer's list, and why each is there.
pub fn Team.list_of(self, reviewer: TestClient) -> List<(Int, Standing)> {
  @seen_by(reviewer).paragraphs
    .filter_map(it => it.own.map(own => (it.number, own.standing)))
    .filter(it => it.1.needs_reading())
}

// One that's struck out starts with "-".
pub fn Team.texts(self) -> List<Text> {
  @edition().value.wordings.map(it => "{if it.is_struck { "-" } else { "" }}{it.text}")
}

pub fn Team.paragraph(self, person: TestClient, paragraph_id: Int) -> ShownParagraph {
  copy (@seen_by(person).paragraphs.first_where(it => it.id == paragraph_id)
    else panic("not there"))
}

// The newest page of the whole document's history.
pub fn Team.history(self, person: TestClient) -> HistoryPage {
  person.send(Server.history.page(@id, none, ""))
}

// ## Verdicts

// What the reviewer's screen would show now.
pub fn Team.reading(self, reviewer: TestClient, paragraph_id: Int) -> Seen<Reading> {
  shown = @paragraph(reviewer, paragraph_id)
  Seen.of(Reading {
    paragraph_id,
    wording: shown.wording,
    verdict_count: shown.own?.verdict_count else 0,
    move_count: shown.move_count,
  })
}

pub fn Team.approve(self, reviewer: TestClient, paragraph_id: Int) {
  reviewer.send(Server.verdicts.approve(@id, @reading(reviewer, paragraph_id)))
}

pub fn Team.object(self, reviewer: TestClient, paragraph_id: Int, comment: Comment) {
  reviewer.send(Server.verdicts.object(@id, @reading(reviewer, paragraph_id), comment))
}

pub fn Team.reply_to_bo(self, paragraph_id: Int, text: Comment) -> ExportCall<()> {
  bo = copy @paragraph(@ann, paragraph_id).stances[0]
  objection = bo.objection else panic("Bo doesn't object")
  Server.verdicts.reply(@id, paragraph_id, bo.reviewer.address, Seen.of(objection), text)
}

// Bo approves every paragraph, and so does Cy if Cy is a reviewer.
pub fn Team.approve_everything(self) {
  shown = @seen_by(@ann)
  for paragraph in shown.paragraphs {
    @approve(@bo, paragraph.id)
    if shown.reviewers.any(it => it.address == "cy@example.com") { @approve(@cy, paragraph.id) }
  }
}

// ## Single edits

// It goes at the end, unless `before` is a paragraph's id.
pub fn Team.add(self, text: ParagraphText, before: Int? = none) {
  @ann.send(Server.paragraphs.add(@id, before, text))
}

pub fn Team.rewrite(self, paragraph_id: Int, text: ParagraphText) {
  change = Edit.of(@paragraph(@ann, paragraph_id).wording.text, text)
  _ = @ann.send(Server.paragraphs.rewrite(@id, paragraph_id, change))
}

pub fn Team.move(self, paragraph_id: Int, before: Int?) {
  @ann.send(Server.paragraphs.move(@id, paragraph_id, before))
}

pub fn Team.remove(self, paragraph_id: Int) {
  shown = @paragraph(@ann, paragraph_id)
  @ann.send(
    Server.paragraphs.remove(@id, paragraph_id, Seen.of(shown.wording), shown.may_be_relied_on)
  )
}

pub fn Team.restore(self, paragraph_id: Int) {
  seen = Seen.of(@paragraph(@ann, paragraph_id).wording)
  @ann.send(Server.paragraphs.restore(@id, paragraph_id, seen))
}

pub fn Team.rename(self, title: Title) {
  _ = @ann.send(Server.documents.rename(@id, Edit.of(@seen_by(@ann).title, title)))
}

// ## Revisions

pub fn Team.preview(self, texts: [Str]) -> Preview {
  @ann.send(Server.revisions.preview(@id, texts.join("\n\n"), []))
}

// Previews the texts now, and returns the call that sends them.
pub fn Team.revision(self, texts: [Str], note: NoteText? = none) -> ExportCall<()> {
  Server.revisions.send(@id, texts.join("\n\n"), [], Seen.of(@preview(texts).basis), note)
}

pub fn Team.revise(self, texts: [Str], note: NoteText? = none) { @ann.send(@revision(texts, note)) }

// Returns the call that takes back the revision which Ann's page offers now.
pub fn Team.taking_back(self) -> ExportCall<()> {
  offer = @seen_by(@ann).offer else panic("nothing is offered")
  Server.taking_back.take_back(@id, Seen.of(offer.revision))
}

pub fn Team.take_back(self) { @ann.send(@taking_back()) }

// ## Reviewers

pub fn Team.name_reviewers(self, addresses: List<Text>) {
  @ann.send(Server.reviewers.add(@id, addresses))
}

pub fn Team.leave(self, reviewer: TestClient) { reviewer.send(Server.reviewers.leave(@id)) }

pub fn Team.drop_reviewer(self, address: Str, objections: Int = 0) {
  @ann.send(Server.reviewers.drop(@id, address, Seen.of(objections)))
}

// ## Acceptance

pub fn Team.edition(self) -> Seen<Edition> {
  shown = @seen_by(@ann)
  Seen.of(Edition {
    title: shown.title,
    wordings: shown.paragraphs.map(it => it.wording),
    reviewers: shown.reviewers.map(it => it.address),
  })
}

pub fn Team.accept(self) { @ann.send(Server.acceptance.accept(@id, @edition())) }

// ## Races

pub data Statuses { ann: Int, bo: Int }

// Ann and Bo send their calls at the same time. The test is run again for each order that's tried.
pub fn Team.race<A: Owned, B: Owned>(self, ann: ExportCall<A>, bo: ExportCall<B>) -> Statuses {
  bos_task = each(0, 1)
  replies = simulate(only: [], () => {
    tasks.map_index(2, n => if n == bos_task { @bo.post_call(bo) } else { @ann.post_call(ann) })
  })

  Statuses { ann: replies[1 - bos_task].status(), bo: replies[bos_task].status() }
}
