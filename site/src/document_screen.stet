// One document, for its author or a reviewer.
import icons { Icon }
import widgets/tabs
import ../../src/overview { Overview }
import ./acceptance_panel { AcceptancePanel }
import ./approval_words
import ./change_notice { ChangeNotice, watching }
import ./document_menu { DocumentMenu }
import ./history_list { HistoryList }
import ./labels { StageBadge }
import ./layout { Shell }
import ./outstanding { OutstandingPanel, outstanding }
import ./paragraph { ParagraphBlock }
import ./paragraph_editing { AddAtEnd }
import ./parting_objections { PartingObjections }
import ./reviewers_panel { ReviewersPanel }
import ./revision_notes { RevisionNotes }
import ./verdict_buttons { ApproveRest }

type Section = outstanding | whole | history

view DocumentScreen(id: Text, edit show: Section? = none) at "/documents/{id}" in Shell {
  live shown = await Server.overview.show(id)

  // This is a var, so that the tab doesn't switch by itself as a reviewer finishes their list.
  var first_section = opening_section(@shown)
  live section = @show else @first_section
  live changes = watching(@shown.paragraphs)

  fn go_to(paragraph_id: Int) {
    if @section is :history { @show = :outstanding }
    Window.scroll_to("p{paragraph_id}")
    Window.focus("p{paragraph_id}")
  }

  <title>{@shown.title}</title>
  <header>
    <hgroup>
      <h1>{@shown.title}</h1>
      <p class="row byline">
        <StageBadge stage={@shown.stage}/>
        if @shown.is_author {
          "By you"
        } else {
          "By {@shown.author.name} ({@shown.author.address})"
        }
      </p>
    </hgroup>
    <DocumentMenu shown={@shown}/>
  </header>
  <div class="workspace">
    <div class="stack">
      <AcceptancePanel shown={@shown}/>
      <PartingObjections objections={@shown.parting_objections}/>
      <RevisionNotes shown={@shown}/>
      <SectionTabs shown={@shown} section={@section} on.select={@show = value}/>
      <tabs.Panel id="sections" class="stack">
        match @section {
          :outstanding => <OutstandingParagraphs shown={@shown} changes={@changes}/>
          :whole => <WholeDocument shown={@shown} changes={@changes}/>
          :history => <HistoryList shown={@shown}/>
        }
      </tabs.Panel>
    </div>
    <aside class="stack">
      <OutstandingPanel shown={@shown} on.pick={go_to(value)}/>
      <ReviewersPanel shown={@shown}/>
    </aside>
  </div>
  <ChangeNotice changes={@changes}/>
}

fn opening_section(shown: Overview) -> Section {
  if shown.may_judge and not outstanding(shown).is_empty() { :outstanding } else { :whole }
}

view SectionTabs(shown: Overview, section: Section, on.select: Section) {
  <tabs.Tabs
    id="sections"
    aria-label="Sections"
    items={Section.all}
    selected={section}
    on.select={on.select(value)}
  >
    view label(tab) {
      match tab {
        :outstanding => "{if shown.is_author { "Outstanding" } else { "To read" }} ({outstanding(shown).size})"
        :whole => "Whole document"
        :history => "History"
      }
    }
  </tabs.Tabs>
}

view WholeDocument(shown: Overview, changes: watching) {
  <div class="paper">
    for paragraph in shown.paragraphs { <ParagraphBlock shown={shown} paragraph={paragraph}/> }
    if shown.may_edit { <AddAtEnd id={shown.id}/> }
  </div>
  if shown.may_judge {
    <ApproveRest id={shown.id} paragraphs={shown.paragraphs} changes={changes}/>
  }
}

// A paragraph that's settled stays until the person leaves this tab, so that they keep their place
// and can correct a slip.
view OutstandingParagraphs(shown: Overview, changes: watching) {
  live open_ids = outstanding(shown).map(it => it.id)
  var earlier_ids = Set<Int>()
  live listed = shown.paragraphs.filter(it => @open_ids.has(it.id) or @earlier_ids.has(it.id))

  task remember {
    restart on @open_ids

    for id in @open_ids { @earlier_ids.add(id) }
  }

  if not @listed.is_empty() {
    // The tabs aren't printed, so on paper nothing else would say so.
    if @listed.size < shown.paragraphs.size {
      <p class="hint">
        "This shows only {@listed.size} of the document's {shown.paragraphs.size} paragraphs."
      </p>
    }
    <div class="paper">
      for paragraph in @listed { <ParagraphBlock shown={shown} paragraph={paragraph}/> }
    </div>
  }
  if @open_ids.is_empty() {
    <div class="empty" role="status">
      <Icon name={icons.circle_check}/>
      <p>
        if not shown.is_author {
          "You're up to date. If a paragraph changes, it will come back here."
        } else if shown.stage is :draft {
          "Name a reviewer to start the review."
        } else {
          {approval_words.for_document(shown).nothing_outstanding}
        }
      </p>
    </div>
  }
  if shown.may_judge {
    <ApproveRest id={shown.id} paragraphs={shown.paragraphs} changes={changes}/>
  }
}
