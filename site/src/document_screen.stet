// One document, for its author or a reviewer.
import ../../src/overview
import ./labels { StageBadge }
import ./layout { Shell }
import ./paragraph { ParagraphBlock }
import ./paragraph_editing { AddAtEnd }
import ./verdict_buttons { ApproveRest }

view DocumentScreen(id: Text) at "/documents/{id}" in Shell {
  live shown = await Server.overview.show(id)

  <title>{@shown.title}</title>
  <header>
    <hgroup>
      <h1>{@shown.title}</h1>
      <p class="row byline">
        <StageBadge stage={@shown.stage}/>
        if @shown.is_author {
          "By you"
        } else {
          "By {@shown.author.name} ({@shown.author.address})"
        }
      </p>
    </hgroup>
  </header>
  <div class="paper">
    for paragraph in @shown.paragraphs { <ParagraphBlock shown={@shown} paragraph={paragraph}/> }
    if @shown.may_edit { <AddAtEnd id={id}/> }
  </div>
  if @shown.may_judge { <ApproveRest id={id} paragraphs={@shown.paragraphs}/> }
}
