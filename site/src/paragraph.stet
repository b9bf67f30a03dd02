// One paragraph of a document, with where each reviewer stands on it.
import ../../share/review { Standing }
import ../../src/overview { Overview, ShownParagraph, Stance }
import ./comparison { Comparison }
import ./labels { StandingIcon, standing_label }
import ./objections { Objections }
import ./opening_words
import ./paragraph_editing { AuthorButtons, NewParagraphForm, RewriteForm }
import ./verdict_buttons { VerdictButtons }

pub view ParagraphBlock(shown: Overview, paragraph: ShownParagraph) {
  var is_rewriting = false
  var is_inserting = false

  if @is_inserting {
    <NewParagraphForm id={shown.id} before={paragraph.id} on.close={@is_inserting = false}/>
  }
  <article
    id="p{paragraph.id}"
    class="paragraph is-{highlight(paragraph).name}"
    aria-label="Paragraph {paragraph.number}"
    tabindex="-1"
  >
    <span class="numeral">"{paragraph.number}"</span>
    <div class="stack">
      if paragraph.own?.standing is some(:moved | :moved_and_changed) {
        <p class="move">
          <StandingIcon standing={:moved}/>
          <span><strong>"Moved."</strong> " {new_place(shown.paragraphs, paragraph.number)}"</span>
        </p>
      }
      if @is_rewriting {
        <RewriteForm id={shown.id} paragraph={paragraph} on.close={@is_rewriting = false}/>
      } else {
        <Words paragraph={paragraph}/>
      }
      <Objections id={shown.id} paragraph={paragraph} may_reply={shown.may_edit}/>
      if shown.stage is not :accepted {
        <div class="row">
          <Stances stances={paragraph.stances}/>
          if shown.may_edit and not @is_rewriting {
            <AuthorButtons
              id={shown.id}
              paragraph={paragraph}
              on.rewrite={@is_rewriting = true}
              on.insert={@is_inserting = true}
            />
          }
          if shown.may_judge { <VerdictButtons id={shown.id} paragraph={paragraph}/> }
        </div>
      }
    </div>
  </article>
}

// A reviewer's margin shows their own standing, and the author's shows the most pressing one.
pub fn highlight(paragraph: ShownParagraph) -> Standing {
  if paragraph.own is some(own) { return own.standing }
  by_urgency: [Standing] = [:objected, :answered, :moved_and_changed, :changed, :moved, :unread]
  by_urgency.first_where(standing => paragraph.stances.any(it => it.standing == standing))
    else :approved
}

fn new_place(paragraphs: [ShownParagraph], number: Int) -> Text {
  above = paragraphs.last_where(it => it.number < number and not it.wording.is_struck)
    else return "It now comes first."
  "It now follows “{opening_words.quoted_on_one_line(above.wording.text)}”"
}

view Words(paragraph: ShownParagraph) {
  if paragraph.own is some(own)
      and own.standing is :changed | :moved_and_changed
      and own.last_judged is some(judged) {
    <Comparison before={judged} after={paragraph.wording} has_objected={own.has_objected}/>
  } else if paragraph.wording.is_struck {
    <p class="wording muted">
      <span class="badge">"Removed"</span> " " <s>{paragraph.wording.text}</s>
    </p>
  } else {
    <p class="wording">{paragraph.wording.text}</p>
  }
}

view Stances(stances: [Stance]) {
  <ul class="stances">
    for stance in stances key stance.reviewer.address {
      <li>
        <StandingIcon standing={stance.standing}/>
        "{stance.reviewer.name} {standing_label(stance.standing)}"
      </li>
    }
  </ul>
}
