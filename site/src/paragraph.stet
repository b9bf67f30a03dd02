// One paragraph of a document, with where each reviewer stands on it.
import ../../src/overview { ShownParagraph, Stance }
import ./labels { StandingIcon, standing_label }

pub view ParagraphBlock(paragraph: ShownParagraph) {
  <article
    id="p{paragraph.id}"
    class="paragraph"
    aria-label="Paragraph {paragraph.number}"
    tabindex="-1"
  >
    <span class="numeral">"{paragraph.number}"</span>
    <div class="stack">
      <p class="wording">{paragraph.wording.text}</p>
      <Stances stances={paragraph.stances}/>
    </div>
  </article>
}

view Stances(stances: [Stance]) {
  <ul class="stances">
    for stance in stances key stance.reviewer.address {
      <li>
        <StandingIcon standing={stance.standing}/>
        "{stance.reviewer.name} {standing_label(stance.standing)}"
      </li>
    }
  </ul>
}
