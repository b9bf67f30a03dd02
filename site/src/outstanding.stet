// What's left to do: a reviewer's reading list, or the paragraphs that hold up an author.
import ../../share/review { Standing }
import ../../src/overview { Overview, ShownParagraph }
import ./labels { StandingIcon, reason_to_read }
import ./opening_words
import ./paragraph { highlight }

pub fn outstanding(shown: Overview) -> List<ShownParagraph> {
  shown.paragraphs.filter(it => if it.own is some(own) {
    own.standing.needs_reading()
  } else {
    it.is_holding_up
  })
}

// `on.pick` is given a paragraph's id.
pub view OutstandingPanel(shown: Overview, on.pick: Int) {
  live paragraphs = outstanding(shown)

  if not @paragraphs.is_empty() {
    <section class="panel outstanding">
      <h2>
        if shown.is_author { "Holding up acceptance" } else { "Your reading list" }
      </h2>
      for paragraph in @paragraphs {
        <button
          class="plain"
          aria-label="Go to paragraph {paragraph.number}"
          on.click={on.pick(paragraph.id)}
        >
          <StandingIcon standing={highlight(paragraph)}/>
          <span class="list-number">"Paragraph {paragraph.number}"</span>
          <span class="excerpt">{opening_words.for_side_list(paragraph.wording.text)}</span>
          <small>{reason(paragraph)}</small>
        </button>
      }
    </section>
  }
}

fn reason(paragraph: ShownParagraph) -> Text {
  if paragraph.own is some(own) {
    return reason_to_read(own.standing, paragraph.wording.is_struck)
  }

  var parts = List<Text>()
  for holdup in Holdup.all {
    names =
      paragraph.stances.filter(it => holdup_of(it.standing) == holdup).map(it => it.reviewer.name)
    if not names.is_empty() { parts.push("{holdup.lead_in} {names.join(", ")}.") }
  }

  parts.join(" ")
}

// Why a reviewer hasn't approved a paragraph, in the order that the author is told.
table Holdup | lead_in: Str {
  objection  | "Objection from"
  reply      | "You've replied to"
  rereading  | "To be reread by"
  first_read | "Not yet read by"
}

table holdup_of(standing: Standing) -> Holdup? {
  :objected                                => :objection
  :answered                                => :reply
  :changed or :moved or :moved_and_changed => :rereading
  :unread                                  => :first_read
  :approved                                => none
}
