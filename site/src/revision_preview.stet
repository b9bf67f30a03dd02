// The changes that a revision would make, where the author corrects the guesses at rewrites.
import ../../share/events { Change }
import ../../src/matching { Correction }
import ../../src/revisions { Preview }
import ./opening_words
import ./revision_change { RevisionChange, is_removal, is_rewrite }

// A preview, with what it was made from.
pub data Previewed { text: Text, corrections: List<Correction>, preview: Preview }

// A missing paragraph has only one replacement, so the newer choice takes it.
pub fn Previewed.corrections_with(self, newer: Correction) -> List<Correction> {
  others = @corrections.filter(
    it => it.place != newer.place and (it.replaces is none or it.replaces != newer.replaces)
  )
  others + [newer]
}

// After more typing, a correction follows its paragraph's words, if it still makes sense.
pub fn Previewed.corrections_for(self, fresh: Preview) -> List<Correction> {
  var open = fresh.changes.filter(has_new_words), kept = List<Correction>()
  for correction in @corrections.sorted_by(it => it.place) {
    if correction.replaces is some(id)
        and not fresh.changes.any(it => it.paragraph_id == id and is_missing(it)) {
      continue
    }

    corrected_id = @preview.text_ids[correction.place]
    was = @preview.changes.first_where(it => it.paragraph_id == corrected_id)?.now else continue
    places = open.filter(it => it.now?.wording == was.wording).map(it => place_of(it, fresh))
    place = places.min_by(it => (it - correction.place).abs()) else continue
    kept.push(Correction { place, replaces: correction.replaces })
    open.retain(it => place_of(it, fresh) != place)
  }

  kept
}

fn has_new_words(change: Change) -> Bool { change.was is none or is_rewrite(change) }

fn is_missing(change: Change) -> Bool { is_removal(change) or is_rewrite(change) }

fn place_of(change: Change, preview: Preview) -> Int {
  preview.text_ids.find(change.paragraph_id) else panic("new words are in the text")
}

pub view RevisionPreview(preview: Preview, on.correct: Correction) {
  live missing = preview.changes.filter(is_missing)
  var open_place: Int? = none

  <div class="stack" role="region" aria-label="Changes">
    if preview.changes.is_empty() {
      <p class="alert" role="status">"This text changes nothing, so there's nothing to send."</p>
    } else {
      <h2>{preview.changes.size.with_noun("change", "changes")}</h2>
      <div class="paper">
        for index, change in preview.changes key index {
          <div class="previewed">
            <RevisionChange change={change}/>
            if change.now is some(now) and has_new_words(change) and not @missing.is_empty() {
              place = place_of(change, preview)

              // Only one list is drawn, since 200 paragraphs could each have 200 choices.
              if @open_place == place {
                <ReplacesField
                  number={now.number}
                  replaces={change.was.map(_ => change.paragraph_id)}
                  missing={@missing}
                  on.choose={on.correct(Correction { place, replaces: value })}
                />
              } else {
                <button
                  type="button"
                  class="link"
                  aria-label="Choose what paragraph {now.number} replaces"
                  on.click={@open_place = place}
                >
                  "Choose what it replaces"
                </button>
              }
            }
          </div>
        }
      </div>
      <ul class="to-read" aria-live="polite">
        for share in preview.to_read key share.reviewer.address {
          <li>
            "{share.reviewer.name} gets {share.count.with_noun("paragraph", "paragraphs")} to read."
          </li>
        }
      </ul>
    }
  </div>
}

view ReplacesField(number: Int, replaces: Int?, missing: [Change], on.choose: Int?) {
  <select
    aria-label="What paragraph {number} replaces"
    value={replaces}
    on.change={on.choose(value)}
    autofocus
  >
    <option value="">"It's new"</option>
    for change in missing {
      was = change.was else continue
      <option value="{change.paragraph_id}">
        "It replaces {was.number}. {opening_words.quoted_on_one_line(was.wording.text)}"
      </option>
    }
  </select>
}
