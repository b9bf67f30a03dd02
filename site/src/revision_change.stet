// What a revision, or taking it back, does to one paragraph, as a preview and the history show it.
import ../../share/events { Change }
import ./comparison { SideBySide }

pub view RevisionChange(change: Change, is_taking_back: Bool = false) {
  <div class="change">
    <p class="change-label">{label(change, is_taking_back)}</p>
    if change.was is some(was) and change.now is some(now) and is_rewrite(change) {
      <SideBySide
        before={was.wording}
        after={now.wording}
        before_caption="Before"
        after_caption="After"
      />
    } else {
      <p class="wording" class.struck={is_removal(change)}>{words_of(change)}</p>
    }
  </div>
}

pub fn is_rewrite(change: Change) -> Bool {
  change.was is some(was) and change.now is some(now) and was.wording.text != now.wording.text
}

pub fn is_removal(change: Change) -> Bool { change.now?.wording.is_struck != false }

fn words_of(change: Change) -> Text {
  match (change.was, change.now) {
    (_, some(shown)) | (some(shown), none) => shown.wording.text
    (none, none) => panic("a change has a paragraph")
  }
}

fn label(change: Change, is_taking_back: Bool) -> Text {
  match (change.was, change.now) {
    (none, none) => panic("a change has a paragraph")
    (none, some(now)) if is_taking_back => "Paragraph {now.number}: brought back"
    (none, some(now)) => "Paragraph {now.number}: added"
    (some(was), none) => "Former paragraph {was.number}: deleted"
    (some(was), some(now)) => {
      var parts = List<Text>()
      if now.wording.is_struck { parts.push("struck out") }
      if was.wording.is_struck { parts.push("restored") }
      if is_rewrite(change) { parts.push("rewritten") }
      if change.is_moved { parts.push("moved from number {was.number}") }
      "Paragraph {now.number}: {parts.join(" and ")}"
    }
  }
}
