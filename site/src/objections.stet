// The objections under a paragraph, and the author's replies to them.
import avatar { Avatar }
import calls
import ../../src/objections { Objection }
import ../../src/overview { ShownParagraph, Stance }
import ../../src/verdicts
import ./how_long_ago { HowLongAgo }

pub view Objections(id: Str, paragraph: ShownParagraph, may_reply: Bool) {
  for stance in paragraph.stances key stance.reviewer.address {
    objection = stance.objection else continue
    is_current = stance.standing.is_objection()

    <div class="objection stack" class.is-objected={is_current}>
      <div class="row who">
        <Avatar name={stance.reviewer.name}/>
        <strong tabindex="0" data-tip={stance.reviewer.address}>{stance.reviewer.name}</strong>
        <span>
          match stance.standing {
            :moved => "objected before the move"
            :changed | :moved_and_changed => "objected to earlier wording"
            else => "objected"
          }
        </span>
        <HowLongAgo key={objection.at.ms()} at={objection.at}/>
      </div>
      <p class="comment">{objection.comment}</p>
      if objection.reply is some(reply) {
        <p class="comment reply"><strong>"The author replied: "</strong> {reply}</p>
      } else if may_reply and is_current {
        <ReplyForm id={id} paragraph_id={paragraph.id} stance={stance} objection={objection}/>
      }
    </div>
  }
}

view ReplyForm(id: Str, paragraph_id: Int, stance: Stance, objection: Objection) {
  live decision = calls.deciding_on(objection)
  var is_open = false

  if @is_open {
    <form
      class="inline-form"
      on.submit={
        await Server.verdicts.reply(id, paragraph_id, stance.reviewer.address, @decision.seen, form)
      }
    >
      <div><textarea name="text" aria-label="Your reply" required autofocus></textarea></div>
      <footer>
        <button type="button" on.click={@is_open = false}>"Cancel"</button>
        <button class="primary">"Send reply"</button>
      </footer>
    </form>
  } else {
    <button class="link" on.click={@is_open = true}>"Reply to {stance.reviewer.name}"</button>
  }
}
