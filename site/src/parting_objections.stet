// The notice of objections whose reviewers were dropped or left.
import ../../src/overview { PartingObjection }
import ../../src/participants { Participant }

pub view PartingObjections(objections: [PartingObjection]) {
  live in_order = objections.sorted_by(it => (it.by.address[..], it.number))

  for objector in Set.of(@in_order.map(it => it.by)).into_list() {
    <div class="parting stack is-objected" role="note">
      <p><strong>{full_name(objector)}</strong> " is no longer a reviewer, and objected to:"</p>
      <ul>
        for objection in @in_order.filter(it => it.by == objector) key objection.number {
          <li class="comment">
            <strong>"Paragraph {objection.number}:"</strong> " {objection.comment}"
          </li>
        }
      </ul>
    </div>
  }
}

// Two people can have one name, and paper has no tooltips.
fn full_name(person: Participant) -> Text { "{person.name} ({person.address})" }
