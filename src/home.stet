// What the first screen shows.
import server/backend { User }
import ./access
import ./state { State }

pub data Summary { key id: Text, title: Text }

export query summaries(user: User, db: State) -> List<Summary> {
  access.document_ids(db, user)
    .map(id => Summary { id, title: access.readable(db, user, id).title })
}
