// What someone on a document is called, on every screen.
import ./document { Address, Document }
import ./state { State }

pub data Participant { key address: Text, name: Text }

// Someone goes by their address until they take part. Otherwise anyone could find out who is behind
// an address, just by naming it.
pub fn participant(db: State, saved: Document, address: Address) -> Participant {
  claim result.address == address
  claim if address != saved.author and (every key, _ in saved.verdicts { key.1 != address }) {
    result.name == address
  }

  if saved.has_heard_from(address)
      and db.profiles.find(it => it.address, address) is some((_, profile)) {
    return Participant { address, name: profile.name }
  }

  Participant { address, name: address }
}
