// What the server saves, and the rules that every change has to follow.
import server/members
import server/private_rows { Private }
import server/saved_state
import server/store
import ./document { Address, Document }
import ./roles { Role }

pub type UserName = Text
  where not it.is_blank() and it.char_count() <= 100, "Enter a name of up to 100 characters."

pub data Profile { name: UserName, address: Address }

pub fn Profile.new(name: UserName, email: Str) -> Profile {
  Profile { name, address: email.lower_ascii() }
}

pub data ProfileIndexes { address: store.Index<Address> }

pub ProfileIndexes is store.Indexes<Text, Profile> {
  fn add_keys(edit self, _id: Text, profile: Profile) { @address.add_unique(profile.address) }
}

// Finds the documents that someone writes or reviews.
pub data DocumentIndexes { person: store.Index<Address> }

pub DocumentIndexes is store.Indexes<Text, Private<Document>> {
  fn add_keys(edit self, _id: Text, stored: Private<Document>) {
    saved = stored.read_for_index(@person)
    @person.add(saved.author)
    for reviewer in saved.reviewers { @person.add(reviewer) }
  }
}

// A private row's owner is its document's id. access.stet decides who may look inside.
pub type State {
  // The key is an account's id.
  pub profiles: store.Table<Text, Profile, store.InMemory, ProfileIndexes> = store.Table(),
  pub documents: store.Table<Text, Private<Document>, store.InMemory, DocumentIndexes> =
    store.Table(),
}

pub State is store.Tables

pub fn State.address_of(self, user_id: Str) -> Address? { @profiles.get(user_id)?.address }

pub const database = saved_state.Database<State>.new()

// Users sign in with an email address that they've shown is theirs. Their session is in a cookie.
pub const store_options: saved_state.Options = saved_state.Options {
  members: members.Options {
    token_transport: :cookie,
    names: :confirmed_emails,
    top_role: Role.admin.rank(),  // This lets one admin remove another who has left.
  },
}

pub State is saved_state.Stored {
  keeps_members = true
  keeps_jobs = true
  staff_role = Role.staff.rank()  // The lowest rank for an export that takes `Staff`.

  // This runs after every change, whatever made it. If a rule is broken, nothing is saved.
  fn rules(before: State, after: State, edit tx: saved_state.Tx) {
    State { profiles, documents: _ } = after

    only_own_profile = profiles.all_changes(before.profiles, (id, _, _) => id == tx.user_id)
    tx.guard_rule(
      "only staff can set someone else's name",
      only_own_profile or tx.role >= Role.staff.rank(),
    )

    same_address = profiles.all_changes(before.profiles, (_, was, now) => {
      was is none or now is none or was?.address == now?.address
    })

    tx.guard_rule("an account's address never changes", same_address)
  }
}
