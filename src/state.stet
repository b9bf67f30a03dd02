// What the server saves, and the rules that every change has to follow.
import server/members
import server/private_rows { Private }
import server/saved_state
import server/store
import ../share/events { Action }
import ./addresses { address_key }
import ./document { Address, Document }
import ./history_rules
import ./roles { Role }
import ./rules

pub type UserName = Text
  where not it.is_blank() and it.char_count() <= 100, "Enter a name of up to 100 characters."

pub data Profile { name: UserName, address: Address }

pub fn Profile.new(name: UserName, email: Str) -> Profile {
  Profile { name, address: address_key(email) }
}

pub Profile is store.Row {
  version = 2

  fn upgrade(take old: ProfileV1) -> Profile { Profile(old.name, old.address) }
}

// In this version and in EventV1, an address wasn't yet a key.
data ProfileV1 { name: UserName, address: Address }

pub ProfileV1 is store.Row

pub data ProfileIndexes { address: store.Index<Address> }

pub ProfileIndexes is store.Indexes<Text, Profile> {
  fn add_keys(edit self, _id: Text, profile: Profile) { @address.add_unique(profile.address) }
}

pub data DocumentIndexes {
  // Finds the documents that someone writes or reviews.
  person: store.Index<Address>,

  // The key is an author, and a reviewer who has given no verdict on the document.
  unstarted: store.Index<(Address, Address)>,
}

pub DocumentIndexes is store.Indexes<Text, Private<Document>> {
  fn add_keys(edit self, _id: Text, stored: Private<Document>) {
    claim every address: Address {
      @person.has(address)
        == ((old @person).has(address) or contents(stored)?.includes(address) == true)
    }

    saved = stored.read_for_index(@person)
    @person.add(saved.author)
    for done, reviewer in saved.reviewers {
      invariant every address: Address {
        @person.has(address)
          == ((old @person).has(address)
            or address == saved.author
            or saved.reviewers[..done].has(address))
      }

      @person.add(reviewer)
      if not saved.has_heard_from(reviewer) { @unstarted.add((saved.author, reviewer)) }
    }
  }
}

pub data Event { by: Address, at: Moment, action: Action, paragraph_id: Int? }

pub Event is store.Row {
  version = 2

  fn upgrade(take old: EventV1) -> Event {
    Event {
      by: address_key(old.by),
      at: old.at,
      action: old.action,
      paragraph_id: old.paragraph_id,
    }
  }
}

data EventV1 { by: Address, at: Moment, action: Action, paragraph_id: Int? }

pub EventV1 is store.Row

// Finds the times that a document was accepted, by its id.
pub data EventIndexes { acceptances: store.Index<Text> }

pub EventIndexes is store.Indexes<(Text, Int), Private<Event>> {
  fn add_keys(edit self, key: (Text, Int), stored: Private<Event>) {
    if stored.read_for_index(@acceptances).action is :accepted(_) { @acceptances.add(key.0) }
  }
}

// A private row's owner is its document's id. access.stet decides who may look inside.
pub type State {
  // The key is an account's id.
  pub profiles: store.Table<Text, Profile, store.InMemory, ProfileIndexes> = store.Table(),
  pub documents: store.Table<Text, Private<Document>, store.InMemory, DocumentIndexes> =
    store.Table(),

  // The key is a document's id, and how many of its events came before this one.
  pub history: store.Table<(Text, Int), Private<Event>, store.InMemory, EventIndexes> =
    store.Table(),
}

pub State is store.Tables

pub fn State.address_of(self, user_id: Str) -> Address? {
  // The code, its claims and the rules all call this, so nothing else would notice a mistake in it.
  claim result == @profiles.row(user_id)?.address

  @profiles.get(user_id)?.address
}

// Anyone can name anyone, so this limits how far a stranger can fill a desk.
pub const max_unstarted = 500

pub fn State.unstarted_count(self, author: Address, reviewer: Address) -> Int {
  @documents.count_by(it => it.unstarted, (author, reviewer))
}

// A history begins when the first reviewer is named, and goes on even if every reviewer has gone.
pub fn State.has_history(self, id: Str) -> Bool {
  claim result == @history_has_begun(id)

  @history.count_under(id) > 0
}

// This goes by the history, since a document that has been reopened shows no sign of it.
pub fn State.was_ever_accepted(self, id: Str) -> Bool {
  @history.count_by(it => it.acceptances, id) > 0
}

// The saved document, for claims. Code has to ask access.stet for it.
pub spec fn State.document(self, id: Str) -> Document? {
  stored = try @documents.row(id)
  stored.read(private_rows.read_as(id))
}

// What `has_history` finds, for claims.
pub spec fn State.history_has_begun(self, id: Str) -> Bool { @history.count_in(:under(id)) > 0 }

// What a document's history says was done at that place in it, for claims.
pub spec fn State.action_at(self, id: Str, number: Int) -> Action? {
  stored = try @history.row((id, number))
  stored.read(private_rows.read_as(id))?.action
}

pub const database = saved_state.Database<State>.new()

// Users sign in with an email address that they've shown is theirs. Their session is in a cookie.
pub const store_options: saved_state.Options = saved_state.Options {
  members: members.Options {
    token_transport: :cookie,
    names: :confirmed_emails,
    top_role: Role.admin.rank(),  // This lets one admin remove another who has left.
  },
}

pub State is saved_state.Stored {
  keeps_members = true
  keeps_jobs = true
  staff_role = Role.staff.rank()  // The lowest rank for an export that takes `Staff`.

  // This runs after every change, whatever made it. If a rule is broken, nothing is saved.
  fn rules(before: State, after: State, edit tx: saved_state.Tx) {
    State { profiles: _, documents: _, history: _ } = after  // A new table has to be listed here.

    by = before.address_of(tx.user_id)
    keep_account_rules(before, after, edit tx)
    keep_history_rules(before, after, edit tx, by)
    keep_document_rules(before, after, edit tx, by)

    // This is about a document and its history alike. One `proved require` has to stay here, or
    // those in the functions above wouldn't be passed on to the mutations to prove.
    kept_accepted = tx.keeps_rule(
      "a document that was ever accepted isn't deleted",
      history_rules.keeps_what_was_accepted(before, after),
    )
    proved require kept_accepted
  }

  // A new release also tests these on every row before it starts.
  fn invariants(before: State, after: State, edit checks: saved_state.Checks) {
    // Nobody could open a row that had another owner, so it would be as good as deleted.
    is_filed_rightly =
      after.documents.all_changes(before.documents, (id, _, now) => now is none or now?.owner == id)
    kept_filing = checks.keeps_rule("a document is saved under its own id", is_filed_rightly)
    proved require kept_filing

    // A proof starts from any rows at all, so this lets off one that was unsound already. There are
    // none, since every row counts as new in a release's first test.
    has_sound_ids = documents_follow(before, after, none, update => {
      update.now?.has_sound_ids() != false or update.was?.has_sound_ids() == false
    })

    kept_ids = checks.keeps_rule("each paragraph has an id of its own", has_sound_ids)
    proved require kept_ids
  }
}

fn keep_account_rules(before: State, after: State, edit tx: saved_state.Tx) {
  only_own_profile = after.profiles.all_changes(before.profiles, (id, _, _) => id == tx.user_id)
  tx.guard_rule(
    "only staff can set someone else's name",
    only_own_profile or tx.role >= Role.staff.rank(),
  )

  same_address = after.profiles.all_changes(before.profiles, (_, was, now) => {
    was is none or now is none or was?.address == now?.address
  })

  tx.guard_rule("an account's address never changes", same_address)
}

// `by` is who made the change.
fn keep_history_rules(before: State, after: State, edit tx: saved_state.Tx, by: Address?) {
  kept_record = tx.keeps_rule(
    "once a history has begun, it records every change",
    history_rules.records_every_change(before, after),
  )
  proved require kept_record

  kept_milestones = tx.keeps_rule(
    "a change to the paragraphs is a milestone",
    history_rules.marks_paragraph_changes(before, after),
  )
  proved require kept_milestones

  kept_history =
    tx.keeps_rule("a history is never rewritten", history_rules.is_never_rewritten(before, after))
  proved require kept_history

  kept_beginning = tx.keeps_rule(
    "naming the first reviewer begins the history",
    history_rules.begins_with_first_reviewer(before, after),
  )
  proved require kept_beginning

  kept_drafts =
    tx.keeps_rule("a private draft has no history", history_rules.leaves_out_drafts(before, after))
  proved require kept_drafts

  kept_events = tx.keeps_rule(
    "an event goes at the end, with its true person and time",
    history_rules.appends_true_events(before, after, by, tx.now),
  )
  proved require kept_events

  kept_memory = tx.keeps_rule(
    "an acceptance goes into the history",
    history_rules.records_acceptance(before, after),
  )
  proved require kept_memory
}

fn keep_document_rules(before: State, after: State, edit tx: saved_state.Tx, by: Address?) {
  tx.guard_rule("one author can't flood a desk", has_room_on_desks(before, after))

  kept_start = tx.keeps_rule(
    "a document starts in its author's name, with no verdicts",
    documents_follow(before, after, by, rules.starts_unjudged),
  )
  proved require kept_start

  kept_author = tx.keeps_rule(
    "a document keeps its author",
    documents_follow(before, after, by, rules.keeps_its_author),
  )
  proved require kept_author

  kept_edits = tx.keeps_rule(
    "only its author edits a document",
    documents_follow(before, after, by, rules.only_author_edits),
  )
  proved require kept_edits

  kept_verdicts = tx.keeps_rule(
    "nobody changes someone else's verdict",
    documents_follow(before, after, by, rules.keeps_others_verdicts),
  )
  proved require kept_verdicts

  kept_wording = tx.keeps_rule(
    "a verdict is a named reviewer's, on the current wording",
    documents_follow(before, after, by, rules.judges_current_wording),
  )
  proved require kept_wording

  kept_reliance = tx.keeps_rule(
    "a verdict may rely on every paragraph",
    documents_follow(before, after, by, rules.verdict_relies_on_all),
  )
  proved require kept_reliance

  kept_paragraphs = tx.keeps_rule(
    "a paragraph that may be relied on isn't deleted",
    documents_follow(before, after, by, rules.keeps_what_is_relied_on),
  )
  proved require kept_paragraphs

  kept_ids = tx.keeps_rule(
    "a paragraph's id is never given again",
    documents_follow(before, after, by, rules.gives_new_ids),
  )
  proved require kept_ids

  kept_moves = tx.keeps_rule(
    "a move is never forgotten",
    documents_follow(before, after, by, rules.keeps_moves),
  )
  proved require kept_moves

  kept_roles = tx.keeps_rule(
    "an author doesn't review their own document",
    documents_follow(before, after, by, rules.author_is_not_named),
  )
  proved require kept_roles

  kept_acceptance = tx.keeps_rule(
    "a document is accepted only with every approval",
    documents_follow(before, after, by, rules.accepted_by_everyone),
  )
  proved require kept_acceptance

  kept_lock = tx.keeps_rule(
    "an accepted document can only be reopened",
    documents_follow(before, after, by, rules.accepted_is_locked),
  )
  proved require kept_lock
}

fn has_room_on_desks(before: State, after: State) -> Bool {
  documents_follow(before, after, none, update => {
    now = update.now else return true
    now.reviewers.all(reviewer => {
      update.was?.reviewers.has(reviewer) == true
        or after.unstarted_count(now.author, reviewer) <= max_unstarted
    })
  })
}

fn documents_follow(
  before: State,
  after: State,
  by: Address?,
  rule: fn(rules.Update) -> Bool,
) -> Bool {
  after.documents.all_changes(before.documents, (_, was, now) => {
    rule(rules.Update { by, was: contents(was), now: contents(now) })
  })
}

fn contents(row: Private<Document>?) -> Document? {
  stored = try row
  stored.read(private_rows.read_as(stored.owner))
}
