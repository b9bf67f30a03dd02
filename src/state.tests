// These tests break each rule in `State.rules` on purpose. The mutations never do, so nothing else
// would notice if a rule were weakened or removed.

// In these tests, a person's address is the same as their account's id.
fn with_people() -> State {
  var db = State {}
  for id in ["ann", "bo", "cy", "mal"] { db.profiles.insert(id, Profile("Someone", id)) }
  db
}

fn is_allowed(user_id: Str, role: Int = 0, make_edit: fn(edit State)) -> Bool {
  before = with_people()
  var after = copy before, tx = saved_state.fake_tx(user_id, Moment.epoch(), role)
  make_edit(edit after)
  saved_state.run_rules(before, after, edit tx)
  tx.broken_rule is none
}

test "only staff can set someone else's name" {
  renamed = Profile("Ann", "ann")
  expect is_allowed("ann", db => db.profiles.put("ann", renamed))
  expect not is_allowed("bo", db => db.profiles.put("ann", renamed))
  expect is_allowed("bo", Role.staff.rank(), db => db.profiles.put("ann", renamed))
}

test "an account's address never changes" {
  expect not is_allowed("mal", db => db.profiles.put("mal", Profile("Mal", "di")))
}
