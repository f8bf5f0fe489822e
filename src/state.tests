// These tests break each rule in `State.rules` on purpose. The mutations never do, so nothing else
// would notice if a rule were weakened or removed.
import ./person { Profile, Standing }

fn someone(take standing: Standing) -> Person {
  Person { profile: Profile { name: "X" }, standing }
}

// Olive is the organizer, Ann, Bo and Cy are relatives, and Mal is waiting.
fn sample_state() -> State {
  var sample = State {}
  for id in ["olive", "ann", "bo", "cy"] { sample.people.put(id, someone(:relative)) }
  sample.people.put("mal", someone(:waiting))
  sample
}

fn is_allowed(user_id: Str, make_edit: fn(edit State)) -> Bool {
  before = sample_state()
  role: Role = if user_id == "olive" { :organizer } else { :member }
  var after = copy before, tx = saved_state.fake_tx(user_id, Moment.epoch(), role.rank())
  make_edit(edit after)
  saved_state.run_rules(before, after, edit tx)
  tx.broken_rule is none
}

test "only an organizer lets someone in" {
  expect is_allowed("new", db => db.people.put("new", someone(:waiting)))
  expect not is_allowed("new", db => db.people.put("new", someone(:relative)))
  expect is_allowed("olive", db => db.people.put("mal", someone(:relative)))
  expect not is_allowed(each("mal", "ann"), db => db.people.put("mal", someone(:relative)))
  expect not is_allowed("ann", db => db.people.put("bo", someone(:waiting)))
  expect not is_allowed("ann", db => db.people.remove(each("ann", "bo")))
}
