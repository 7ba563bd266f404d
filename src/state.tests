// These tests break each rule in `State.rules` on purpose. The mutations never do, so nothing else
// would notice if a rule were weakened or removed.
import ../share/days { date_of, march }
import ./test_lab { latitude }

// Returns whether the rules let `user_id` make this edit.
fn is_allowed(user_id: Str, role: Int = 0, make_edit: fn(edit State)) -> Bool {
  before = State {}
  var after = copy before, tx = saved_state.fake_tx(user_id, Moment.epoch(), role)
  make_edit(edit after)
  saved_state.run_rules(before, after, edit tx)
  tx.broken_rule is none  // It's an Error, whose text() is the rule's message, or else its name.
}

test "only a keeper can set someone else's name" {
  expect is_allowed("ann", current => current.names.put("ann", "Ann"))
  expect not is_allowed("bo", current => current.names.put("ann", "Ann"))
  expect is_allowed("bo", Role.keeper.rank(), current => current.names.put("ann", "Ann"))
}

test "a day begins at the lab's own midnight" {
  early = date_of(march(2)).start_of_day() + 3h
  expect State {}.day_at(early) == march(2)
  expect State { time_zone: "America/Chicago" }.day_at(early) == march(1)
}

test "only a keeper changes the inventory" {
  (role, laptop) = (each(Role.tester, Role.keeper), Model { id: "m", details: latitude })
  device = Device { tag: "L9", model_id: "m", added_on: 0, version: "V1" }
  is_keeper = role is :keeper
  expect is_allowed("ann", role.rank(), db => db.models.put("m2", laptop)) == is_keeper
  expect is_allowed("ann", role.rank(), db => db.devices.put("L9", device)) == is_keeper
}
