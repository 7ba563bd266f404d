// These tests break each rule in `State.rules` on purpose. The mutations never do, so nothing else
// would notice if a rule were weakened or removed.
import ../share/days { date_of, march }
import ./booking { Span, booking_for, permanent }
import ./test_lab { latitude, upgrade }

// Ann has booking 1, of L1 for March 8 and 9, and has canceled booking 2.
fn small_lab() -> State {
  var db = State {}
  db.models.insert("m", Model { id: "m", details: latitude })
  db.devices.insert("L1", Device { tag: "L1", model_id: "m", added_on: 0, version: "V1" })
  db.devices.insert("L2", Device { tag: "L2", model_id: "m", added_on: 0, version: "V0" })
  db.bookings.insert(1, booking_for(1, 8, 9))
  db.bookings.insert(2, Booking { ..booking_for(2, 15, 16), stage: :canceled })
  db.add_event(Event { day: 0, user_id: "ann", tag: "L1", booking: 2, text: "Canceled" })
  db
}

// Returns whether the rules let `user_id` make this edit on March 1, with an entry in the history
// of each device in `noted`.
fn is_allowed(
  user_id: Str,
  role: Int = 0,
  before: State = small_lab(),
  noted: [Str] = ["L1", "L2", "L9"],
  make_edit: fn(edit State),
) -> Bool {
  now = date_of(march(1)).start_of_day()
  var after = copy before, tx = saved_state.fake_tx(user_id, now, role)
  make_edit(edit after)
  for tag in noted {
    after.add_event(Event { day: 0, user_id, tag, booking: none, text: "Edited" })
  }

  saved_state.run_rules(before, after, edit tx)
  tx.broken_rule is none  // It's an Error, whose text() is the rule's message, or else its name.
}

test "only a keeper can set someone else's name" {
  expect is_allowed("ann", current => current.names.put("ann", "Ann"))
  expect not is_allowed("bo", current => current.names.put("ann", "Ann"))
  expect is_allowed("bo", Role.keeper.rank(), current => current.names.put("ann", "Ann"))
}

test "a day begins at the lab's own midnight" {
  early = date_of(march(2)).start_of_day() + 3h
  expect State {}.day_at(early) == march(2)
  expect State { time_zone: "America/Chicago" }.day_at(early) == march(1)
}

test "only a keeper changes the inventory" {
  (role, laptop) = (each(Role.tester, Role.keeper), Model { id: "m", details: latitude })
  device = Device { tag: "L9", model_id: "m", added_on: 0, version: "V1" }
  is_keeper = role is :keeper
  expect is_allowed("ann", role.rank(), db => db.models.put("m2", laptop)) == is_keeper
  expect is_allowed("ann", role.rank(), db => db.devices.put("L9", device)) == is_keeper
  expect is_allowed("ann", role.rank(), db => db.set_office_counts("m", [])) == is_keeper
}

fn may_save(user_id: Str, role: Role, booking: Booking) -> Bool {
  is_allowed(user_id, role.rank(), db => db.bookings.put(booking.number, booking))
}

test "testers change only their own bookings" {
  anns = booking_for(each(1, 3), 20, 21)
  expect may_save("ann", :tester, anns) and may_save("kim", :keeper, anns)
  expect not may_save("bo", :tester, anns)
  expect not may_save(each("ann", "bo"), :tester, Booking {
    ..booking_for(1, 8, 9),
    tester_id: "bo",
  })
}

test "no booking is erased, or changed after it ends" {
  expect not is_allowed("kim", Role.keeper.rank(), db => db.bookings.remove(1))
  expect not may_save("kim", :keeper, booking_for(2, 15, 16))
}

test "loans and restore periods never overlap, even for a keeper" {
  day = each(5..=16)
  expect may_save("kim", :keeper, booking_for(3, day, day)) == (day is not 7..=10)
}

test "a booking is saved under its number, and a device under its tag" {
  device = Device { tag: "L2", model_id: "m", added_on: 0, version: "V1" }
  expect not is_allowed("kim", Role.keeper.rank(), db => db.devices.put("L9", device))
  expect not is_allowed("kim", Role.keeper.rank(), db => db.bookings.put(4, booking_for(3, 1, 2)))
}

test "history is never rewritten" {
  expect not is_allowed("kim", Role.keeper.rank(), noted: [], db => db.events.remove(0))
}

test "a change is in the history of each device that it affects" {
  (keeper, device) =
    (Role.keeper.rank(), Device { tag: "L9", model_id: "m", added_on: 0, version: "V1" })
  expect not is_allowed("kim", keeper, noted: ["L1"], db => db.devices.put("L9", device))

  moved = Booking { ..booking_for(1, 8, 9), tag: "L2", stage: :waiting }
  expect is_allowed("kim", keeper, noted: ["L1", "L2"], db => db.bookings.put(1, moved))
  expect not is_allowed("kim", keeper, noted: [each("L1", "L2")], db => db.bookings.put(1, moved))
}

test "only a keeper approves, checks out or checks in" {
  saved = booking_for(1, 8, 9)
  changed = each(
    Booking { ..saved, approved: [:spoils(7)] },
    Booking { ..saved, stage: :on_loan },
    Booking { ..saved, stage: :returned },
  )
  expect may_save("kim", :keeper, changed) and not may_save("ann", :tester, changed)
}

test "no harmful patch is confirmed or checked out without approval" {
  patch = Booking { ..permanent(booking_for(3, 1, 2)), stage: each(:confirmed, :on_loan) }
  expect not may_save("kim", :keeper, patch) and not may_save("ann", :tester, patch)
  expect may_save("ann", :tester, Booking { ..patch, stage: :waiting })
  expect may_save("kim", :keeper, Booking { ..patch, approved: [:spoils(1)] })
}

test "even a keeper can't make a confirmed booking harmful without approving it" {
  expect is_allowed(
    "kim",
    Role.keeper.rank(),
    db => db.bookings.put(1, permanent(booking_for(1, 8, 9))),
  )
  expect not is_allowed("kim", Role.keeper.rank(), db => {
    db.set_office_counts("m", [OfficeCount { id: 0, version: "V1", machines: 1 }])
    db.bookings.put(1, permanent(booking_for(1, each(8, 9), 9)))
  })
}

test "a keeper may lengthen the restore period of a patch that has come to need approval, and no more" {
  patch = permanent(booking_for(1, 8, 9))
  var before = small_lab()
  before.bookings.put(1, patch)
  before.set_office_counts("m", [OfficeCount { id: 0, version: "V1", machines: 1 }])
  longer = Booking { ..patch, span: Span { ..patch.span, restored: march(12) } }
  changed = each(longer, permanent(longer, "V3"), permanent(booking_for(1, 8, 10)))
  role = each(Role.tester, Role.keeper)
  is_saved = is_allowed("ann", role.rank(), before: before, db => db.bookings.put(1, changed))
  expect is_saved == (role is :keeper and changed == longer)
}

// Here booking 4 is a loan of L2 to Ann, which is due back on this day of March.
fn may_save_during_loan(user_id: Str, role: Role, due: Int, booking: Booking) -> Bool {
  var before = small_lab()
  before.bookings.insert(4, loan_until(due))
  is_allowed(user_id, role.rank(), before: before, db => db.bookings.put(booking.number, booking))
}

fn loan_until(due: Int) -> Booking {
  Booking { ..booking_for(4, -3, due), tag: "L2", needs: "V0", stage: :on_loan }
}

test "a loan can only be given a new return date, or ended" {
  expect may_save_during_loan("kim", :keeper, 1, each(loan_until(2), Booking {
    ..loan_until(1),
    stage: :returned,
  }))

  changed = each(
    permanent(loan_until(1)),
    Booking { ..loan_until(1), tag: "L1" },
    Booking { ..loan_until(1), tester_id: "bo" },
    Booking { ..loan_until(1), stage: :canceled },
    Booking { ..loan_until(1), span: booking_for(4, -2, 1).span },
  )
  expect not may_save_during_loan("kim", :keeper, 1, changed)
}

test "a tester with an overdue loan can't make or move a booking" {
  wanted = booking_for(each(1, 3), 20, 21)
  expect may_save_during_loan("ann", :tester, 1, wanted)
  expect not may_save_during_loan("ann", :tester, 0, wanted)
  expect may_save_during_loan("ann", :tester, 0, Booking { ..wanted, stage: :canceled })
  expect may_save_during_loan("kim", :keeper, 0, wanted)
}

test "a device goes to one person at a time, on the version they booked" {
  loan = Booking { ..booking_for(1, 8, 9), stage: :on_loan }
  expect not may_save("kim", :keeper, Booking { ..loan, needs: "V0" })
  expect not is_allowed("kim", Role.keeper.rank(), db => {
    db.bookings.put(1, loan)
    db.bookings.put(3, Booking { ..booking_for(3, 1, 2), stage: :on_loan })
  })
}

test "a device that's back on time costs nobody else a day" {
  (due, next) = (each(0, 1, 2), Booking { ..booking_for(5, 4, 5), tag: "L2" })
  harmed =
    each(Booking { ..next, stage: :displaced }, Booking { ..next, span: booking_for(5, 5, 5).span })

  var before = small_lab()
  before.bookings.insert(4, loan_until(due))
  before.bookings.insert(5, next)
  is_saved = is_allowed("kim", Role.keeper.rank(), before: before, db => {
    db.bookings.put(4, Booking { ..loan_until(1), stage: :returned })
    db.bookings.put(5, harmed)
  })

  expect is_saved == (due == 0)
}

test "no device is checked out to someone whose account is disabled" {
  var tx = saved_state.fake_tx("kim", date_of(march(1)).start_of_day(), Role.keeper.rank())
  tester_id = copy members.add_account(edit tx, "cy", members.no_password(), database).id
  is_disabled = each(true, false)
  if is_disabled {
    members.disable(edit tx, tester_id, members.allowed_by_app(), database)
  }

  var after = small_lab()
  after.bookings.put(3, Booking { ..booking_for(3, 1, 2), tester_id, stage: :on_loan })
  after.add_event(Event { day: 0, user_id: "kim", tag: "L1", booking: 3, text: "Checked out" })
  saved_state.run_rules(small_lab(), after, edit tx)
  expect (tx.broken_rule is not none) == is_disabled
}

// Here booking 4 is Ann's loan. The result's entry in the history is about booking `noted`.
fn may_record(user_id: Str, role: Role, number: Int, noted: Int?) -> Bool {
  var before = small_lab()
  before.bookings.insert(4, loan_until(2))
  is_allowed(user_id, role.rank(), before: before, db => {
    db.results.put(number, pass_at(db.events.size()))
    db.add_event(Event { day: 0, user_id, tag: "L2", booking: noted, text: "Passed" })
  })
}

fn pass_at(entry: Int) -> TestResult {
  TestResult { outcome: :passed, note: "", day: 0, user_id: "ann", entry }
}

test "only its borrower or a keeper records a loan's result" {
  expect may_record("ann", :tester, 4, 4) and may_record("kim", :keeper, 4, 4)
  expect not may_record("bo", :tester, 4, 4)
}

test "only a collected loan has a result" {
  number = each(1, 2, 9)
  expect not may_record("kim", :keeper, number, number)
}

test "each recording is in the history, and no result is erased" {
  expect not may_record("kim", :keeper, 4, each(none, some(1)))

  var before = small_lab()
  before.bookings.insert(4, loan_until(2))
  before.results.insert(4, pass_at(1))
  before.add_event(Event { day: 0, user_id: "ann", tag: "L2", booking: 4, text: "Passed" })
  failure = TestResult { ..pass_at(1), outcome: :failed, note: "VPN drops" }
  expect not is_allowed("ann", before: before, db => db.results.put(4, failure))
  expect not is_allowed("ann", before: before, db => db.results.remove(4))
}

test "a returned loan's failure keeps its day when it's reworded" {
  (is_back, day) = (each(true, false), each(0, 1))
  failure = TestResult { ..pass_at(0), outcome: :failed, note: "VPN dorps" }
  var before = small_lab()
  before.bookings.insert(4, Booking {
    ..loan_until(1),
    stage: if is_back { :returned } else { :on_loan },
  })

  before.results.insert(4, failure)
  is_saved = is_allowed("ann", before: before, db => {
    db.results.put(4, TestResult { ..failure, note: "VPN drops", day, entry: db.events.size() })
    db.add_event(Event { day: 0, user_id: "ann", tag: "L2", booking: 4, text: "Failed" })
  })

  expect is_saved == (day == 0 or not is_back)
}

test "only a keeper leaves a version out, or puts it back" {
  (role, patch) = (each(Role.tester, Role.keeper), PatchId("m", upgrade))
  exclusion = Exclusion { user_id: "ann", reason: "Retiring" }
  var before = small_lab()
  before.exclusions.insert(patch.on("V0"), exclusion)
  may_add = is_allowed("ann", role.rank(), db => db.exclusions.put(patch.on("V1"), exclusion))
  may_remove =
    is_allowed("ann", role.rank(), before: before, db => db.exclusions.remove(patch.on("V0")))
  expect may_add == (role is :keeper) and may_remove == (role is :keeper)
}

test "recording a result changes no booking" {
  var before = small_lab()
  before.bookings.insert(4, loan_until(2))
  due = each(2, 3)
  is_saved = is_allowed("ann", before: before, db => {
    db.results.put(4, pass_at(db.events.size()))
    db.add_event(Event { day: 0, user_id: "ann", tag: "L2", booking: 4, text: "Passed" })
    if due != 2 { db.bookings.put(4, loan_until(due)) }
  })

  expect is_saved == (due == 2)
}

test "only a keeper changes the holidays, and only before their days" {
  (role, day) = (each(Role.tester, Role.keeper), march(each(0, 1, 2)))
  var before = small_lab()
  before.holidays.insert(day, "Fair")
  may_add = is_allowed("ann", role.rank(), db => db.holidays.put(day, "Fair"))
  may_remove = is_allowed("ann", role.rank(), before: before, db => db.holidays.remove(day))
  expect may_add == (role is :keeper and day == march(2)) and may_remove == may_add
}

test "nobody newly books a day that a short restore period needs" {
  var before = small_lab()
  short = Span { first: march(1), last: march(1), restored: march(2), was_cut_short: true }
  before.bookings.insert(3, Booking { ..booking_for(3, 1, 1), span: short })
  before.holidays.insert(march(2), "Fair")
  day = each(3..=5)
  wanted = booking_for(4, day, day)
  was_held = each(true, false)
  if was_held {
    before.bookings.insert(4, Booking { ..wanted, stage: :waiting })
  }

  is_saved = is_allowed("kim", Role.keeper.rank(), before: before, db => db.bookings.put(4, wanted))
  expect is_saved == (day == 5 or was_held)
}

test "the hourly job only displaces a booking that an overdue loan has outlasted" {
  (user_id, (first, last)) = (each("", "bo"), each((-6, -6), (-1, 0), (0, 1)))
  waiting = Booking { ..booking_for(5, first, last), tag: "L2" }
  var before = small_lab()
  before.bookings.insert(4, loan_until(-3))
  before.bookings.insert(5, waiting)
  changed = Booking { ..waiting, stage: each(:displaced, :canceled), was_outlasted: true }
  is_saved = is_allowed(user_id, before: before, db => db.bookings.put(5, changed))
  expect is_saved == (user_id.is_empty() and last == 0 and changed.stage is :displaced)
}
