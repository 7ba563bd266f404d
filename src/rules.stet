// The rules that every change has to follow, whichever mutation, job or sign-up makes it. If one is
// broken, nothing is saved. `rules` calls a function for each subject, and those follow in order.
//
// Each `proved require` never runs. It's proved that no change could make it false. Some say a rule
// again in the words of state_claims.stet, so that a slip in its guard would be caught.
part of state

pub State is saved_state.Stored {
  keeps_members = true
  keeps_jobs = true
  staff_role = Role.keeper.rank()  // The lowest rank for an export that takes `Staff`.

  // Whatever happens to a device goes in its history, so no mutation can forget to warn anyone. A
  // patch can also come to need approval through another device of its model, or the offices.
  fn add_to_change(before: State, edit after: State, edit tx: saved_state.Tx) {
    for tag in after.tags_noted_since(before) { inbox.send_warnings(edit after, edit tx, tag) }
    for id in after.models_affected_since(before) { inbox.send_concerns(edit after, edit tx, id) }
  }

  fn rules(before: State, after: State, edit tx: saved_state.Tx) {
    // A new table won't compile until it's listed here, so that it isn't left without rules.
    State {
      names: _,
      models: _,
      devices: _,
      bookings: _,
      events: _,
      offices: _,
      messages: _,
      read_through: _,
      last_warnings: _,
      last_concerns: _,
      results: _,
      exclusions: _,
      holidays: _,
      kept_periods: _,
      time_zone: _,
    } = after

    (is_keeper, today) = (tx.role >= Role.keeper.rank(), after.day_at(tx.now))
    guard_inventory_and_names(before, after, edit tx, is_keeper)
    guard_who_changes_bookings(before, after, edit tx, is_keeper, today)
    guard_days(before, after, edit tx, today)
    guard_approval(before, after, edit tx, is_keeper, today)
    guard_loans(before, after, edit tx, today)
    guard_results(before, after, edit tx, is_keeper)
    guard_holidays(before, after, edit tx, is_keeper, today)
    guard_history(before, after, edit tx)

    // These are guarded in `invariants`.
    if not tx.skips_proof {
      proved require if before.is_never_double_booked() { after.is_never_double_booked() }
      proved require if before.is_well_filed() { after.is_well_filed() }
      proved require if before.has_results_only_for_loans() { after.has_results_only_for_loans() }
    }
  }

  // A new release also tests these on all the rows that it starts with.
  fn invariants(before: State, after: State, edit checks: saved_state.Checks) {
    all_fit = after.bookings.all_changes(before.bookings, (number, _, now) => {
      now is not some(booking) or after.has_room_for(number, booking)
    })

    checks.guard_rule("loans and restore periods never overlap", all_fit)

    is_filed = after.bookings.all_changes(
      before.bookings,
      (number, _, now) => now is not some(booking) or booking.number == number,
    )
      and after.devices.all_changes(
        before.devices,
        (tag, _, now) => now is not some(device) or device.tag == tag,
      )
    checks.guard_rule("a booking is saved under its number, and a device under its tag", is_filed)

    // `guard_loans` and `guard_history` keep a loan from becoming anything else.
    are_of_loans = after.results.all_changes(
      before.results,
      (number, _, now) => now is none
        or after.bookings.get(number)?.stage is some(:on_loan | :returned),
    )
    checks.guard_rule("only a collected loan has a result", are_of_loans)
  }
}

fn State.has_room_for(self, number: Int, booking: Booking) -> Bool {
  claim result == every key: Int {
    if key != number and @bookings.row(key) is some(other) { not other.clashes_with(booking) }
  }

  @bookings.all_with_key(it => it.device, booking.tag).keys().all(key => {
    key == number or @bookings.get(key) is not some(other) or not other.clashes_with(booking)
  })
}

fn guard_inventory_and_names(
  before: State,
  after: State,
  edit tx: saved_state.Tx,
  is_keeper: Bool,
) {
  only_own_name =
    after.names.all_changes(before.names, (member_id, _, _) => member_id == tx.user_id)
  tx.guard_rule("only a keeper can set someone else's name", is_keeper or only_own_name)

  same_inventory = after.models.all_changes(before.models, (_, _, _) => false)
    and after.devices.all_changes(before.devices, (_, _, _) => false)
    and after.offices.all_changes(before.offices, (_, _, _) => false)
  inventory_rule = tx.keeps_rule("only a keeper changes the inventory", is_keeper or same_inventory)
  proved require inventory_rule
}

fn guard_who_changes_bookings(
  before: State,
  after: State,
  edit tx: saved_state.Tx,
  is_keeper: Bool,
  today: Day,
) {
  // This is all that the hourly job, which has no user, may do to a booking.
  only_marks_outlasted = tx.user_id.is_empty()
    and after.bookings.all_changes(before.bookings, (_, was, now) => {
      was is some(earlier)
        and before.is_outlasted(earlier, today)
        and now is some(booking)
        and is_marked_outlasted(earlier, booking)
    })

  only_own = after.bookings.all_old_rows(
    before.bookings,
    booking => booking.tester_id == tx.user_id,
  )
    and after.bookings.all_new_values(
      before.bookings,
      booking => booking.tester_id,
      id => id == tx.user_id,
    )
  own_bookings_rule = tx.keeps_rule(
    "testers change only their own bookings",
    is_keeper or only_own or only_marks_outlasted,
  )
  proved require own_bookings_rule

  leaves_desk_alone = after.bookings.all_changes(before.bookings, (_, was, now) => {
    now is not some(booking) or is_up_to_tester(was, booking)
  })

  desk_rule = tx.keeps_rule(
    "only a keeper approves, checks out or checks in",
    is_keeper or leaves_desk_alone or only_marks_outlasted,
  )
  proved require desk_rule

  takes_no_days = after.bookings.all_changes(
    before.bookings,
    (_, _, now) => now?.stage is not some(:waiting | :confirmed),
  )
  overdue_rule = tx.keeps_rule(
    "a tester with an overdue loan can't make or move a booking",
    is_keeper or takes_no_days or not before.has_overdue_loan(tx.user_id, today),
  )
  proved require overdue_rule
}

// Whether it has lost its place to a loan that outlasted it, and nothing else about it has changed.
pub fn is_marked_outlasted(was: Booking, now: Booking) -> Bool {
  now == Booking { ..was, stage: :displaced, was_outlasted: true, revision: now.revision }
}

// Whether a tester could make this change by themselves. Once they have the device, that's only
// to its return date.
fn is_up_to_tester(was: Booking?, now: Booking) -> Bool {
  if was is some(loan) and loan.stage is :on_loan {
    return now.span.first == loan.span.first
      and now == Booking { ..loan, span: now.span, revision: now.revision }
  }

  now.stage is :canceled or (now.stage is :waiting | :confirmed and now.approved.is_empty())
}

fn State.has_overdue_loan(self, tester_id: Str, today: Day) -> Bool {
  own = @bookings.all_with_key(it => it.tester, tester_id).values()
  own.any(it => it.stage is :on_loan and it.span.last < today)
}

// Whose days are whose. That they never overlap is in `invariants`.
fn guard_days(before: State, after: State, edit tx: saved_state.Tx, today: Day) {
  takes_no_needed_day = after.bookings.all_changes(before.bookings, (_, was, now) => {
    booking = now else return true
    not booking.is_reserved()
      or is_within(was, booking)
      or not after.is_on_needed_day(booking, today)
  })

  tx.guard_rule("nobody newly books a day that a short restore period needs", takes_no_needed_day)

  // Only a late return may put off or displace the bookings that follow it.
  none_is_on_time = after.bookings.all_changes(before.bookings, (_, was, now) => {
    loan = was else return true
    not (loan.stage is :on_loan and today <= loan.span.last and now?.stage is some(:returned))
  })

  costs_nobody_a_day =
    none_is_on_time or after.bookings.all_old_rows(before.bookings, it => it.stage is :on_loan)
  tx.guard_rule("a device that's back on time costs nobody else a day", costs_nobody_a_day)

  if not tx.skips_proof {
    proved require if before.is_in_use() { costs_nobody_a_day }
    proved require if before.is_in_use() { after.gives_time_to_restore(before) }
  }
}

// Whether all of its loan's days were already its own.
fn is_within(was: Booking?, now: Booking) -> Bool {
  earlier = was else return false
  earlier.tag == now.tag
    and earlier.stage.holds_days
    and earlier.span.first <= now.span.first
    and now.span.last <= earlier.span.last
}

fn State.is_on_needed_day(self, booking: Booking, today: Day) -> Bool {
  shortfalls = @schedule(@device_of(booking), today, since: today).shortfalls
  shortfalls.any(it => it.first <= booking.span.last and booking.span.first <= it.last)
}

fn guard_approval(
  before: State,
  after: State,
  edit tx: saved_state.Tx,
  is_keeper: Bool,
  today: Day,
) {
  // A late return may put off a confirmed patch that has a new concern, and a holiday may lengthen
  // its restore period. Check-out then meets that concern.
  is_approved = after.bookings.all_changes(before.bookings, (_, was, now) => {
    booking = now else return true
    is_confirming = booking.stage is :confirmed
      and not (is_keeper and (is_put_off(was, booking) or is_recounted(was, booking)))
    not (is_confirming or is_going_out(was, booking)) or after.is_cleared(booking, today)
  })

  tx.guard_rule("no harmful patch is confirmed or checked out without approval", is_approved)

  if not tx.skips_proof {
    proved require if before.is_in_use() { after.has_approvals(before, is_keeper, today) }
    proved require if before.is_in_use() { after.keeps_real_spares(before, today) }
  }
}

// Whether it starts later, and nothing else about it has changed.
pub fn is_put_off(was: Booking?, now: Booking) -> Bool {
  earlier = was else return false
  earlier.span.first < now.span.first
    and (earlier.span.last, earlier.span.restored) == (now.span.last, now.span.restored)
    and now == Booking { ..earlier, span: now.span, revision: now.revision }
}

// Whether its restore period is no shorter, and nothing else about it has changed.
pub fn is_recounted(was: Booking?, now: Booking) -> Bool {
  earlier = was else return false
  (earlier.span.first, earlier.span.last) == (now.span.first, now.span.last)
    and earlier.span.restored <= now.span.restored
    and now == Booking { ..earlier, span: now.span, revision: now.revision }
}

fn State.is_cleared(self, booking: Booking, today: Day) -> Bool {
  @fleet(booking.tag, today).unapproved(booking).is_empty()
}

// Checking a device out, and what may happen to its loan after that.
fn guard_loans(before: State, after: State, edit tx: saved_state.Tx, today: Day) {
  is_as_booked = after.bookings.all_changes(before.bookings, (_, was, now) => {
    booking = now else return true
    not is_going_out(was, booking) or after.can_hand_over(booking)
  })

  tx.guard_rule("a device goes to one person at a time, on the version they booked", is_as_booked)

  has_borrower = after.bookings.all_changes(before.bookings, (_, was, now) => {
    booking = now else return true
    not is_going_out(was, booking) or tx.members.get(booking.tester_id)?.disabled != true
  })

  tx.guard_rule("no device is checked out to someone whose account is disabled", has_borrower)

  // Otherwise a patch could be made permanent after the check for its approval.
  loans_are_fixed = after.bookings.all_changes(before.bookings, (_, was, now) => {
    was is not some(loan)
      or loan.stage is not :on_loan
      or (now is some(booking) and is_same_loan(loan, booking))
  })

  loans_rule =
    tx.keeps_rule("a loan can only be given a new return date, or ended", loans_are_fixed)
  proved require loans_rule

  if not tx.skips_proof {
    proved require if before.is_in_use() { after.hands_over_as_booked(before) }
    proved require if before.is_in_use() { after.saves_the_real_days(before, today) }
    proved require if before.is_in_use() { has_borrower }
  }
}

fn is_going_out(was: Booking?, now: Booking) -> Bool {
  now.stage is :on_loan and was?.stage != now.stage
}

fn State.can_hand_over(self, booking: Booking) -> Bool {
  on_device = @bookings.all_with_key(it => it.device, booking.tag).values()
  @devices.get(booking.tag)?.version == booking.needs
    and on_device.count(it => it.stage is :on_loan) == 1
}

fn is_same_loan(was: Booking, now: Booking) -> Bool {
  now.stage is :on_loan | :returned
    and now.span.first == was.span.first
    and now == Booking { ..was, stage: now.stage, span: now.span, revision: now.revision }
}

// Results, and the versions that are left out of a rollout.
fn guard_results(before: State, after: State, edit tx: saved_state.Tx, is_keeper: Bool) {
  own_results = after.results.all_changes(
    before.results,
    (number, _, _) => after.bookings.get(number)?.tester_id == tx.user_id,
  )
  results_rule =
    tx.keeps_rule("only its borrower or a keeper records a loan's result", is_keeper or own_results)
  proved require results_rule

  leaves_bookings_alone = after.results.all_changes(before.results, (_, _, _) => false)
    or after.bookings.all_old_rows(before.bookings, _ => false)
  tx.guard_rule("recording a result changes no booking", leaves_bookings_alone)

  results_are_noted = after.results.all_changes(before.results, (number, _, now) => {
    now is some(it)
      and it.entry >= before.events.size()
      and after.events.get(it.entry)?.booking == number
  })

  tx.guard_rule("each recording is in the history, and no result is erased", results_are_noted)

  failures_keep_days = after.results.all_changes(before.results, (number, was, now) => {
    is_rewording = was?.outcome is some(:failed)
      and now?.outcome is some(:failed)
      and before.bookings.get(number)?.stage is some(:returned)
    not is_rewording or was?.day == now?.day
  })

  tx.guard_rule("a returned loan's failure keeps its day when it's reworded", failures_keep_days)

  same_exclusions = after.exclusions.all_changes(before.exclusions, (_, _, _) => false)
  exclusions_rule = tx.keeps_rule(
    "only a keeper leaves a version out, or puts it back",
    is_keeper or same_exclusions,
  )
  proved require exclusions_rule

  if not tx.skips_proof {
    proved require if before.is_in_use() { leaves_bookings_alone }
    proved require if before.is_in_use() { failures_keep_days }
  }
}

fn guard_holidays(
  before: State,
  after: State,
  edit tx: saved_state.Tx,
  is_keeper: Bool,
  today: Day,
) {
  same_holidays = after.holidays.all_changes(before.holidays, (_, _, _) => false)
  holidays_rule = tx.keeps_rule("only a keeper changes the holidays", is_keeper or same_holidays)
  proved require holidays_rule

  are_to_come = after.holidays.all_changes(before.holidays, (day, _, _) => day > today)
  holiday_dates_rule =
    tx.keeps_rule("a holiday is only added or removed before its day", are_to_come)
  proved require holiday_dates_rule
}

// What has happened is on record, and stays as it was.
fn guard_history(before: State, after: State, edit tx: saved_state.Tx) {
  past_is_fixed = after.bookings.all_changes(before.bookings, (_, was, now) => {
    now is not none and was?.stage is not some(:returned | :declined | :canceled)
  })

  past_rule = tx.keeps_rule("no booking is erased, or changed after it ends", past_is_fixed)
  proved require past_rule

  noted = after.tags_noted_since(before)
  is_noted = after.devices.all_changes(before.devices, (tag, _, _) => noted.has(tag))
    and after.bookings.all_changes(before.bookings, (_, was, now) => {
      (was is not some(earlier) or noted.has(earlier.tag))
        and (now is not some(booking) or noted.has(booking.tag))
    })

  tx.guard_rule("a change is in the history of each device that it affects", is_noted)
  tx.guard_rule("history is never rewritten", after.events.all_old_rows(before.events, _ => false))
}

fn State.tags_noted_since(self, before: State) -> Set<Text> {
  Set.of(@events.all().from(before.events.size()).map(row => row.value().tag))
}

// Those with a device that something has happened to, or whose versions in service have changed.
fn State.models_affected_since(self, before: State) -> List<Text> {
  noted = @tags_noted_since(before)
  @models.all().keys().filter(id => {
    @devices.all_with_key(it => it.model, id).keys().any(tag => noted.has(tag))
      or access.versions_in_service(self, id) != access.versions_in_service(before, id)
  })
}
