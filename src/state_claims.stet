// What's proved about the saved rows. None of this runs.
part of state

pub spec fn State.is_saved(self, booking: Booking) -> Bool {
  any number: Int { @bookings.row(number) == booking }
}

pub spec fn is_on_schedule(booking: Booking, since: Day) -> Bool {
  booking.stage is :waiting | :confirmed | :on_loan
    or (booking.stage is :returned and booking.span.restored >= since)
}

// It's a saved device's, with all of the bookings that still hold its days, and no others.
pub spec fn State.is_schedule(self, schedule: Schedule, today: Day) -> Bool {
  schedule.today == today
    and any tag: Text { @devices.row(tag) == schedule.device }
    and every booking: Booking {
      schedule.bookings.has(booking)
        == (@is_saved(booking)
          and booking.tag == schedule.device.tag
          and is_on_schedule(booking, today))
    }
}

// No device is lent or restored for two bookings on the same day. This is worded without the
// helpers that the code uses, so that it doesn't share their mistakes.
spec fn State.is_never_double_booked(self) -> Bool {
  every one: Int {
    every other: Int {
      if one != other and @bookings.row(one) is some(a) and @bookings.row(other) is some(b) {
        if a.tag == b.tag and is_on_calendar(a) and is_on_calendar(b) {
          a.span.restored < b.span.first or b.span.restored < a.span.first
        }
      }
    }
  }
}

spec fn is_on_calendar(booking: Booking) -> Bool {
  booking.stage is :waiting | :confirmed | :on_loan | :returned
}

// Each row is saved under its own number or tag.
pub spec fn State.is_well_filed(self) -> Bool {
  every number: Int {
    if @bookings.row(number) is some(booking) { booking.number == number }
  }
    and every tag: Text {
      if @devices.row(tag) is some(device) { device.tag == tag }
    }
}

pub spec fn State.has_results_only_for_loans(self) -> Bool {
  every number: Int {
    if @results.row(number) is not none {
      @bookings.row(number)?.stage is some(:on_loan | :returned)
    }
  }
}

pub proof fn a_new_lab_is_in_order() {
  claim State {}.is_never_double_booked() and State {}.is_well_filed()
  claim State {}.has_results_only_for_loans()
}

// This leaves out the loading of the sample lab, which only happens while there are no models.
pub spec fn State.is_in_use(self) -> Bool {
  @is_never_double_booked() and @is_well_filed() and any id: Text { @models.row(id) is not none }
}

// A device that has just gone out is working, is on the version that was booked, and isn't out with
// anyone else.
spec fn State.hands_over_as_booked(self, before: State) -> Bool {
  every number: Int {
    if @bookings.row(number) is some(loan)
        and loan.stage is :on_loan
        and before.bookings.row(number)?.stage != loan.stage {
      @devices.row(loan.tag) is some(device)
        and device.condition is :working
        and device.version == loan.needs
        and every key: Int {
          if key != number and @bookings.row(key) is some(other) {
            other.tag != loan.tag or other.stage is not :on_loan
          }
        }
    }
  }
}

// A device goes out on one of the days that were booked, and its loan is saved as lasting from then
// until it really comes back. Otherwise, saved days that don't overlap would say nothing of the
// lab.
spec fn State.saves_the_real_days(self, before: State, today: Day) -> Bool {
  every number: Int {
    if @bookings.row(number) is some(now) and before.bookings.row(number)?.stage != now.stage {
      match now.stage {
        :on_loan => before.bookings.row(number) is some(was)
          and was.span.first <= today <= was.span.last
          and now.span.first == today
        :returned => now.span.last >= today
        else => true
      }
    }
  }
}

// A new booking has as many working days for restoring as its model takes.
spec fn State.gives_time_to_restore(self, before: State) -> Bool {
  every number: Int {
    if @bookings.row(number) is some(booking) and before.bookings.row(number) is none {
      @devices.row(booking.tag) is some(device)
        and @models.row(device.model_id) is some(model)
        and working_days_between(booking.span.last, booking.span.restored, @holidays.all().to_map())
          == model.details.restore_days
    }
  }
}

// A holiday has left this booking of the device without that day for restoring.
spec fn State.lacks(self, booking: Booking, device: Device, day: Day, today: Day) -> Bool {
  @models.row(device.model_id) is some(model)
    and is_lacking(
      booking,
      day,
      @kept_periods.row(booking.number),
      @bookings.all_with_key(it => it.device, device.tag).values(),
      model.details.restore_days,
      @holidays.all().to_map(),
      today,
    )
}

// It has every day that one of its device's short restore periods lacks, from `since` on.
spec fn State.has_all_shortfalls(self, schedule: Schedule, since: Day) -> Bool {
  opaque
  every number: Int {
    every day: Day {
      if @bookings.row(number) is some(booking)
          and booking.tag == schedule.device.tag
          and day >= since
          and @lacks(booking, schedule.device, day, schedule.today) {
        any it in schedule.shortfalls { it.number == booking.number and it.first <= day <= it.last }
      }
    }
  }
}

// As a permanent patch goes out, the lab really has another device on the version that it takes
// away, unless no office runs that or a keeper has agreed to lose it. A mere booking doesn't count,
// and nor does a device that should have been back by now.
spec fn State.keeps_real_spares(self, before: State, today: Day) -> Bool {
  every number: Int {
    if @bookings.row(number) is some(loan)
        and loan.stage is :on_loan
        and before.bookings.row(number)?.stage != loan.stage {
      @has_real_spare(loan, today)
    }
  }
}

spec fn State.has_real_spare(self, loan: Booking, today: Day) -> Bool {
  opaque
  if not loan.is_permanent { return true }
  own = @devices.row(loan.tag) else return false
  not access.is_in_service(self, own.model_id, loan.needs)
    or loan.approved.has(:uses_last(loan.needs))
    or any tag: Text {
      tag != loan.tag
        and @devices.row(tag) is some(spare)
        and spare.model_id == own.model_id
        and spare.condition is :working
        and @really_has(spare, loan.needs, today)
        and not @is_owed(spare, today)
    }
}

// Someone still has it, after its return date.
spec fn State.is_owed(self, device: Device, today: Day) -> Bool {
  any key: Int {
    @bookings.row(key) is some(it) and it.tag == device.tag and is_late(it, today)
  }
}

// It's out on a permanent patch to that version, or it's recorded on it and isn't out on any.
spec fn State.really_has(self, device: Device, version: Str, today: Day) -> Bool {
  any key: Int {
    @bookings.row(key) is some(it)
      and is_out_for_good(it, device, today)
      and it.patch.installs == version
  }
    or (device.version == version and every key: Int {
      if @bookings.row(key) is some(it) { not is_out_for_good(it, device, today) }
    })
}

spec fn is_out_for_good(booking: Booking, device: Device, today: Day) -> Bool {
  booking.tag == device.tag
    and booking.stage is :on_loan
    and booking.is_permanent
    and booking.span.first <= today
}

// Each booking that has just been confirmed, changed or checked out does no harm that a keeper
// hasn't approved.
spec fn State.has_approvals(self, before: State, is_keeper: Bool, today: Day) -> Bool {
  every number: Int {
    if @bookings.row(number) is some(patch)
        and is_going_ahead(before.bookings.row(number), patch, is_keeper) {
      @is_agreed(patch, today)
    }
  }
}

spec fn is_going_ahead(was: Booking?, now: Booking, is_keeper: Bool) -> Bool {
  match now.stage {
    :confirmed =>
      was != now and not (is_keeper and (is_put_off(was, now) or is_recounted(was, now)))
    :on_loan => was?.stage != now.stage
    else => false
  }
}

// The approval rule, over the saved rows. It's worded apart from approval.stet and its claims, so
// that the same slip in both of those would still be caught.
pub spec fn State.is_agreed(self, patch: Booking, today: Day) -> Bool {
  opaque
  not patch.is_permanent
    or (@spoils_only_as_agreed(patch, today) and @leaves_a_device(patch, today))
}

spec fn State.spoils_only_as_agreed(self, patch: Booking, today: Day) -> Bool {
  every number: Int {
    if number != patch.number
        and @bookings.row(number) is some(later)
        and later.tag == patch.tag
        and is_awaited(later, today)
        and later.span.first > patch.span.first
        and later.needs != patch.patch.installs {
      patch.approved.has(:spoils(number)) or any key: Int {
        @other_patch(key, patch.tag, patch, today) is some(between)
          and patch.span.first < between.span.first < later.span.first
      }
    }
  }
}

spec fn State.leaves_a_device(self, patch: Booking, today: Day) -> Bool {
  own = @devices.row(patch.tag) else return false
  not access.is_in_service(self, own.model_id, patch.needs)
    or patch.approved.has(:uses_last(patch.needs))
    or any tag: Text {
      tag != patch.tag
        and @devices.row(tag) is some(spare)
        and spare.model_id == own.model_id
        and spare.condition is :working
        and @has_nothing_late(spare, patch, today)
        and @will_be_on_version(spare, patch, today)
        and @will_stay_on_version(spare, patch, today)
    }
}

// The spare isn't overdue, and no permanent patch of its own is late to be collected.
spec fn State.has_nothing_late(self, spare: Device, patch: Booking, today: Day) -> Bool {
  every key: Int {
    if key != patch.number and @bookings.row(key) is some(other) and other.tag == spare.tag {
      not is_late(other, today) and not is_late_patch(other, today)
    }
  }
}

// As the patch starts, the spare will be on the version that it replaces.
spec fn State.will_be_on_version(self, spare: Device, patch: Booking, today: Day) -> Bool {
  start = start_of(patch, today)
  (spare.version == patch.needs and @is_unpatched(spare.tag, patch, today, Int.min_value(), start))
    or any key: Int {
      @other_patch(key, spare.tag, patch, today) is some(last)
        and last.span.first < start
        and last.patch.installs == patch.needs
        and @is_unpatched(spare.tag, patch, today, last.span.first + 1, start)
    }
}

// The spare's next permanent patch, if it has one, comes later and is approved as using the last.
spec fn State.will_stay_on_version(self, spare: Device, patch: Booking, today: Day) -> Bool {
  start = start_of(patch, today)
  every key: Int {
    if @other_patch(key, spare.tag, patch, today) is some(next)
        and next.span.first >= start
        and @is_unpatched(spare.tag, patch, today, start, next.span.first) {
      next.span.first > start and next.approved.has(:uses_last(patch.needs))
    }
  }
}

// No other permanent patch starts on the device from one day until just before another.
spec fn State.is_unpatched(
  self,
  tag: Str,
  patch: Booking,
  today: Day,
  from: Day,
  until: Day,
) -> Bool {
  every key: Int {
    if @other_patch(key, tag, patch, today) is some(other) {
      not (from <= other.span.first < until)
    }
  }
}

// The booking with this number, if it's another permanent patch that's going ahead on the device.
spec fn State.other_patch(self, number: Int, tag: Str, patch: Booking, today: Day) -> Booking? {
  other = try @bookings.row(number)
  if number != patch.number and other.tag == tag and is_lasting(other, today) {
    other
  } else {
    none
  }
}

// Saving a booking doesn't change whether it's agreed, and nor does checking it out.
proof fn only_the_other_rows_matter(
  before: State,
  after: State,
  was: Booking,
  now: Booking,
  today: Day,
) {
  about before.is_agreed(was, today), after.is_agreed(now, today)

  require identical(after.devices, before.devices) and identical(after.offices, before.offices)
  require every key: Int {
    key == was.number or after.bookings.row(key) == before.bookings.row(key)
  }

  require now == Booking { ..was, revision: now.revision, stage: now.stage }
  require before.is_agreed(was, today)

  claim after.is_agreed(now, today)

  prove every key: Int {
    every tag: Text {
      after.other_patch(key, tag, now, today) == before.other_patch(key, tag, was, today)
    }
  }
}

// On the day that a patch goes out, a spare that's expected on its version really has it.
proof fn an_expected_spare_is_real(db: State, loan: Booking, today: Day) {
  about db.has_real_spare(loan, today)

  require db.is_well_filed() and db.bookings.row(loan.number) == loan
  require db.is_agreed(loan, today) and loan.span.first == today

  claim db.has_real_spare(loan, today)
}

// What a fleet finds nothing to approve in does no unapproved harm to the saved rows.
proof fn the_fleet_shows_all_harm(db: State, fleet: Fleet, patch: Booking, today: Day) {
  spec model_id = fleet.own.device.model_id

  require db.is_never_double_booked() and db.is_well_filed()
  require db.devices.row(patch.tag) == fleet.own.device and db.is_schedule(fleet.own, today)
  require every other in fleet.others {
    other.device.tag != patch.tag
      and other.device.model_id == model_id
      and db.is_schedule(other, today)
  }

  require fleet.in_service.has(patch.needs) == access.is_in_service(db, model_id, patch.needs)
  require fleet.is_agreed(patch)

  claim db.is_agreed(patch, today)

  if not patch.is_permanent { return }

  prove db.spoils_only_as_agreed(patch, today)

  if fleet.others.first_where(it => approval.is_match(it.without(patch.number), patch))
      is some(other) {
    a_match_is_a_spare(db, other, patch, today)
  }
}

proof fn a_match_is_a_spare(db: State, other: Schedule, patch: Booking, today: Day) {
  require db.is_never_double_booked() and db.is_well_filed() and db.is_schedule(other, today)
  require approval.is_match(other.without(patch.number), patch)

  claim db.has_nothing_late(other.device, patch, today)
  claim db.will_be_on_version(other.device, patch, today)
  claim db.will_stay_on_version(other.device, patch, today)

  (rest, start, tag) = (other.without(patch.number), start_of(patch, today), other.device.tag)
  prove is_orderly(rest.bookings)
  prove every key: Int {
    if db.other_patch(key, tag, patch, today) is some(it) { rest.bookings.has(it) }
  }

  prove every it in rest.bookings {
    if is_lasting(it, today) { db.other_patch(it.number, tag, patch, today) == it }
  }

  prove every next in rest.bookings {
    if is_lasting(next, today)
        and next.span.first >= start
        and db.is_unpatched(tag, patch, today, start, next.span.first) {
      rest.version_on(next.span.first) == patch.needs
    }
  } by {
    same_patches_give_same_version(rest, start, rest, next.span.first)
  }
}

// Any two readings of one device's schedule expect the same versions.
pub proof fn schedules_agree(db: State, a: Schedule, b: Schedule, without: Int, day: Day) {
  require db.is_in_use() and a.device == b.device
  require db.is_schedule(a, a.today) and db.is_schedule(b, a.today)

  claim a.without(without).version_on(day) == b.without(without).version_on(day)
}
