// What a keeper does at the lab desk: checking devices out and in, and recording their state.
import calls { Edit, Seen }
import server/backend { Staff, Tx }
import ../share/days { Day, day_text }
import ./access
import ./account { name_of }
import ./approval { Fleet }
import ./booking { Booking, Revision, Span }
import ./equipment { Condition, Device, PastVersion, Version, tidy_version }
import ./history { Remark }
import ./overdue
import ./plans { check_working }
import ./schedule { Schedule }
import ./short_periods
import ./state { State }

export mutation check_out(_: Staff, edit db: State, edit tx: Tx, seen: Seen<Revision>) {
  saved = access.open_booking(db, seen.value.number)
  saved.check_seen(seen)
  if tx.members.get(saved.tester_id)?.disabled == true {
    name = name_of(db, saved.tester_id)
    fail calls.invalid("That booking can't be collected, since {name}'s account is disabled.")
  }

  fleet = access.fleet(db, saved.tag, tx.now)
  check_is_due(fleet, saved)
  check_device_is_ready(fleet.own, saved)
  span = Span { ..saved.span, first: fleet.own.today }
  loan = Booking { ..saved, stage: :on_loan, span }

  // Starting late does no new harm, since no other booking starts on the days that are skipped.
  prove if db.is_in_use() { fleet.is_agreed(loan) } by {
    prove every other in fleet.own.bookings {
      other.number == saved.number or not (saved.span.first < other.span.first <= span.first)
    }
  }

  db.save_booking(loan)
  history.note_booking(edit db, edit tx, saved, "Checked out on {saved.needs}")
}

fn check_is_due(fleet: Fleet, booking: Booking) {
  if not booking.is_upcoming(fleet.own.today) {
    fail calls.invalid("That booking can no longer be collected.")
  }

  if booking.span.first > fleet.own.today {
    fail calls.invalid("That booking doesn't start until {day_text(booking.span.first)}.")
  }

  if booking.stage is :waiting or not fleet.unapproved(booking).is_empty() {
    fail calls.invalid("Its permanent patch has to be approved first.")
  }
}

fn check_device_is_ready(schedule: Schedule, booking: Booking) {
  claim succeeds
    == (schedule.device.condition is :working
      and schedule.device.version == booking.needs
      and every other in schedule.bookings { other.stage is not :on_loan })

  check_working(schedule)
  if schedule.loan() is some(loan) {
    fail calls.invalid("{booking.tag} is still out on booking B{loan.number}.")
  }

  if schedule.device.version != booking.needs {
    fail calls.invalid(
      "{booking.tag} is on {schedule.device.version}, but was booked on {booking.needs}."
    )
  }
}

// What a keeper finds when they look at a device.
pub data Reading { version: Version, condition: Condition }

export mutation check_in(
  _: Staff,
  edit db: State,
  edit tx: Tx,
  seen: Seen<Revision>,
  found: Reading,
  note: Remark,
) {
  saved = access.open_booking(db, seen.value.number)
  saved.check_seen(seen)
  if saved.stage is not :on_loan { fail calls.invalid("That device hasn't been checked out.") }

  schedule = access.schedule(db, saved.tag, tx.now)
  span = short_periods.span_at_check_in(schedule, saved)
  if saved.is_overdue(schedule.today) {
    overdue.make_way(edit db, edit tx, schedule.without(saved.number), span)
  }

  db.save_booking(Booking { ..saved, stage: :returned, span })

  recorded = record(edit db, schedule.device, found, schedule.today)
  text: Text = "{check_in_text(saved, recorded)} {note}"
  asking = if db.results.has(saved.number) { "" } else { "Open the booking to record your result." }
  history.note_booking(edit db, edit tx, saved, text.trim(), asking: asking)
}

pub fn check_in_text(loan: Booking, found: Reading) -> Text {
  expected = loan.version_due_back()
  surprise: Text = if found.version == expected { "" } else { " It was expected on {expected}." }
  "Checked in {found.text()}.{surprise}"
}

// For when a device has been restored, repaired or retired, or isn't as it was recorded.
export mutation record_state(
  _: Staff,
  edit db: State,
  edit tx: Tx,
  tag: Text,
  change: Edit<Reading>,
  note: Remark,
) -> Reading {
  schedule = access.schedule(db, tag, tx.now)
  if schedule.loan() is not none {
    fail calls.invalid("{tag} is on loan. Record its state when you check it in.")
  }

  found =
    change.over(Reading { version: schedule.device.version, condition: schedule.device.condition })
  recorded = record(edit db, schedule.device, found, schedule.today)
  history.note(edit db, tx, tag, "Recorded {recorded.text()}. {note}".trim())
  recorded
}

pub fn record(edit db: State, was: Device, found: Reading, day: Day) -> Reading {
  var device = Device { ..was, version: tidy_version(found.version), condition: found.condition }
  if device.version != was.version {
    device.past_versions.push(PastVersion { version: was.version, replaced_on: day })
  }

  db.devices.put(device.tag, device)
  Reading { version: device.version, condition: device.condition }
}

fn Reading.text(self) -> Text { "on {@version}, {@condition.name.replace("_", " ")}" }
