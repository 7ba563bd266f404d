// Making, changing and canceling a booking.
import calls { Seen }
import time
import server/backend { Now, Tx, User }
import ../share/days { day_text, range_text }
import ./access
import ./booking { Booking, Concern, HeldDays, Revision }
import ./equipment { Version }
import ./history
import ./overdue
import ./plans { Plan }
import ./rollout
import ./state { State }
import ./warnings

// What a plan comes to, for the tester to check before they book it. `has_failed` says that a
// failure stands for its patch and version.
pub data Quote {
  plan: Plan,
  needs: Version,
  span: HeldDays,
  concerns: List<Concern>,
  warning: Text?,
  has_failed: Bool,
}

// `changing` is the number of the booking that the plan would replace.
export query quote(user: User, db: State, now: Now, plan: Plan, changing: Int?) -> Quote {
  number = changing else db.next_number()
  if changing is none {
    overdue.check_none_owed(db, user.id, now)
  } else {
    check_can_replace(db, user.id, now, access.booking_to_change(db, user, number))
  }

  fleet = access.fleet(db, plan.tag, now)
  planned = plan.booking(fleet, number, user.id)
  warning = warnings.warning_on(fleet.own.without(number), planned)
  Quote {
    plan: Plan { ..plan, patch: planned.patch },
    needs: planned.needs,
    span: planned.span.as_held(),
    concerns: fleet.concerns(planned),
    warning: warning.map(it => warnings.explain(it, planned)),
    has_failed: rollout.failure_stands(rollout.trials(db, db.patch_of(planned)), planned.needs),
  }
}

// `needs` is the version that the tester was quoted. This returns the booking's number.
export mutation book(_: User, edit db: State, edit tx: Tx, plan: Plan, needs: Version) -> Int {
  overdue.check_none_owed(db, tx.user_id, tx.now)
  fleet = access.fleet(db, plan.tag, tx.now)
  planned = plan.booking(fleet, db.next_number(), tx.user_id)
  check_version(planned, needs)

  // Its number is new, so it has all of its time for restoring.
  prove if db.is_in_use() { not fleet.own.has_number(planned.number) }
  db.save_booking(planned)
  history.note_booking(edit db, edit tx, planned, booking_text(planned))
  planned.number
}

// This is also how a tester takes a substitute, or settles for another version.
export mutation change(
  user: User,
  edit db: State,
  edit tx: Tx,
  seen: Seen<Revision>,
  plan: Plan,
  needs: Version,
) {
  saved = access.booking_to_change(db, user, seen.value.number)
  saved.check_seen(seen)
  check_can_replace(db, tx.user_id, tx.now, saved)
  planned = plan.booking(access.fleet(db, plan.tag, tx.now), saved.number, saved.tester_id)
  check_version(planned, needs)
  db.save_booking(planned)
  history.note_booking(edit db, edit tx, planned, "Changed to {terms_text(planned)}")
  if planned.tag != saved.tag {
    history.note(edit db, tx, saved.tag, "B{saved.number} moved to {planned.tag}")
  }
}

export mutation set_return(
  user: User,
  edit db: State,
  edit tx: Tx,
  seen: Seen<Revision>,
  last_day: time.Date,
) {
  saved = access.booking_to_change(db, user, seen.value.number)
  saved.check_seen(seen)
  if saved.stage is not :on_loan { fail calls.invalid("That device isn't on loan yet.") }

  schedule = access.schedule(db, saved.tag, tx.now)
  span = plans.free_span(schedule, saved.number, saved.span.first, last_day.day_number())
  db.save_booking(Booking { ..saved, span })
  history.note_booking(edit db, edit tx, saved, "Return date changed to {day_text(span.last)}")
}

export mutation cancel(user: User, edit db: State, edit tx: Tx, seen: Seen<Revision>) {
  saved = access.booking_to_change(db, user, seen.value.number)
  saved.check_seen(seen)
  save_canceled(edit db, edit tx, saved, "Canceled")
}

// `text` is what its history will say.
pub fn save_canceled(edit db: State, edit tx: Tx, saved: Booking, text: Str) {
  if saved.stage is :on_loan {
    fail calls.invalid("The device has been collected. Return it to the lab desk instead.")
  }

  db.save_booking(Booking { ..saved, stage: :canceled })
  history.note_booking(edit db, edit tx, saved, text)
}

// A keeper may move a booking for someone who has an overdue loan.
fn check_can_replace(db: State, user_id: Str, now: Moment, saved: Booking) {
  if saved.stage is :on_loan {
    fail calls.invalid("The device has been collected, so only the return date can change.")
  }

  if saved.tester_id == user_id { overdue.check_none_owed(db, user_id, now) }
}

fn check_version(planned: Booking, quoted: Version) {
  if planned.needs != quoted {
    fail calls.invalid(
      "{planned.tag} is now expected to be on {planned.needs} then, and not {quoted}. Check your answers again."
    )
  }
}

pub fn booking_text(planned: Booking) -> Text {
  verb = if planned.stage is :waiting { "Requested" } else { "Booked" }
  "{verb} {terms_text(planned)}"
}

fn terms_text(planned: Booking) -> Text {
  "{planned.tag} on {planned.needs} for {range_text(planned.span.first, planned.span.last)}"
}
