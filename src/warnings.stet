// Why a borrower may not get what they booked, and what they could have instead. Warnings are
// worked out afresh each time, so one goes away as soon as its cause does.
import ../share/days { Day, day_text }
import ./booking { Booking, Span }
import ./plans { Plan }
import ./schedule { Schedule }
import ./state { State }
import ./terms { is_awaited, start_of }

pub type Warning =
  | displaced
  | outlasted
  | out_of_service
  | not_back(due: Day)
  | wrong_version(expected: Text)
  | stuck_patch(left_on: Text)
  | unrestored

pub fn warning_on(schedule: Schedule, booking: Booking) -> Warning? {
  // Nobody is left to find out at the desk that their device is broken or on another version.
  claim if is_awaited(booking, schedule.today) and result is none {
    schedule.device.condition is :working and schedule.version_for(booking) == booking.needs
  }

  // Nor is anyone left to find that it's still out with someone who is late.
  claim if is_awaited(booking, schedule.today)
      and result is none
      and schedule.loan() is some(loan) {
    Schedule { ..schedule, bookings: [loan], shortfalls: [] }.is_free(booking.span)
  }

  // Or that a holiday has left no time to restore it.
  claim if is_awaited(booking, schedule.today) and result is none {
    every it in schedule.shortfalls {
      not (it.first <= start_of(booking, schedule.today) <= it.last)
    }
  }

  // And nobody is warned for nothing.
  claim match result {
    none => booking.stage is not :displaced
    some(:displaced) => booking.stage is :displaced and not booking.was_outlasted
    some(:outlasted) => booking.stage is :displaced and booking.was_outlasted
    some(:out_of_service) => schedule.device.condition is not :working
    some(:not_back(due)) => any loan in schedule.bookings {
      loan.stage is :on_loan and loan.span.last == due
    }
    some(:wrong_version(expected)) =>
      expected == schedule.version_for(booking) and expected != booking.needs
    some(:stuck_patch(left_on)) => left_on != booking.needs
    some(:unrestored) => any it in schedule.shortfalls {
      it.first <= start_of(booking, schedule.today) <= it.last
    }
  }

  if booking.stage is :displaced {
    return if booking.was_outlasted { :outlasted } else { :displaced }
  }

  if not booking.is_upcoming(schedule.today) { return none }
  if schedule.device.condition is not :working { return :out_of_service }
  if schedule.loan() is some(loan) and schedule.span_if_back_today(loan).overlaps(booking.span) {
    return :not_back(loan.span.last)
  }

  expected = schedule.version_for(booking)
  if expected != booking.needs { return :wrong_version(expected) }
  left_on = schedule.version_if_left_alone(booking)
  if left_on != booking.needs { return :stuck_patch(left_on) }
  if schedule.shortfalls.any(it => it.is_blocked_by(booking, schedule.today)) {
    :unrestored
  } else {
    none
  }
}

pub fn warning_for(db: State, booking: Booking, today: Day) -> Warning? {
  if not booking.stage.is_open { return none }
  warning_on(db.schedule(db.device_of(booking), today, since: today), booking)
}

pub fn explain(warning: Warning, booking: Booking) -> Text {
  tag = booking.tag
  match warning {
    :displaced => "{tag} came back too late to be restored for this booking."
    :outlasted => "{tag} wasn't returned in time for this booking."
    :out_of_service => "{tag} has been taken out of service."
    :not_back(due) => "{tag} was due back on {day_text(due)}, and may not be ready in time."
    :wrong_version(expected) =>
      "{tag} is now expected to be on {expected}, and not {booking.needs}."
    :stuck_patch(left_on) => "{tag} may be on {left_on}, and not {booking.needs}, since an earlier patch can't go ahead as booked."
    :unrestored => "{tag} may not be restored in time, because of a holiday."
  }
}

// Another way to try the same patch. `needs` is the version that the device will be on.
pub data Offer { plan: Plan, needs: Text, needs_approval: Bool }

const max_days_later = 28
const max_substitutes = 4

// The devices of the same model that will be on the version that was booked, soonest first.
pub fn substitutes(db: State, booking: Booking, today: Day) -> List<Offer> {
  claim if db.is_in_use() {
    every it in result { is_substitute(db, it, booking, today) }
  }

  claim every i in 1..result.size {
    result[i - 1].plan.first_day.day_number() <= result[i].plan.first_day.day_number()
  }

  earliest = max(booking.span.first, today)
  length = booking.span.last - booking.span.first + 1
  var offers = List<Offer>()
  for schedule in db.schedules(db.device_of(booking).model_id, today) {
    invariant if db.is_in_use() {
      every it in offers { is_substitute(db, it, booking, today) }
    }

    // Nobody knows when an overdue device will be back.
    if schedule.loan() is some(loan) and loan.is_overdue(today) { continue }
    free = schedule.without(booking.number)
    span =
      free.first_opening(earliest, earliest + max_days_later, length, booking.needs) else continue
    plan = Plan.like(booking, schedule.device.tag, span)
    found = offer(db, booking, plan, today) else continue
    prove if db.is_in_use() { found.needs == booking.needs } by {
      state.schedules_agree(db, schedule, db.fleet(plan.tag, today).own, booking.number, span.first)
    }

    offers.push(found)
  }

  offers.sort_by(it => it.plan.first_day.day_number())
  offers.truncate(min(offers.size, max_substitutes))
  offers
}

// It's the same patch for as many days, starting within four weeks, on a working device of the same
// model that's expected on the version that was booked.
spec fn is_substitute(db: State, offer: Offer, booking: Booking, today: Day) -> Bool {
  (first, last) = (offer.plan.first_day.day_number(), offer.plan.last_day.day_number())
  db.devices.row(offer.plan.tag) is some(device)
    and device.model_id == db.devices.row(booking.tag)?.model_id
    and device.condition is :working
    and offer.needs == booking.needs
    and (offer.plan.patch, offer.plan.is_permanent) == (booking.patch, booking.is_permanent)
    and last - first == booking.span.last - booking.span.first
    and start_of(booking, today) <= first <= start_of(booking, today) + 28
}

// The same device and days, on the version that it's now expected to have. A short restore period
// before it doesn't rule that out.
pub fn as_it_is(db: State, booking: Booking, today: Day) -> Offer? {
  if warning_for(db, booking, today) is not some(:wrong_version(_)) { return none }
  span = Span { ..booking.span, first: max(booking.span.first, today) }
  offer(db, booking, Plan.like(booking, booking.tag, span), today, excused: :unrestored)
}

// A plan is only offered if it would be accepted, and would have no warning of its own, other than
// one that's `excused`.
fn offer(db: State, booking: Booking, plan: Plan, today: Day, excused: Warning? = none) -> Offer? {
  claim if result is some(found) {
    found.plan == plan
      and found.needs == db.fleet(plan.tag, today).own
        .without(booking.number)
        .version_on(plan.first_day.day_number())
  }

  fleet = db.fleet(plan.tag, today)
  planned = plan.booking(fleet, booking.number, booking.tester_id) catch _ { return none }
  warning = warning_on(fleet.own.without(booking.number), planned)
  if warning is not none and warning != excused { return none }
  Offer { plan, needs: planned.needs, needs_approval: planned.stage is :waiting }
}
