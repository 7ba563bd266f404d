// Turns what a tester asks for into a booking, or tells them why it can't be one.
import calls
import time
import ../share/days { Day, add_working_days, date_of, day_text, range_text }
import ./approval { Fleet }
import ./booking { Booking, Span }
import ./equipment { Patch, Tag, tidy_version }
import ./schedule { Schedule }
import ./short_periods
import ./terms { keeps_to }

pub const max_loan_days = 28
pub const max_days_ahead = 365

pub data Plan {
  tag: Tag,
  first_day: time.Date,
  last_day: time.Date,
  patch: Patch,
  is_permanent: Bool,
}

// A plan to try a booking's patch on this device, on these days.
pub fn Plan.like(booking: Booking, tag: Tag, span: Span) -> Plan {
  (first_day, last_day) = (date_of(span.first), date_of(span.last))
  Plan { tag, first_day, last_day, patch: booking.patch, is_permanent: booking.is_permanent }
}

// The booking is for whichever version the device is expected to be on. If `number` is already on
// the schedule, this replaces it.
pub fn Plan.booking(self, fleet: Fleet, number: Int, tester_id: Str) -> Booking {
  claim if succeeds { result.number == number and result.tester_id == tester_id }
  claim if succeeds {
    result.tag == @tag and result.approved.is_empty() and result.stage is :waiting | :confirmed
  }

  claim if succeeds { (result.stage is :confirmed) == fleet.is_agreed(result) }
  claim succeeds == @can_be_booked(fleet.own, number)
  claim if succeeds and not fleet.own.has_number(number) {
    result.span.restored
      == add_working_days(result.span.last, fleet.own.restore_days, fleet.own.holidays)
  }

  claim if succeeds {
    is_span_for(result.span, fleet.own, number, @first_day.day_number(), @last_day.day_number())
      and result.needs == fleet.own.without(number).version_on(result.span.first)
      and result.is_permanent == @is_permanent
      and result.patch == Patch { ..@patch, installs: tidy_version(@patch.installs) }
  }

  others = fleet.own.without(number)
  (first, last) = (@first_day.day_number(), @last_day.day_number())
  check_working(others)
  check_start(first, others.today)
  span = free_span(fleet.own, number, first, last)
  needs = others.version_on(first)
  patch = Patch { name: @patch.name, installs: tidy_version(@patch.installs) }
  if patch.installs == needs {
    fail calls.invalid("{@tag} will already be on {needs} then. Choose another patch or device.")
  }

  planned = Booking {
    number,
    tester_id,
    tag: @tag,
    span,
    needs,
    patch,
    is_permanent: @is_permanent,
    stage: :confirmed,
  }

  concerns = fleet.concerns(planned)
  if concerns.is_empty() { return planned }
  waiting = Booking { ..planned, stage: :waiting }
  prove fleet.is_reason(concerns[0], waiting)
  waiting
}

// The limits are written out, so that changing a constant doesn't change the claim too.
spec fn Plan.can_be_booked(self, schedule: Schedule, number: Int) -> Bool {
  (first, last) = (@first_day.day_number(), @last_day.day_number())
  schedule.device.condition is :working
    and schedule.today <= first <= schedule.today + 365
    and first <= last < first + 28
    and may_hold(schedule, number, first, last)
    and schedule.without(number).version_on(first) != tidy_version(@patch.installs)
}

// Nobody else has the days, and no short restore period needs any that are new to this booking. If
// it was cut short itself and keeps to its days, one day for restoring will do.
spec fn may_hold(schedule: Schedule, number: Int, first: Day, last: Day) -> Bool {
  others = schedule.without(number)
  schedule.may_take(number, first, last)
    and if stays_short(schedule, number, first, last) {
      others.is_free(Span { first, last, restored: last + 1 })
    } else {
      others.is_free(Span(first, last, schedule.restore_days, schedule.holidays))
    }
}

spec fn stays_short(schedule: Schedule, number: Int, first: Day, last: Day) -> Bool {
  any was in schedule.bookings {
    keeps_to(was, number, first, last) and was.span.was_cut_short
  }
}

// It has all of its time for restoring, or else it was already cut short, and has every day up to
// the next booking.
spec fn is_span_for(span: Span, schedule: Schedule, number: Int, first: Day, last: Day) -> Bool {
  full = Span(first, last, schedule.restore_days, schedule.holidays)
  span == full
    or (stays_short(schedule, number, first, last)
      and span == Span { ..full, restored: span.restored, was_cut_short: true }
      and span.restored < full.restored
      and any next in schedule.bookings {
        next.number != number and next.span.first == span.restored + 1
      })
}

pub fn check_working(schedule: Schedule) {
  if schedule.device.condition is not :working {
    fail calls.invalid("{schedule.device.tag} is out of service, so it can't be lent.")
  }
}

fn check_start(first: Day, today: Day) {
  if first < today {
    fail calls.invalid("The first day has already passed.", field: "first_day")
  }

  if first > today + max_days_ahead {
    fail calls.invalid("You can book up to a year ahead.", field: "first_day")
  }
}

// The days that such a loan would hold, if they're free. If `number` is already on the schedule,
// this replaces it.
pub fn free_span(schedule: Schedule, number: Int, first: Day, last: Day) -> Span {
  claim succeeds
    == (first <= last < first + 28
      and last >= schedule.today
      and may_hold(schedule, number, first, last))
  claim if succeeds { is_span_for(result, schedule, number, first, last) }

  if last < first {
    fail calls.invalid("The return date can't be before the first day.", field: "last_day")
  }

  if last < schedule.today {
    fail calls.invalid("The return date has already passed.", field: "last_day")
  }

  if last - first >= max_loan_days {
    fail calls.invalid("A loan can last up to {max_loan_days} days.", field: "last_day")
  }

  // A shortage is no reason to refuse a change that keeps to the booking's own days, whether it's
  // the one that was cut short or the one in the way.
  own = schedule.bookings.filter(
    it => it.number == number and it.span.first <= first and last <= it.span.last
  )

  others = schedule.without(number)
  span = if own.any(it => it.span.was_cut_short) {
    short_periods.span_for_own_days(others, first, last)
  } else {
    others.full_span(first, last)
  }

  if others.in_the_way(span) is some(other) {
    fail calls.invalid(clash_text(schedule, span, other))
  }

  if own.is_empty() and others.shortfall_in(first, last) is some(lacking) {
    fail calls.invalid(
      "{schedule.device.tag} is held for restoring through {day_text(lacking.last)}."
    )
  }

  span
}

fn clash_text(schedule: Schedule, wanted: Span, other: Booking) -> Text {
  taken = schedule.span_if_back_today(other)
  if other.is_overdue(schedule.today) {
    "{other.tag} is overdue, and can't be ready before {day_text(taken.restored + 1)}."
  } else if wanted.last < taken.first {
    "{other.tag} is booked from {day_text(taken.first)}, which leaves too little time to restore it."
  } else {
    "{other.tag} is booked for {range_text(taken.first, taken.last)}, and held for restoring through {day_text(taken.restored)}."
  }
}
