// The days that a holiday has left a restore period without. They're worked out afresh each time,
// since they outlast the check-in, after which a booking can't change, and a tester who
// frees them can't change someone else's.
import ../share/days { Day, Holidays, add_working_days, working_days_between }
import ./booking { Booking }
import ./equipment { RestoreDays }
import ./terms { is_awaited }

// The booking with this number needs the days from `first` through `last`, which follow its saved
// restore period. Later bookings may hold some of them.
pub data Shortfall { number: Int, first: Day, last: Day }

pub fn Shortfall.has(self, day: Day) -> Bool { @first <= day <= @last }

// What a returned loan's short period had before a holiday was removed, or its model's restore time
// changed. It keeps its days `through` that one, and never needs more than its `restore_days`.
pub data KeptPeriod { through: Day, restore_days: RestoreDays }

// `all` has every booking that the device has had. A period that was over before `since` has none.
pub fn shortfall_of(
  booking: Booking,
  kept: KeptPeriod?,
  all: [Booking],
  restore_days: RestoreDays,
  holidays: Holidays,
  today: Day,
  since: Day,
) -> Shortfall? {
  claim if result is some(found) { found.number == booking.number }
  claim every day: Day {
    if day >= since {
      (result is some(found) and found.first <= day <= found.last)
        == is_lacking(booking, day, kept, all, restore_days, holidays, today)
    }
  }

  span = booking.span
  if not span.was_cut_short or not (booking.is_upcoming(today) or booking.was_collected()) {
    return none
  }

  (through, most) = (kept?.through else span.restored, kept?.restore_days else restore_days)
  wanted = add_working_days(span.last, min(restore_days, most), holidays)
  prove every day: Day {
    (day <= wanted)
      == (working_days_between(span.last, day - 1, holidays) < min(restore_days, most))
  } by {
    days.only_earlier_days_count(span.last, wanted, day - 1, holidays)
  }

  if max(through, wanted) < since { return none }

  // The holiday may have been removed.
  has_holiday = holidays.any((day, _) => span.last < day <= wanted)
  last = if has_holiday { max(through, before_next_loan(booking, all, wanted)) } else { through }
  if last <= span.restored { return none }
  Shortfall { number: booking.number, first: span.restored + 1, last }
}

// The rule, as NOTES.md words it: the booking's short period needs this day, and didn't save it.
pub spec fn is_lacking(
  booking: Booking,
  day: Day,
  kept: KeptPeriod?,
  all: [Booking],
  restore_days: RestoreDays,
  holidays: Holidays,
  today: Day,
) -> Bool {
  span = booking.span
  count = if kept is some(it) and it.restore_days < restore_days {
    it.restore_days
  } else {
    restore_days
  }

  is_needed = working_days_between(span.last, day - 1, holidays) < count
    and any holiday: Day {
      holidays.has(holiday)
        and span.last < holiday
        and working_days_between(span.last, holiday - 1, holidays) < count
    }
    and every loan in all {
      if loan.stage is :on_loan | :returned {
        loan.span.first <= span.last or day < loan.span.first
      }
    }

  span.was_cut_short
    and (booking.stage is :on_loan | :returned or is_awaited(booking, today))
    and span.restored < day
    and (is_needed or (kept is some(it) and day <= it.through))
}

// Once the device has gone out again, it's restored after that loan instead.
fn before_next_loan(booking: Booking, all: [Booking], wanted: Day) -> Day {
  later_loans = all.filter(it => it.was_collected() and it.span.first > booking.span.last)
  next = later_loans.map(it => it.span.first).min()
  if next is some(day) { min(wanted, day - 1) } else { wanted }
}
