// The words that short_periods.stet's claims are written in. None of this runs.
part of short_periods

// The rule, as NOTES.md words it: the booking's short period needs this day, and didn't save it.
pub spec fn is_lacking(
  booking: Booking,
  day: Day,
  kept: KeptPeriod?,
  all: [Booking],
  restore_days: RestoreDays,
  holidays: Holidays,
  today: Day,
) -> Bool {
  span = booking.span
  count = if kept is some(it) and it.restore_days < restore_days {
    it.restore_days
  } else {
    restore_days
  }

  is_needed = working_days_between(span.last, day - 1, holidays) < count
    and any holiday: Day {
      holidays.has(holiday)
        and span.last < holiday
        and working_days_between(span.last, holiday - 1, holidays) < count
    }
    and every loan in all {
      if loan.stage is :on_loan | :returned {
        loan.span.first <= span.last or day < loan.span.first
      }
    }

  span.was_cut_short
    and (booking.stage is :on_loan | :returned or is_awaited(booking, today))
    and span.restored < day
    and (is_needed or (kept is some(it) and day <= it.through))
}

spec fn is_unchanged_or_recounted(was: Booking?, now: Booking?) -> Bool {
  was == now
    or (now is some(booking)
      and booking.stage is :waiting | :confirmed | :on_loan
      and state.is_recounted(was, booking))
}
