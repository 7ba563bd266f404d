// The words that the claims are written in, taken from NOTES.md and README.md. None of this runs,
// and it calls none of the code that it judges, so a slip there can't change what a claim means.
import ../share/days { Day }
import ./booking { Booking }

// Its borrower is still expected to come for the device.
pub spec fn is_awaited(booking: Booking, today: Day) -> Bool {
  booking.stage is :waiting | :confirmed and booking.span.last >= today
}

// Its device should have been back before today.
pub spec fn is_late(booking: Booking, today: Day) -> Bool {
  booking.stage is :on_loan and booking.span.last < today
}

// It's a permanent patch that's going ahead. One that's waiting for approval isn't, and nor is one
// that was never collected.
pub spec fn is_lasting(booking: Booking, today: Day) -> Bool {
  match booking.stage {
    :on_loan => booking.is_permanent
    :confirmed => booking.is_permanent and booking.span.last >= today
    else => false
  }
}

// It's a confirmed permanent patch that could have been collected before today, and still can be.
pub spec fn is_late_patch(booking: Booking, today: Day) -> Bool {
  booking.is_permanent
    and booking.stage is :confirmed
    and booking.span.first < today <= booking.span.last
}

// The first day on which it can still be collected.
pub spec fn start_of(booking: Booking, today: Day) -> Day {
  if booking.span.first < today { today } else { booking.span.first }
}

// Each booking has a number and days of its own, as those that are saved do.
pub spec fn is_orderly(bookings: [Booking]) -> Bool {
  every a in bookings {
    every b in bookings {
      a == b
        or (a.number != b.number and (a.span.last < b.span.first or b.span.last < a.span.first))
    }
  }
}

// It has this number, and already has all of the days from `first` through `last`.
pub spec fn keeps_to(was: Booking, number: Int, first: Day, last: Day) -> Bool {
  was.number == number and was.span.first <= first and last <= was.span.last
}
