// What a step has changed in the plain lab, which `was` one way before it, and is `plain` after it.
import ./booking { Booking }
import ./outcome { Outcome }
import ./plain_lab { PlainLab, Step }
import ./plain_patches { same_patch }

// The booking that a step has just made or changed.
pub fn saved_by(step: Step, plain: PlainLab) -> Booking {
  plain.booking(if step is :change(_, number, _, _) { number } else { 1000 + plain.bookings.size })
}

pub fn hears_of_failure(booking: Booking, step: Step, was: PlainLab, plain: PlainLab) -> Bool {
  :report(recorder, number, _, _) = step else return false
  failed = plain.booking(number)
  plain.outcome(number) == Outcome.failed
    and was.outcome(number) != Outcome.failed
    and booking.number != number
    and same_patch(booking.patch, failed.patch)
    and booking.needs == failed.needs
    and (booking.stage is :on_loan or plain.is_awaited(booking))
    and booking.tester_id != recorder.name
}

// Whether it's confirmed, and needs approval for a reason that it didn't have a step ago.
pub fn is_newly_held(booking: Booking, was: PlainLab, plain: PlainLab) -> Bool {
  reasons = plain.request(booking) else return false
  if booking.stage is not :confirmed { return false }
  earlier = was.request(was.booking(booking.number)) else []
  reasons.any(it => not earlier.has(it))
}
