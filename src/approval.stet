// When a permanent patch needs a keeper's approval.
part approval_claims

import ../share/days { Day }
import ./booking { Booking, Concern }
import ./schedule { Schedule, same_patches_give_same_version }
import ./terms { is_awaited, is_late, is_late_patch, is_lasting, is_orderly, start_of }

// One device among the others of its model. `in_service` has the versions that offices still run.
pub data Fleet { own: Schedule, others: List<Schedule>, in_service: List<Text> }

// The reasons why this booking of the `own` device needs approval. If it's already on a schedule,
// even another device's, it's taken to be moving from there.
pub fn Fleet.concerns(self, booking: Booking) -> List<Concern> {
  claim if not booking.is_permanent { result.is_empty() }
  claim every concern: Concern { result.has(concern) == @is_reason(concern, booking) }

  // With nothing to approve, a version that offices run is left on another working device.
  claim if booking.is_permanent and result.is_empty() and @in_service.has(booking.needs) {
    any other in @others {
      other.device.condition is :working and other.version_for(booking) == booking.needs
    }
  }

  if not booking.is_permanent { return [] }
  rest = @own.without(booking.number)
  spoiled = rest.bookings.filter(later => would_spoil(rest, booking, later))
  var concerns = spoiled.map(later => Concern.spoils(later.number))

  // Each save judges every patch on its model, so a schedule is only copied if it has to be.
  has_spare = @others.any(other => {
    is_moving = other.bookings.any(it => it.number == booking.number)
    if is_moving {
      is_spare(other.without(booking.number), booking)
    } else {
      is_spare(other, booking)
    }
  })

  if @in_service.has(booking.needs) and not has_spare { concerns.push(:uses_last(booking.needs)) }

  concerns
}

// The concerns that a keeper has still to approve before the device can go out.
pub fn Fleet.unapproved(self, booking: Booking) -> List<Concern> {
  claim every concern: Concern {
    result.has(concern) == (@is_reason(concern, booking) and not booking.approved.has(concern))
  }

  @concerns(booking).filter(concern => not booking.approved.has(concern))
}

// A patch doesn't reach a later booking if another permanent patch comes between them.
fn would_spoil(rest: Schedule, patch: Booking, later: Booking) -> Bool {
  later.is_upcoming(rest.today)
    and patch.span.first < later.span.first
    and later.needs != patch.patch.installs
    and not rest.bookings.any(it => {
      it.will_change_device(rest.today) and patch.span.first < it.span.first < later.span.first
    })
}

// Whether another device will still have the version that this patch takes away. One that's booked
// to lose it later only counts if a keeper has agreed to its being the last. One whose own
// permanent patch is late to be collected doesn't count, since that may never be applied. Nor does
// one that's overdue, since it may never come back.
fn is_spare(other: Schedule, patch: Booking) -> Bool {
  day = max(patch.span.first, other.today)
  other.device.condition is :working
    and other.version_on(day) == patch.needs
    and not other.bookings.any(it => it.is_overdue(other.today))
    and not other.bookings.any(it => {
      it.will_change_device(other.today) and it.is_reserved() and it.span.first < other.today
    })
    and not other.bookings.any(it => {
      it.will_change_device(other.today)
        and it.span.first >= day
        and other.version_on(it.span.first) == patch.needs
        and not (it.span.first > day and it.approved.has(:uses_last(patch.needs)))
    })
}
