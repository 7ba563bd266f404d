// What approval.stet is proved to do. None of this runs.
part of approval

// The rule, as NOTES.md and README.md word it.
pub spec fn Fleet.is_reason(self, concern: Concern, patch: Booking) -> Bool {
  patch.is_permanent and match concern {
    :spoils(number) => any later in @own.bookings {
      later.number == number and is_spoiled(@own, later, patch)
    }
    :uses_last(version) => version == patch.needs
      and @in_service.has(version)
      and every other in @others { not is_match(other.without(patch.number), patch) }
  }
}

// Whether a keeper has approved every reason that there is.
pub spec fn Fleet.is_agreed(self, patch: Booking) -> Bool {
  every concern: Concern {
    if @is_reason(concern, patch) { patch.approved.has(concern) }
  }
}

spec fn is_spoiled(own: Schedule, later: Booking, patch: Booking) -> Bool {
  later.number != patch.number
    and is_awaited(later, own.today)
    and later.span.first > patch.span.first
    and later.needs != patch.patch.installs
    and every between in own.bookings {
      if between.number != patch.number and is_lasting(between, own.today) {
        between.span.first <= patch.span.first or between.span.first >= later.span.first
      }
    }
}

pub spec fn is_match(other: Schedule, patch: Booking) -> Bool {
  start = start_of(patch, other.today)
  other.device.condition is :working
    and other.version_on(start) == patch.needs
    and every it in other.bookings {
      not is_late(it, other.today) and not is_late_patch(it, other.today)
    }
    and every leaving in other.bookings {
      if is_lasting(leaving, other.today) and other.version_on(leaving.span.first) == patch.needs {
        leaving.span.first < start
          or (leaving.span.first > start and leaving.approved.has(:uses_last(patch.needs)))
      }
    }
}

// The rest is about the harm, and doesn't look at the rule.

// Whoever was going to get their version still does once the patch goes ahead, unless their booking
// is among the concerns.
pub proof fn nobody_loses_their_version_unseen(fleet: Fleet, patch: Booking, theirs: Booking) {
  spec rest = fleet.own.without(patch.number)
  spec patched = Schedule { ..rest, bookings: rest.bookings + [patch] }

  require is_orderly(patched.bookings)
  require rest.bookings.has(theirs) and is_awaited(theirs, rest.today)
  require rest.version_for(theirs) == theirs.needs

  claim patched.version_for(theirs) == theirs.needs
    or fleet.concerns(patch).has(:spoils(theirs.number))

  start = start_of(theirs, rest.today)
  (was, now) = (rest.without(theirs.number), patched.without(theirs.number))
  prove every it: Booking {
    now.bookings.has(it) == (was.bookings.has(it) or it == patch)
  }

  prove is_orderly(now.bookings) and is_orderly(was.bookings)
  prove was.version_on(start) == theirs.needs

  // If the patch comes first and doesn't spoil it, it installs what's needed or is itself replaced.
  if now.is_patched_by(patch, start) and not is_spoiled(fleet.own, theirs, patch) {
    prove patch.span.first < theirs.span.first
    prove now.version_on(start) == theirs.needs
  }
}

// If a patch isn't said to use the last device on a version that offices run, another has that
// version on every day from then on, until a keeper has agreed to lose it.
pub proof fn no_version_is_lost_unseen(fleet: Fleet, patch: Booking, day: Day) {
  require patch.is_permanent and fleet.in_service.has(patch.needs)
  require every other in fleet.others {
    is_orderly(other.bookings) and day >= start_of(patch, other.today)
  }

  claim fleet.concerns(patch).has(:uses_last(patch.needs)) or any other in fleet.others {
    other.device.condition is :working and keeps(other.without(patch.number), patch.needs, day)
  }

  prove every other in fleet.others {
    if is_match(other.without(patch.number), patch) {
      keeps(other.without(patch.number), patch.needs, day)
    }
  } by {
    a_match_keeps_its_version(other.without(patch.number), patch, day)
  }
}

proof fn a_match_keeps_its_version(other: Schedule, patch: Booking, day: Day) {
  spec start = start_of(patch, other.today)

  require is_orderly(other.bookings) and is_match(other, patch) and day >= start

  claim keeps(other, patch.needs, day)

  // The first patch that comes meanwhile finds it on that version, so it has to be an approved one.
  meanwhile =
    other.bookings.filter(it => is_lasting(it, other.today) and start <= it.span.first < day)
  if meanwhile.min_by(it => it.span.first) is some(next) {
    same_patches_give_same_version(other, start, other, next.span.first)
  }
}

spec fn keeps(schedule: Schedule, version: Str, day: Day) -> Bool {
  schedule.version_on(day) == version or any last in schedule.bookings {
    is_lasting(last, schedule.today)
      and last.span.first < day
      and last.approved.has(:uses_last(version))
  }
}
