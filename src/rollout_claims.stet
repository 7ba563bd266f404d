// The words that the claims about a rollout are written in, taken from NOTES.md and README.md. None
// of this runs. It shares only a name's key, and the key of an exclusion, with the code that it
// judges.
part of rollout

spec fn is_of_patch(db: State, booking: Booking, patch: PatchId) -> Bool {
  booking.stage is not :canceled | :declined
    and db.devices.row(booking.tag)?.model_id == patch.model_id
    and booking.patch.installs == patch.installs
    and booking.patch.name_key() == patch.name_key
}

// These are all of a patch's saved bookings, each with its result, and no others.
spec fn are_trials(db: State, patch: PatchId, trials: [Trial]) -> Bool {
  every it in trials {
    db.bookings.row(it.booking.number) == it.booking
      and is_of_patch(db, it.booking, patch)
      and it.recorded == db.results.row(it.booking.number)
  }
    and every number: Int {
      if db.bookings.row(number) is some(booking) and is_of_patch(db, booking, patch) {
        any it in trials { it.booking == booking and it.booking.number == number }
      }
    }
}

// The booking with this number, if it's for that patch on that version.
spec fn tried_in(db: State, number: Int, patch: PatchId, version: Str) -> Booking? {
  booking = try db.bookings.row(number)
  if is_of_patch(db, booking, patch) and booking.needs == version { booking } else { none }
}

spec fn has_pass(db: State, patch: PatchId, version: Str) -> Bool {
  any number: Int {
    tried_in(db, number, patch, version) is not none
      and db.results.row(number)?.outcome is some(:passed)
  }
}

spec fn has_standing_failure(db: State, patch: PatchId, version: Str) -> Bool {
  any number: Int {
    tried_in(db, number, patch, version) is not none
      and db.results.row(number) is some(failure)
      and failure.outcome is :failed
      and not has_pass_after(db, patch, version, failure.day)
  }
}

// A loan that was collected after that day has passed.
spec fn has_pass_after(db: State, patch: PatchId, version: Str, day: Day) -> Bool {
  any number: Int {
    tried_in(db, number, patch, version) is some(loan)
      and loan.span.first > day
      and db.results.row(number)?.outcome is some(:passed)
  }
}

spec fn needs(db: State, patch: PatchId, version: Str) -> Bool {
  access.is_in_service(db, patch.model_id, version)
    and version != patch.installs
    and db.exclusions.row(patch.on(version)) is none
}

// The harm would be for the offices to get a patch that nobody has seen work on their version, or
// that has failed there since. So someone really had a device on that version, and it passed, and
// each failure was recorded before that one loan began.
spec fn is_seen_to_work(db: State, patch: PatchId, version: Str) -> Bool {
  any number: Int {
    tried_in(db, number, patch, version) is some(loan)
      and loan.stage is :on_loan | :returned
      and db.results.row(number)?.outcome is some(:passed)
      and every other: Int {
        if tried_in(db, other, patch, version) is not none and db.results.row(other) is some(it) {
          it.outcome is not :failed or it.day < loan.span.first
        }
      }
  }
}

// This leaves out which of the three that have no pass or failure it says.
spec fn is_true_row(db: State, patch: PatchId, row: Row) -> Bool {
  row.is_needed == needs(db, patch, row.version)
    and if db.exclusions.row(patch.on(row.version)) is not none {
      row.standing is :left_out(_, _)
    } else if has_standing_failure(db, patch, row.version) {
      row.standing is :failed
    } else if has_pass(db, patch, row.version) {
      row.standing is :passed
    } else {
      row.standing is :awaiting_result | :booked | :not_tried
    }
}

proof fn trials_show_each_failure(db: State, patch: PatchId, tried: [Trial], version: Str) {
  require are_trials(db, patch, tried)

  claim failure_stands(tried, version) == has_standing_failure(db, patch, version)
}

proof fn the_latest_pass_answers_all(db: State, patch: PatchId, tried: [Trial], version: Str) {
  require are_trials(db, patch, tried) and db.has_results_only_for_loans()
  require has_pass(db, patch, version) and not has_standing_failure(db, patch, version)

  claim is_seen_to_work(db, patch, version)

  passes = tried.filter(it => it.booking.needs == version and it.recorded?.outcome is some(:passed))
  prove passes.max_by(it => it.booking.span.first) is some(latest)
    and not has_pass_after(db, patch, version, latest.booking.span.first)
}

// Each result has the outcome and the day that it had, and the lab is otherwise as it was, apart
// from tables that say nothing of a rollout.
pub spec fn is_only_reworded(before: State, after: State) -> Bool {
  identical(after.bookings, before.bookings)
    and identical(after.devices, before.devices)
    and identical(after.offices, before.offices)
    and identical(after.exclusions, before.exclusions)
    and every number: Int {
      after.results.row(number)?.outcome == before.results.row(number)?.outcome
        and after.results.row(number)?.day == before.results.row(number)?.day
    }
}

pub proof fn rewording_keeps_readiness(before: State, after: State, patch: PatchId, today: Day) {
  require before.is_well_filed() and is_only_reworded(before, after)

  claim if readiness(before, patch, today) returns was {
    if readiness(after, patch, today) returns now { now == was }
  }

  prove every version: Text {
    needs(after, patch, version) == needs(before, patch, version)
      and has_pass(after, patch, version) == has_pass(before, patch, version)
      and has_standing_failure(after, patch, version)
        == has_standing_failure(before, patch, version)
  }
}
