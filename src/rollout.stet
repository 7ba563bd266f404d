// Whether a patch is ready for the offices, going by the bookings that were made to try it.
part rollout_claims

import fields
import extra/text_order
import ../share/days { Day }
import ./access
import ./account { name_of }
import ./booking { Booking }
import ./equipment { PatchId }
import ./outcome { TestResult }
import ./state { State }

// A booking of a patch, and its result if it has one.
pub data Trial { booking: Booking, recorded: TestResult? }

// These leave out the bookings that were canceled or declined.
pub fn trials(db: State, patch: PatchId) -> List<Trial> {
  claim if db.is_well_filed() { are_trials(db, patch, result) }

  alike = db.bookings.all_with_key(it => it.patch, (patch.name_key, patch.installs)).values()
  own = alike.filter(it => db.device_of(it).model_id == patch.model_id)
  own.map(booking => Trial { booking, recorded: db.results.get(booking.number) })
}

// A loan's first day is the one on which it was collected.
pub fn failure_stands(trials: [Trial], version: Str) -> Bool {
  passes =
    trials.filter(it => it.booking.needs == version and it.recorded?.outcome is some(:passed))
  last_collected = passes.map(it => it.booking.span.first).max()
  trials.any(it => {
    it.booking.needs == version
      and it.recorded is some(failure)
      and failure.outcome is :failed
      and (last_collected is not some(day) or day <= failure.day)
  })
}

pub type Standing =
  | left_out(keeper: Text, reason: Text)
  | failed
  | passed
  | awaiting_result
  | booked
  | not_tried

fn standing(trials: [Trial], version: Str, today: Day) -> Standing {
  own = trials.filter(it => it.booking.needs == version)
  if failure_stands(trials, version) { return :failed }
  if own.any(it => it.recorded?.outcome is some(:passed)) { return :passed }
  if own.any(it => it.booking.was_collected() and it.recorded is none) { return :awaiting_result }
  if own.any(it => it.booking.is_upcoming(today)) { :booked } else { :not_tried }
}

// How a patch stands on one version.
pub data Row { key version: Text, standing: Standing, is_needed: Bool }

pub Row is fields.Fields

pub fn rows(db: State, patch: PatchId, today: Day) -> List<Row> {
  claim every version: Text {
    if needs(db, patch, version) {
      any row in result { row.version == version }
    }
  }

  claim if db.is_well_filed() {
    every row in result { is_true_row(db, patch, row) }
  }

  (tried, in_service) = (trials(db, patch), access.versions_in_service(db, patch.model_id))
  with_results = tried.filter(it => it.recorded is not none).map(it => Text(it.booking.needs))
  versions = in_order((in_service + with_results).filter(it => it != patch.installs))
  versions.map(version => row(db, patch, tried, version, in_service.has(version), today))
}

// Each comes once, and 5.9 comes before 5.10.
fn in_order(versions: [Text]) -> List<Text> {
  claim every version: Text { result.has(version) == versions.has(version) }

  var distinct = List<Text>()
  for done, version in versions {
    invariant every it: Text { distinct.has(it) == versions[..done].has(it) }

    if not distinct.has(version) { distinct.push(version) }
  }

  distinct.sorted_by(it => (text_order.sort_key(it), copy it))
}

fn row(
  db: State,
  patch: PatchId,
  tried: [Trial],
  version: Str,
  is_in_service: Bool,
  today: Day,
) -> Row {
  claim result.version == version
  claim if are_trials(db, patch, tried)
      and version != patch.installs
      and is_in_service == access.is_in_service(db, patch.model_id, version) {
    is_true_row(db, patch, result)
  } by {
    trials_show_each_failure(db, patch, tried, version)
  }

  if db.exclusions.get(patch.on(version)) is some(it) {
    return Row {
      version,
      standing: :left_out(name_of(db, it.user_id), it.reason),
      is_needed: false,
    }
  }

  Row { version, standing: standing(tried, version, today), is_needed: is_in_service }
}

pub type Readiness = ready | failed | not_ready

pub fn readiness(db: State, patch: PatchId, today: Day) -> Readiness {
  claim if db.is_well_filed() {
    (result is :failed) == any version: Text {
      needs(db, patch, version) and has_standing_failure(db, patch, version)
    }
  }

  claim if db.is_well_filed() {
    (result is :ready)
      == (any version: Text { needs(db, patch, version) } and every version: Text {
        if needs(db, patch, version) {
          has_pass(db, patch, version) and not has_standing_failure(db, patch, version)
        }
      })
  }

  claim if result is :ready and db.is_well_filed() and db.has_results_only_for_loans() {
    every version: Text {
      if needs(db, patch, version) { is_seen_to_work(db, patch, version) }
    }
  } by {
    prove every version: Text {
      if needs(db, patch, version) { is_seen_to_work(db, patch, version) }
    } by {
      the_latest_pass_answers_all(db, patch, trials(db, patch), version)
    }
  }

  needed = rows(db, patch, today).filter(it => it.is_needed)
  if needed.any(it => it.standing is :failed) { return :failed }
  if not needed.is_empty() and needed.all(it => it.standing is :passed) {
    :ready
  } else {
    :not_ready
  }
}
