// Whether a patch is ready for the offices, going by the bookings that were made to try it.
import fields
import extra/text_order
import ../share/days { Day }
import ./access
import ./account { name_of }
import ./booking { Booking }
import ./equipment { PatchId }
import ./outcome { TestResult }
import ./state { State }

// A booking of a patch, and its result if it has one.
pub data Trial { booking: Booking, recorded: TestResult? }

// These leave out the bookings that were canceled or declined.
pub fn trials(db: State, patch: PatchId) -> List<Trial> {
  alike = db.bookings.all_with_key(it => it.patch, (patch.name_key, patch.installs)).values()
  own = alike.filter(it => db.device_of(it).model_id == patch.model_id)
  own.map(booking => Trial { booking, recorded: db.results.get(booking.number) })
}

// A loan's first day is the one on which it was collected.
pub fn failure_stands(trials: [Trial], version: Str) -> Bool {
  passes =
    trials.filter(it => it.booking.needs == version and it.recorded?.outcome is some(:passed))
  last_collected = passes.map(it => it.booking.span.first).max()
  trials.any(it => {
    it.booking.needs == version
      and it.recorded is some(failure)
      and failure.outcome is :failed
      and (last_collected is not some(day) or day <= failure.day)
  })
}

pub type Standing =
  | left_out(keeper: Text, reason: Text)
  | failed
  | passed
  | awaiting_result
  | booked
  | not_tried

fn standing(trials: [Trial], version: Str, today: Day) -> Standing {
  own = trials.filter(it => it.booking.needs == version)
  if failure_stands(trials, version) { return :failed }
  if own.any(it => it.recorded?.outcome is some(:passed)) { return :passed }
  if own.any(it => it.booking.was_collected() and it.recorded is none) { return :awaiting_result }
  if own.any(it => it.booking.is_upcoming(today)) { :booked } else { :not_tried }
}

// How a patch stands on one version.
pub data Row { key version: Text, standing: Standing, is_needed: Bool }

pub Row is fields.Fields

pub fn rows(db: State, patch: PatchId, today: Day) -> List<Row> {
  (tried, in_service) = (trials(db, patch), access.versions_in_service(db, patch.model_id))
  with_results = tried.filter(it => it.recorded is not none).map(it => Text(it.booking.needs))
  var versions = List<Text>()
  for version in in_service + with_results {
    if version != patch.installs and not versions.has(version) { versions.push(version) }
  }

  versions.sort_by(it => (text_order.sort_key(it), copy it))
  versions.map(version => match db.exclusions.get(patch.on(version)) {
    some(it) => Row {
      version,
      standing: :left_out(name_of(db, it.user_id), it.reason),
      is_needed: false,
    }
    none => Row {
      version,
      standing: standing(tried, version, today),
      is_needed: in_service.has(version),
    }
  })
}

pub type Readiness = ready | failed | not_ready

pub fn readiness(db: State, patch: PatchId, today: Day) -> Readiness {
  needed = rows(db, patch, today).filter(it => it.is_needed)
  if needed.any(it => it.standing is :failed) { return :failed }
  if not needed.is_empty() and needed.all(it => it.standing is :passed) {
    :ready
  } else {
    :not_ready
  }
}
