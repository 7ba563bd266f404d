// What the plain lab's patch pages should say, written from NOTES.md and README.md with none of
// the server's logic.
import ./booking { Booking }
import ./equipment { Patch, Version }
import ./outcome { Outcome }
import ./plain_lab { PlainLab }
import ./rollout { Readiness, Row, Standing }
import ./test_lab { upgrade }

pub const all_versions: List<Version> = ["V1", "V2", "V3"]

// This is enough for the names that histories draw.
pub fn same_patch(a: Patch, b: Patch) -> Bool {
  a.installs == b.installs
    and a.name.replace(" ", "").lower_ascii() == b.name.replace(" ", "").lower_ascii()
}

pub fn listed_patches(lab: PlainLab) -> List<Patch> {
  var found: List<Patch> = [upgrade]
  for booking in lab.bookings {
    if booking.stage is :canceled | :declined { continue }
    if not found.any(it => same_patch(it, booking.patch)) { found.push(booking.patch) }
  }

  found
}

fn bookings_of(lab: PlainLab, patch: Patch, version: Str) -> List<Booking> {
  lab.bookings.filter(it => same_patch(it.patch, patch) and it.needs == version)
}

pub fn has_standing_failure(lab: PlainLab, patch: Patch, version: Str) -> Bool {
  own = bookings_of(lab, patch, version)
  for failure in lab.results {
    if failure.outcome is not :failed or not own.any(it => it.number == failure.number) { continue }
    is_answered =
      own.any(it => lab.outcome(it.number) == Outcome.passed and it.span.first > failure.day)
    if not is_answered { return true }
  }

  false
}

fn standing_of(lab: PlainLab, patch: Patch, version: Str) -> Standing {
  own = bookings_of(lab, patch, version)
  if lab.left_out.any(it => same_patch(it.0, patch) and it.1 == version) {
    :left_out("kim", "Retiring")
  } else if has_standing_failure(lab, patch, version) {
    :failed
  } else if own.any(it => lab.outcome(it.number) == Outcome.passed) {
    :passed
  } else if own.any(it => it.stage is :on_loan | :returned and lab.outcome(it.number) is none) {
    :awaiting_result
  } else if own.any(it => lab.is_awaited(it)) {
    :booked
  } else {
    :not_tried
  }
}

pub fn rows_of(lab: PlainLab, patch: Patch) -> List<Row> {
  var rows = List<Row>()
  for version in all_versions {
    is_run = lab.in_service.has(version)
    has_result = bookings_of(lab, patch, version).any(it => lab.outcome(it.number) is not none)
    if version == patch.installs or not (is_run or has_result) { continue }
    standing = standing_of(lab, patch, version)
    rows.push(Row { version, standing, is_needed: is_run and standing is not :left_out(_, _) })
  }

  rows
}

pub fn readiness_of(lab: PlainLab, patch: Patch) -> Readiness {
  needed = rows_of(lab, patch).filter(it => it.is_needed)
  if needed.any(it => has_standing_failure(lab, patch, it.version)) { return :failed }
  passed = needed.count(it => it.standing is :passed)
  if passed > 0 and passed == needed.size { :ready } else { :not_ready }
}

// The other patches that a keeper is told of, as they look at this booking.
pub fn named_at_review(lab: PlainLab, booking: Booking) -> List<Patch> {
  if lab.request(booking) is none or not lab.concerns(booking).has(:uses_last(booking.needs)) {
    return []
  }

  listed_patches(lab).filter(patch => {
    row = rows_of(lab, patch).first_where(it => it.version == booking.needs) else return false
    not same_patch(patch, booking.patch) and row.is_needed and row.standing is not :passed
  })
}
