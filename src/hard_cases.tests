// The tests of drawn histories would pass if nothing happened in them, so these check that it does.
import random
import ./drawn_steps { History }
import ./outcome { Outcome }
import ./plain_changes { hears_of_failure, is_newly_held, saved_by }
import ./plain_lab { PlainLab, Step, saved_days }
import ./plain_patches {
  has_standing_failure, listed_patches, named_at_review, readiness_of, rows_of,
}
import ./records

// A step, with the lab as it `was` before it, and as it is after.
data Turn { step: Step, is_allowed: Bool, was: PlainLab, plain: PlainLab }

// Plays this many histories, and returns those of the `wanted` cases that no turn of them reaches.
fn unreached(
  history: History,
  wanted: [Text],
  seeds: Int = 4,
  note_cases: fn(edit Set<Text>, Turn),
) -> List<Text> {
  var reached = Set<Text>()
  for seed in 0..seeds {
    var rng = random.new(seed), plain = PlainLab {}
    for _ in 0..history.length {
      (step, was) = (history.draw_step(edit rng, plain), copy plain)
      is_allowed = plain.take_step(step)
      note_cases(edit reached, Turn { step, is_allowed, was, plain })
    }
  }

  wanted.filter(it => not reached.has(it))
}

test "drawn histories reach the hard cases" {
  wanted: List<Text> = [
    "moved waiting", "moved confirmed", "not back", "wrong version", "stuck patch",
    "waiting spoils", "waiting last", "confirmed spoils", "confirmed last", "held by a day",
    "held by a count", "held by a change", "disabled", "warned at once", "outlasted",
    "back too late",
  ]

  statuses = records.Status.all.map(it => Text(it.name))
  expect unreached(:everyday, wanted + statuses, note_everyday_cases) == []
}

fn note_everyday_cases(edit reached: Set<Text>, turn: Turn) {
  Turn { step, is_allowed, was, plain } = turn
  if is_allowed and step is :book(_, _, _) | :change(_, _, _, _) {
    if plain.warning(saved_by(step, plain)) is not none { reached.add("warned at once") }
  }

  if is_allowed and step is :change(_, number, plan, _) {
    moved = plain.booking(number)
    if moved.is_permanent and plan.tag != was.booking(number).tag {
      reached.add("moved {moved.stage.name}")
    }
  }

  if step is :disable_and_enable(who) and not was.uncollected(who).is_empty() {
    reached.add("disabled")
  }

  for booking in plain.bookings {
    reached.add(plain.status(booking).name)
    if is_newly_held(booking, was, plain) {
      reached.add(match step {
        :next_day => "held by a day"
        :count_machines(_) => "held by a count"
        else => "held by a change"
      })
    }

    if plain.warning(booking) is some(:outlasted) { reached.add("outlasted") }
    if plain.warning(booking) is some(:displaced) { reached.add("back too late") }
    if plain.warning(booking) is some(:not_back(_)) { reached.add("not back") }
    if plain.warning(booking) is some(:wrong_version(_)) { reached.add("wrong version") }
    if plain.warning(booking) is some(:stuck_patch(_)) { reached.add("stuck patch") }
    for concern in plain.request(booking) else [] {
      reached.add("{booking.stage.name} {if concern is :spoils(_) { "spoils" } else { "last" }}")
    }
  }
}

test "drawn trials reach the hard cases" {
  wanted: List<Text> = [
    "told confirmed", "told on_loan", "named", "answered", "outweighed", "is ready", "is failed",
    "is not_ready", "left_out", "failed", "passed", "awaiting_result", "booked", "not_tried",
    "reworded",
  ]

  expect unreached(:trials, wanted, note_trial_cases) == []
}

fn note_trial_cases(edit reached: Set<Text>, turn: Turn) {
  Turn { step, is_allowed, was, plain } = turn
  if is_allowed and step is :report(_, number, _, _) {
    is_backdated = plain.results.any(it => it.number == number and it.day < plain.today)
    if is_backdated { reached.add("reworded") }
  }

  for booking in plain.bookings {
    if hears_of_failure(booking, step, was, plain) { reached.add("told {booking.stage.name}") }
    if not named_at_review(plain, booking).is_empty() { reached.add("named") }
    stands = has_standing_failure(plain, booking.patch, booking.needs)
    if plain.outcome(booking.number) == Outcome.failed and not stands { reached.add("answered") }
    if plain.outcome(booking.number) == Outcome.passed and stands { reached.add("outweighed") }
  }

  for patch in listed_patches(plain) {
    reached.add("is {readiness_of(plain, patch).name}")
    for row in rows_of(plain, patch) { reached.add(row.standing.name) }
  }
}

test "drawn holidays reach the hard cases" {
  wanted: List<Text> = [
    "add_holiday true", "add_holiday false", "remove_holiday true", "remove_holiday false",
    "warned", "cut short", "in full", "confirmed confirmed", "confirmed waiting", "waiting waiting",
    "on_loan on_loan",
  ]

  expect unreached(:holidays, wanted, seeds: 8, note_holiday_cases) == []
}

fn note_holiday_cases(edit reached: Set<Text>, turn: Turn) {
  Turn { step, is_allowed, was, plain } = turn
  if step is not :add_holiday(_) | :remove_holiday(_) { return }
  reached.add("{step.name} {is_allowed}")
  for booking in plain.bookings {
    earlier = was.booking(booking.number)
    if plain.warning(booking) != was.warning(earlier) { reached.add("warned") }
    if booking == earlier { continue }
    reached.add(if booking.span.was_cut_short { "cut short" } else { "in full" })
    reached.add("{booking.stage.name} {plain.status(booking).name}")
  }
}

test "drawn short periods reach the hard cases" {
  wanted: List<Text> = [
    "short confirmed",
    "short on_loan",
    "short returned",
    "ended by cancel",
    "ended by check_in",
    "ended by check_out",
    "ended by remove_holiday",
    "ended by next_day",
    "freed confirmed",
    "freed on_loan",
    "freed returned",
    "short after change",
    "short after set_return",
  ]

  expect unreached(:tight, wanted, seeds: 32, note_tight_cases) == []
}

fn note_tight_cases(edit reached: Set<Text>, turn: Turn) {
  Turn { step, was, plain, .. } = turn
  for earlier in was.bookings {
    booking = plain.booking(earlier.number)
    if plain.is_listed_as_short(booking) { reached.add("short {booking.stage.name}") }
    if booking.span.was_cut_short and booking.revision > earlier.revision {
      reached.add("short after {step.name}")
    }

    if plain.days_held(booking) != saved_days(booking.span) {
      reached.add("freed {booking.stage.name}")
    }

    if was.is_listed_as_short(earlier) and not plain.is_listed_as_short(booking) {
      reached.add("ended by {step.name}")
    }
  }
}
