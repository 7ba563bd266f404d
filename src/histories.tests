// Plays long drawn histories on the server and on plain_lab.tests, and compares them at each step.
import calls { Seen }
import random { Rng }
import server/scenarios { TestClient, kill, start, wait }
import ../share/days { Day, date_of, march }
import ./account { joined, signed_in }
import ./agenda
import ./booking { Booking, Stage }
import ./bookings { Quote }
import ./catalog
import ./decisions { Request }
import ./desk { Reading }
import ./equipment { Condition, ModelDetails, Name, Patch, PatchId, Tag, Version }
import ./exclusions
import ./holidays
import ./inbox { Shown }
import ./main { play }
import ./outcome { Outcome }
import ./patches
import ./people { id_of }
import ./plain_lab { Person, PlainLab, PlainResult, Step, plan_for }
import ./plain_patches {
  has_standing_failure, listed_patches, named_at_review, readiness_of, rows_of, same_patch,
}
import ./plans { Plan }
import ./records
import ./rollout { Row }
import ./test_lab { Lab, inbox_of, latitude, open_lab, pass_days }
import ./warnings

with scenarios

test "the server agrees with a plain lab at each step of a long history" (seed: u32) {
  set_time_limit(5m)
  compare_history(seed, history_length, (rng, plain) => draw_step(edit rng, plain))
}

test "they also agree in a history that's mostly trials of a few patches" (seed: u32) {
  set_time_limit(5m)
  compare_history(seed, trials_length, (rng, plain) => draw_trial_step(edit rng, plain))
}

test "they also agree in a history in which holidays come and go" (seed: u32) {
  set_time_limit(5m)
  compare_history(seed, holidays_length, (rng, plain) => draw_holiday_step(edit rng, plain))
}

test "they also agree in a history in which holidays keep cutting restore periods short" (
  seed: u32,
) {
  set_time_limit(5m)
  compare_history(seed, tight_length, (rng, plain) => draw_tight_step(edit rng, plain))
}

fn compare_history(seed: u32, length: Int, draw: concurrent fn(edit Rng, PlainLab) -> Step) {
  play(() => {
    var lab = open_lab()
    var people: List<TestClient> = [joined("ann"), joined("bo"), lab.keeper]
    var rng = random.new(seed), plain = PlainLab {}
    for _ in 0..length {
      (step, was) = (draw(edit rng, plain), copy plain)
      last_read = people.map(it => copy inbox_of(it).first()?.id else "")
      (quote, is_allowed) = (quote_for(people, step), plain.take_step(step))
      if step is :book(_, _, _) | :change(_, _, _, _) { expect (quote is not none) == is_allowed }
      if quote is some(shown) {
        saved = saved_by(step, plain)
        expect shown.warning == warning_text(plain, saved)
        expect shown.has_failed == has_standing_failure(plain, saved.patch, saved.needs)
      }

      if step is :set_restore_days(_) {
        expect lab.model() == ModelDetails { ..latitude, restore_days: was.restore_days }
      }

      expect is_accepted(lab, people, was, step) == is_allowed

      // A session lasts 30 days, or until its account is disabled, and a history may be longer.
      if step is :disable_and_enable(_) or (step is :next_day and plain.today % 14 == 0) {
        people = Person.all.map(who => signed_in(who.name))
        lab.keeper = people[Int(Person.kim)]
      }

      for who in Person.all {
        client = people[Int(who)]
        expect_same_bookings(client, who, plain)
        arrived = inbox_of(client).filter(it => it.id > last_read[Int(who)])
        expect_told(arrived, who, step, is_allowed, was, plain)
      }

      expect_same_versions(people[0], plain, plain.today + rng.below(20))
      expect_same_whereabouts(people[0], plain)
      expect_same_patches(lab, people[0], plain)
      expect_same_short_periods(lab, plain)
    }
  })
}

const history_length = 200
const trials_length = 120
const holidays_length = 150
const tight_length = 120

// The plain lab could share a mistake with the server. This doesn't ask how warnings are worked
// out, but plays on from each step to see what really happens.
test "if all goes as booked, whoever has no warning gets their device on their days" (seed: u32) {
  set_time_limit(5m)
  var rng = random.new(seed), plain = PlainLab {}
  for _ in 0..history_length {
    _ = plain.take_step(draw_step(edit rng, plain))
    ending = played_out(plain)
    for booking in plain.bookings {
      if booking.stage is not :confirmed or plain.status(booking) is :missed { continue }
      (warning, loan) = (plain.warning(booking), ending.booking(booking.number))
      if warning is some(:stuck_patch(_)) { expect loan.stage is :confirmed }  // no false alarm
      if warning is not none { continue }
      expect (loan.stage, loan.span.first, loan.span.last)
        == (Stage.returned, max(booking.span.first, plain.today), booking.span.last)
    }
  }
}

// Everyone comes for their device as soon as they may, and returns it as they promised. An overdue
// one comes back at once. The keeper approves what a confirmed patch has come to need, and no more.
fn played_out(take lab: PlainLab) -> PlainLab {
  last_day = lab.bookings.map(it => it.span.last).max() else lab.today
  for day in lab.today..=max(last_day, lab.today) {
    for booking in lab.bookings.filter(it => it.stage is :confirmed | :on_loan) {
      if booking.stage is :confirmed and booking.span.first <= day <= booking.span.last {
        _ = lab.take_step(:approve(booking.number))
        _ = lab.take_step(:check_out(booking.number))
      }

      if booking.span.last <= day {
        _ = lab.take_step(:check_in(booking.number, booking.version_due_back(), :working))
      }
    }

    _ = lab.take_step(:next_day)
  }

  lab
}

// Nor does this, which only counts working days. It leaves out the two steps that NOTES.md doesn't
// have a period counted again for: a new restore time, and a holiday after a check-in with no
// shortage.
test "whoever has no warning gets a device that has had its working days" (seed: u32) {
  var rng = random.new(seed), plain = PlainLab {}
  for _ in 0..tight_length {
    step = draw_tight_step(edit rng, plain)
    is_uncounted = step is :add_holiday(day)
      and plain.bookings.any(
        it => it.stage is :returned and not it.span.is_cut_short and day <= it.span.restored
      )
    if is_uncounted or step is :set_restore_days(_) { continue }
    _ = plain.take_step(step)
    for booking in plain.bookings.filter(it => plain.is_awaited(it) and plain.warning(it) is none) {
      start = max(booking.span.first, plain.today)
      for earlier in plain.bookings.filter(it => it.tag == booking.tag and it.span.last < start) {
        if not earlier.was_collected() and not plain.is_awaited(earlier) { continue }
        var working_days = 0
        for day in earlier.span.last + 1..start {
          if date_of(day).weekday() <= 5 and not plain.holidays.has(day) { working_days += 1 }
        }

        expect working_days >= 2
      }
    }
  }
}

// Only the device's being late or broken, or taking longer to restore, may get in the way.
test "no holiday stops a tester from keeping their own days, or giving some up" (seed: u32) {
  var rng = random.new(seed), plain = PlainLab {}
  for _ in 0..tight_length {
    step = draw_tight_step(edit rng, plain)
    if step is not :set_restore_days(_) { _ = plain.take_step(step) }
    for booking in plain.bookings.filter(it => plain.is_awaited(it)) {
      if plain.warning(booking) is some(:not_back(_) | :out_of_service) { continue }
      start = max(booking.span.first, plain.today)
      first = start + rng.below(booking.span.last - start + 1)
      last = first + rng.below(booking.span.last - first + 1)
      patch = Patch { name: "Another", installs: "V9" }
      plan = Plan { ..plan_for(booking, booking.tag, first, last), patch }
      needs = plain.version_on(booking.tag, first, ignoring: booking.number)
      var tried = copy plain
      if booking.tester_id == "kim"
          and plain.bookings.any(it => it.tester_id == "kim" and plain.is_late(it)) {
        continue
      }

      expect tried.take_step(:change(:kim, booking.number, plan, needs))
    }
  }
}

// This one asks only where each device was as a day ended.
test "nobody is a no-show for a device that someone else still had" (seed: u32) {
  var rng = random.new(seed), plain = PlainLab {}
  for _ in 0..history_length {
    was = copy plain
    _ = plain.take_step(draw_step(edit rng, plain))
    for earlier in was.bookings.filter(it => was.is_awaited(it)) {
      booking = plain.booking(earlier.number)
      is_out = was.bookings.any(it => it.tag == booking.tag and it.stage is :on_loan)
      if plain.status(booking) is :missed { expect not is_out }
      if plain.warning(booking) is some(:outlasted) { expect is_out }
    }
  }
}

// The tests above would pass on histories in which nothing happens.
test "drawn histories reach the hard cases" {
  var reached = Set<Text>()
  for seed in 0..4 {
    var rng = random.new(seed), plain = PlainLab {}
    for _ in 0..history_length {
      (step, was) = (draw_step(edit rng, plain), copy plain)
      is_allowed = plain.take_step(step)
      if is_allowed and step is :book(_, _, _) | :change(_, _, _, _) {
        if plain.warning(saved_by(step, plain)) is not none { reached.add("warned at once") }
      }

      if is_allowed and step is :change(_, number, plan, _) {
        moved = plain.booking(number)
        if moved.is_permanent and plan.tag != was.booking(number).tag {
          reached.add("moved {moved.stage.name}")
        }
      }

      if step is :disable_and_enable(who) and not was.uncollected(who).is_empty() {
        reached.add("disabled")
      }

      for booking in plain.bookings {
        reached.add(plain.status(booking).name)
        if is_newly_held(booking, was, plain) {
          reached.add(match step {
            :next_day => "held by a day"
            :count_machines(_) => "held by a count"
            else => "held by a change"
          })
        }

        if plain.warning(booking) is some(:outlasted) { reached.add("outlasted") }
        if plain.warning(booking) is some(:displaced) { reached.add("back too late") }
        if plain.warning(booking) is some(:not_back(_)) { reached.add("not back") }
        if plain.warning(booking) is some(:wrong_version(_)) { reached.add("wrong version") }
        if plain.warning(booking) is some(:stuck_patch(_)) { reached.add("stuck patch") }
        for concern in plain.request(booking) else [] {
          reached.add(
            "{booking.stage.name} {if concern is :spoils(_) { "spoils" } else { "last" }}"
          )
        }
      }
    }
  }

  wanted: List<Text> = [
    "moved waiting", "moved confirmed", "not back", "wrong version", "stuck patch",
    "waiting spoils", "waiting last", "confirmed spoils", "confirmed last", "held by a day",
    "held by a count", "held by a change", "disabled", "warned at once", "outlasted",
    "back too late",
  ]

  expect (wanted + records.Status.all.map(it => Text(it.name)))
    .filter(it => not reached.has(it))
    .is_empty()
}

test "drawn trials reach the hard cases" {
  var reached = Set<Text>()
  for seed in 0..4 {
    var rng = random.new(seed), plain = PlainLab {}
    for _ in 0..trials_length {
      (step, was) = (draw_trial_step(edit rng, plain), copy plain)
      if plain.take_step(step) and step is :report(_, number, _, _) {
        is_backdated = plain.results.any(it => it.number == number and it.day < plain.today)
        if is_backdated { reached.add("reworded") }
      }

      for booking in plain.bookings {
        if hears_of_failure(booking, step, was, plain) { reached.add("told {booking.stage.name}") }
        if not named_at_review(plain, booking).is_empty() { reached.add("named") }
        stands = has_standing_failure(plain, booking.patch, booking.needs)
        if plain.outcome(booking.number) == Outcome.failed and not stands {
          reached.add("answered")
        }

        if plain.outcome(booking.number) == Outcome.passed and stands { reached.add("outweighed") }
      }

      for patch in listed_patches(plain) {
        reached.add("is {readiness_of(plain, patch).name}")
        for row in rows_of(plain, patch) { reached.add(row.standing.name) }
      }
    }
  }

  wanted: List<Text> = [
    "told confirmed", "told on_loan", "named", "answered", "outweighed", "is ready", "is failed",
    "is not_ready", "left_out", "failed", "passed", "awaiting_result", "booked", "not_tried",
    "reworded",
  ]

  expect wanted.filter(it => not reached.has(it)) == []
}

test "drawn holidays reach the hard cases" {
  var reached = Set<Text>()
  for seed in 0..8 {
    var rng = random.new(seed), plain = PlainLab {}
    for _ in 0..holidays_length {
      (step, was) = (draw_holiday_step(edit rng, plain), copy plain)
      is_allowed = plain.take_step(step)
      if step is not :add_holiday(_) | :remove_holiday(_) { continue }
      reached.add("{step.name} {is_allowed}")
      for booking in plain.bookings {
        earlier = was.booking(booking.number)
        if plain.warning(booking) != was.warning(earlier) { reached.add("warned") }
        if booking == earlier { continue }
        reached.add(if booking.span.is_cut_short { "cut short" } else { "in full" })
        reached.add("{booking.stage.name} {plain.status(booking).name}")
      }
    }
  }

  wanted: List<Text> = [
    "add_holiday true", "add_holiday false", "remove_holiday true", "remove_holiday false",
    "warned", "cut short", "in full", "confirmed confirmed", "confirmed waiting", "waiting waiting",
    "on_loan on_loan",
  ]

  expect wanted.filter(it => not reached.has(it)) == []
}

test "drawn short periods reach the hard cases" {
  var reached = Set<Text>()
  for seed in 0..32 {
    var rng = random.new(seed), plain = PlainLab {}
    for _ in 0..tight_length {
      (step, was) = (draw_tight_step(edit rng, plain), copy plain)
      _ = plain.take_step(step)
      for earlier in was.bookings {
        booking = plain.booking(earlier.number)
        if plain.is_listed_as_short(booking) { reached.add("short {booking.stage.name}") }
        if booking.span.is_cut_short and booking.revision > earlier.revision {
          reached.add("short after {step.name}")
        }

        if plain.held_by(booking) != booking.span { reached.add("freed {booking.stage.name}") }
        if was.is_listed_as_short(earlier) and not plain.is_listed_as_short(booking) {
          reached.add("ended by {step.name}")
        }
      }
    }
  }

  wanted: List<Text> = [
    "short confirmed",
    "short on_loan",
    "short returned",
    "ended by cancel",
    "ended by check_in",
    "ended by check_out",
    "ended by remove_holiday",
    "ended by next_day",
    "freed confirmed",
    "freed on_loan",
    "freed returned",
    "short after change",
    "short after set_return",
  ]

  expect wanted.filter(it => not reached.has(it)) == []
}

const versions: List<Version> = ["V1", "V2", "V3"]

// Most steps are ones that someone might really take, so that the lab gets busy. The rest are taken
// by anyone, on any booking.
fn draw_step(edit rng: Rng, lab: PlainLab) -> Step {
  roll = rng.below(100)
  (anyone, version) = (Person.all[rng.below(3)], versions[rng.below(3)])
  condition: Condition = if rng.below(6) == 0 { :in_repair } else { :working }
  if roll < 26 or lab.bookings.is_empty() {
    plan = draw_plan(edit rng, lab)
    return :book(anyone, plan, draw_needs(edit rng, lab, plan, 0))
  }

  booking = draw_booking(edit rng, lab, it => match roll {
    26..=35 => it.stage is :waiting | :confirmed | :displaced
    36..=41 => lab.warning(it) is not none
    42..=44 => it.stage.is_open
    45..=47 => it.stage is :on_loan
    48..=56 => lab.request(it) is not none
    57..=68 => lab.status(it) is :due_out
    else => it.stage is :on_loan
  })

  number = booking.number
  owner = Person.from_name(booking.tester_id) else panic("it's one of the three")
  who = if rng.below(4) == 0 { anyone } else { owner }
  match roll {
    26..=35 => {
      plan = draw_plan(edit rng, lab)
      :change(who, number, plan, draw_needs(edit rng, lab, plan, number))
    }
    36..=41 => {
      offer = copy lab.substitutes(booking).first() else lab.as_it_is(booking) else return :next_day
      :change(who, number, offer.plan, offer.needs)
    }
    42..=44 => :cancel(who, number)
    45..=47 => :set_return(who, number, lab.today + rng.below(5) - 1)
    48..=55 => :approve(number)
    56 => :decline(number)
    57..=68 => :check_out(number)
    69..=72 => :check_in(number, booking.version_due_back(), :working)
    73..=74 => :check_in(number, version, condition)
    75..=78 => :record(lab.devices[rng.below(3)].tag, version, condition)
    79..=81 => :count_machines(versions.filter(_ => rng.below(4) > 0).map(it => Text(it)))
    82 => :set_restore_days(1 + rng.below(3))
    83 => :restart
    84 => :disable_and_enable(if anyone is :ann { :ann } else { :bo })
    else => :next_day
  }
}

const spellings: List<Name> = ["Patch", " patch ", "PATCH", "Other"]

// Short loans of one or two patches, so that their results meet. A fifth of the steps are as above.
fn draw_trial_step(edit rng: Rng, lab: PlainLab) -> Step {
  roll = rng.below(100)
  (patch, version) =
    (Patch { name: spellings[rng.below(4)], installs: "V3" }, versions[rng.below(2)])
  anyone = Person.all[rng.below(3)]
  if lab.in_service.is_empty() { return :count_machines(["V1", "V2"]) }
  if roll < 22 or lab.bookings.is_empty() {
    day = date_of(lab.today + rng.below(4) / 3)
    plan = Plan {
      ..draw_plan(edit rng, lab),
      first_day: day,
      last_day: day,
      patch,
      is_permanent: roll < 2,
    }

    return :book(anyone, plan, draw_needs(edit rng, lab, plan, 0))
  }

  booking = draw_booking(edit rng, lab, it => match roll {
    22..=34 => lab.status(it) is :due_out
    35..=45 => it.stage is :on_loan
    else => it.stage is :on_loan | :returned
  })

  owner = Person.from_name(booking.tester_id) else panic("it's one of the three")
  outcome = [Outcome.passed, :passed, :failed, :failed, :not_tested][rng.below(5)]
  match roll {
    22..=34 => :check_out(booking.number)
    35..=45 => :check_in(booking.number, booking.needs, :working)
    46 => :report(owner, booking.number, outcome, " ")
    47..=51 => :report(anyone, booking.number, outcome, "Noted")
    52..=63 => :report(owner, booking.number, outcome, "Noted")
    64..=65 => :leave_out(patch, version)
    66..=68 => :put_back(patch, version)
    69..=79 => :next_day
    else => draw_step(edit rng, lab)
  }
}

// A sixth of the steps add or remove a holiday in the next few days.
fn draw_holiday_step(edit rng: Rng, lab: PlainLab) -> Step {
  day = lab.today + rng.below(8)
  match rng.below(12) {
    0 => :add_holiday(day)
    1 => if lab.holidays.has(day) or day == lab.today {
      :remove_holiday(day)
    } else {
      :add_holiday(day)
    }
    else => draw_step(edit rng, lab)
  }
}

// Short bookings follow closely on each other, and holidays fall between them. A device that's due
// out or back usually goes, or comes. A tenth of the other steps are as in a long history.
fn draw_tight_step(edit rng: Rng, lab: PlainLab) -> Step {
  for due in lab.bookings {
    is_due_back = due.stage is :on_loan and due.span.last <= lab.today
    if lab.status(due) is :due_out and rng.below(4) == 0 { return :check_out(due.number) }
    if due.stage is :on_loan and due.span.is_cut_short and rng.below(12) == 0 {
      return :set_return(:kim, due.number, due.span.last - rng.below(2))
    }

    if is_due_back and rng.below(if is_followed(due, lab) { 3 } else { 8 }) == 0 {
      return :check_in(due.number, due.needs, :working)
    }
  }

  (roll, anyone) = (rng.below(100), Person.all[rng.below(3)])
  if roll < 8 or lab.bookings.is_empty() {
    plan = draw_short_plan(edit rng, lab.devices[rng.below(2)].tag, lab.today)
    return :book(anyone, plan, draw_needs(edit rng, lab, plan, 0))
  }

  booking = draw_booking(edit rng, lab, it => match roll {
    8..=29 => is_near(it, lab) and not is_followed(it, lab)
    30..=47 => is_near(it, lab) and is_followed(it, lab) and not it.span.is_cut_short
    48..=52 => it.stage is :on_loan
    53..=55 => lab.warning(it) is some(:unrestored)
    else => (it.span.is_cut_short and it.is_reserved()) or lab.warning(it) is not none
  })

  (number, span) = (booking.number, booking.span)
  match roll {
    8..=29 => {
      plan = draw_short_plan(edit rng, booking.tag, span.restored + 1 + rng.below(4) / 3)
      :book(anyone, plan, draw_needs(edit rng, lab, plan, 0))
    }
    30..=47 => :add_holiday(span.last + 1 + rng.below(span.restored - span.last + 1))
    48..=52 => :set_return(:kim, number, span.last + rng.below(4) - 2)
    53..=57 => :cancel(:kim, number)
    58..=64 => {
      (first, last) = (span.first + [-1, 0, 0, 1][rng.below(4)], span.last + rng.below(3) - 1)
      plan = plan_for(booking, booking.tag, min(first, last), last)
      :change(:kim, number, plan, draw_needs(edit rng, lab, plan, number))
    }
    65..=68 => :remove_holiday(lab.holidays.filter(it => it > lab.today).min() else lab.today)
    69..=70 => :set_restore_days(1 + rng.below(3))
    71..=89 => :next_day
    else => draw_step(edit rng, lab)
  }
}

fn is_near(booking: Booking, lab: PlainLab) -> Bool {
  booking.is_upcoming_or_out(lab.today) and booking.span.first <= lab.today + 1
}

fn is_followed(booking: Booking, lab: PlainLab) -> Bool {
  lab.bookings.any(it => {
    it.tag == booking.tag and it.is_reserved() and it.span.first == booking.span.restored + 1
  })
}

fn draw_short_plan(edit rng: Rng, tag: Tag, first: Day) -> Plan {
  Plan {
    tag,
    first_day: date_of(first),
    last_day: date_of(first + rng.below(2)),
    patch: Patch { name: "Patch", installs: "V3" },
    is_permanent: false,
  }
}

fn draw_booking(edit rng: Rng, lab: PlainLab, is_likely: fn(Booking) -> Bool) -> Booking {
  likely = lab.bookings.filter(is_likely)
  choices = if likely.is_empty() or rng.below(8) == 0 { copy lab.bookings } else { likely }
  choices[rng.below(choices.size)]
}

fn draw_plan(edit rng: Rng, lab: PlainLab) -> Plan {
  first = lab.today - 1 + rng.below(if rng.below(2) == 0 { 5 } else { 20 })
  Plan {
    tag: lab.devices[rng.below(3)].tag,
    first_day: date_of(first),
    last_day: date_of(first + rng.below(3)),
    patch: Patch { name: "Patch", installs: versions[rng.below(3)] },
    is_permanent: rng.below(3) > 0,
  }
}

// Now and then, it isn't what the device will be on.
fn draw_needs(edit rng: Rng, lab: PlainLab, plan: Plan, number: Int) -> Version {
  if rng.below(12) == 0 { return "V1" }
  lab.version_on(plan.tag, plan.first_day.day_number(), ignoring: number)
}

// What the page would ask the tester to confirm for this step, if it would ask at all.
fn quote_for(people: [TestClient], step: Step) -> Quote? {
  (asking, needs) = match step {
    :book(_, plan, version) => (Server.bookings.quote(plan, none), version)
    :change(_, number, plan, version) => (Server.bookings.quote(plan, number), version)
    else => return none
  }

  quote = people[Int(step.taken_by())].send(asking) catch _ { return none }
  if quote.needs == needs { quote } else { none }
}

// The booking that a step has just made or changed.
fn saved_by(step: Step, plain: PlainLab) -> Booking {
  plain.booking(if step is :change(_, number, _, _) { number } else { 1000 + plain.bookings.size })
}

// A refusal has to be one that the server meant, and not a broken rule or a panic.
fn is_accepted(lab: Lab, people: [TestClient], was: PlainLab, step: Step) -> Bool {
  send_step(lab, people, was, step) catch refusal {
    is_unlisted = step is :leave_out(patch, _) | :put_back(patch, _)
      and not listed_patches(was).any(it => same_patch(it, patch))
    expect if is_unlisted {
      refusal.kind is :not_found
    } else {
      refusal.kind is :invalid | :forbidden
    }

    return false
  }

  true
}

fn send_step(lab: Lab, people: [TestClient], was: PlainLab, step: Step) {
  keeper = lab.keeper
  match step {
    :book(who, plan, needs) => _ = people[Int(who)].send(Server.bookings.book(plan, needs))
    :change(who, number, plan, needs) =>
      people[Int(who)].send(Server.bookings.change(lab.seen(number), plan, needs))
    :cancel(who, number) => people[Int(who)].send(Server.bookings.cancel(lab.seen(number)))
    :set_return(who, number, day) =>
      people[Int(who)].send(Server.bookings.set_return(lab.seen(number), date_of(day)))
    :approve(number) => keeper.send(Server.decisions.approve(any_request(lab, number)))
    :decline(number) => keeper.send(Server.decisions.decline(any_request(lab, number), "No."))
    :check_out(number) => lab.check_out(number)
    :check_in(number, version, condition) =>
      keeper.send(Server.desk.check_in(lab.seen(number), Reading { version, condition }, ""))
    :record(tag, version, condition) => lab.record_state(tag, version, condition)
    :count_machines(in_service) =>
      lab.count_machines(versions.map(it => (it[..], in_service.count(other => other == it))))
    :set_restore_days(count) => lab.set_restore_days(count)
    :add_holiday(day) => lab.add_holiday(day - march(0))
    :remove_holiday(day) => lab.remove_holiday(day - march(0))
    :disable_and_enable(who) => {
      id = id_of(keeper, who.name)
      keeper.send(Server.people.disable(id, Seen.of(was.uncollected(who).size)))
      keeper.send(Server.people.enable(id))
    }
    :report(who, number, outcome, note) => lab.report(people[Int(who)], number, outcome, note)
    :leave_out(patch, version) => keeper.send(
      Server.exclusions.leave_out(
        PatchId(lab.model_id, patch),
        any_row(was, patch, version),
        "Retiring",
      )
    )
    :put_back(patch, version) => keeper.send(
      Server.exclusions.put_back(PatchId(lab.model_id, patch), any_row(was, patch, version))
    )
    :next_day => {
      pass_days(1)
      wait(3s)  // for the hourly job to notice
    }
    :restart => {
      kill()
      start([])
    }
  }
}

// If there's nothing to decide, this makes up a request, for the server to refuse.
fn any_request(lab: Lab, number: Int) -> Seen<Request> {
  record = lab.record(number)
  Seen.of(record.request else Request { booking: record.summary.seen, concerns: [] })
}

// The same goes for a version that has no row.
fn any_row(plain: PlainLab, patch: Patch, version: Str) -> Seen<Row> {
  made_up = Row { version, standing: :not_tried, is_needed: false }
  Seen.of(copy rows_of(plain, patch).first_where(it => it.version == version) else made_up)
}

fn expect_same_patches(lab: Lab, tester: TestClient, plain: PlainLab) {
  (shown, listed) = (copy tester.send(Server.patches.all())[0].patches, listed_patches(plain))
  expect shown.size == listed.size
  for patch in listed {
    found = shown.first_where(
      it => it.name == patch.name.trim() and it.id.installs == patch.installs
    ) else panic("{patch.name} isn't listed")
    page = tester.send(Server.patches.one(found.id))
    expect page.patch == found
    expect (page.rows, found.readiness) == (rows_of(plain, patch), readiness_of(plain, patch))
    own = plain.results.reversed().filter(it => same_patch(plain.booking(it.number).patch, patch))
    expect page.results.map(it => PlainResult {
      number: it.number,
      outcome: it.found.outcome,
      day: it.found.day,
    }) == own
  }

  for booking in plain.bookings.filter(it => plain.request(it) is not none) {
    named = lab.record(booking.number).stranded.map(it => "{it.name} {it.id.installs}")
    expect named.sorted()
      == named_at_review(plain, booking).map(it => "{it.name.trim()} {it.installs}").sorted()
  }
}

fn expect_same_bookings(client: TestClient, who: Person, plain: PlainLab) {
  mine = client.send(Server.records.mine())
  shown = (mine.open + mine.ended).sorted_by(it => it.number)
  expect shown.map(it => it.number)
    == plain.bookings.filter(it => it.tester_id == who.name).map(it => it.number)
  unrecorded = shown.filter(it => it.status is :returned and plain.outcome(it.number) is none)
  expect mine.to_record.sorted_by(it => it.number) == unrecorded
  for summary in shown {
    booking = plain.booking(summary.number)
    plan = plan_for(booking, booking.tag, booking.span.first, booking.span.last)
    span = if booking.stage is :returned { booking.span } else { plain.held_by(booking) }
    expect (summary.plan, summary.span, summary.needs, summary.status)
      == (plan, span, booking.needs, plain.status(booking))
    expect summary.warning == warning_text(plain, booking)
    if summary.warning is none and summary.status is not :waiting { continue }

    record = client.send(Server.records.one(summary.number))
    expect record.request?.concerns == plain.request(booking)
    if summary.warning is none { continue }
    expect record.substitutes == plain.substitutes(booking)
    expect record.as_it_is == plain.as_it_is(booking)
  }
}

fn expect_same_short_periods(lab: Lab, plain: PlainLab) {
  expect lab.keeper.send(Server.holidays.list()).cut_short.map(it => it.number).sorted()
    == plain.bookings.filter(it => plain.is_listed_as_short(it)).map(it => it.number)

  shown =
    lab.keeper.send(Server.agenda.for_today()).restoring.map(it => (it.number, it.span.restored))
  returned = plain.bookings.filter(it => it.stage is :returned)
  expect shown.sorted()
    == returned.map(it => (it.number, plain.held_by(it).restored)).filter(it => it.1 >= plain.today)
}

fn warning_text(plain: PlainLab, booking: Booking) -> Text? {
  plain.warning(booking).map(it => warnings.explain(it, booking))
}

// A borrower gets one message for each new warning, for a loan that has become overdue, for a
// confirmed patch that has a new reason to be approved, for anything that someone else has done to
// their booking or its result, apart from counting its restore period again, and for a failure of
// the patch that they're trying. They get no others.
fn expect_told(
  arrived: [Shown],
  who: Person,
  step: Step,
  is_allowed: Bool,
  was: PlainLab,
  plain: PlainLab,
) {
  expect arrived.all(it => plain.booking(it.booking).tester_id == who.name)
  held = plain.bookings.filter(it => it.tester_id == who.name and is_newly_held(it, was, plain))
  asked = arrived.filter(it => it.text.contains("must now approve"))
  expect asked.map(it => it.booking).sorted() == held.map(it => it.number)
  for message in asked {
    for concern in plain.request(plain.booking(message.booking)) else [] {
      expect message.text.contains(match concern {
        :spoils(number) => "spoil booking B{number}"
        :uses_last(version) => "last device on {version}"
      })
    }
  }

  for earlier in was.bookings.filter(it => it.tester_id == who.name) {
    booking = plain.booking(earlier.number)
    (warning, sent) =
      (warning_text(plain, booking), arrived.filter(it => it.booking == booking.number))
    is_new_warning = warning is not none and warning != warning_text(was, earlier)
    reasons = [
      is_new_warning,
      plain.is_late(booking) and not was.is_late(earlier),
      held.has(booking),
      booking.revision > earlier.revision
        and (step.taken_by() != who or step is :next_day)
        and step is not :add_holiday(_) | :remove_holiday(_) | :set_restore_days(_),
      step is :report(:kim, number, _, _)
        and number == booking.number
        and who is not :kim
        and is_allowed,
      hears_of_failure(booking, step, was, plain),
    ]

    expect sent.size == reasons.count(it => it)
    if is_new_warning and warning is some(text) { expect sent.any(it => it.text.starts_with(text)) }
    is_back = earlier.stage is :on_loan and booking.stage is :returned
    expect sent.any(it => it.text.contains("record your result"))
      == (is_back and who is not :kim and plain.outcome(booking.number) is none)
  }
}

fn hears_of_failure(booking: Booking, step: Step, was: PlainLab, plain: PlainLab) -> Bool {
  :report(recorder, number, _, _) = step else return false
  failed = plain.booking(number)
  plain.outcome(number) == Outcome.failed
    and was.outcome(number) != Outcome.failed
    and booking.number != number
    and same_patch(booking.patch, failed.patch)
    and booking.needs == failed.needs
    and (booking.stage is :on_loan or plain.is_awaited(booking))
    and booking.tester_id != recorder.name
}

// Whether it's confirmed, and needs approval for a reason that it didn't have a step ago.
fn is_newly_held(booking: Booking, was: PlainLab, plain: PlainLab) -> Bool {
  reasons = plain.request(booking) else return false
  if booking.stage is not :confirmed { return false }
  earlier = was.request(was.booking(booking.number)) else []
  reasons.any(it => not earlier.has(it))
}

fn expect_same_versions(client: TestClient, plain: PlainLab, day: Int) {
  listings = client.send(Server.catalog.search("", "", date_of(day), 1)).listings
  expect listings.map(it => it.version)
    == plain.devices.map(it => Text(plain.version_on(it.tag, day)))
}

// Today's square says that a device is out just when someone has it. If it came back today, it says
// that, with the version that it's really on.
fn expect_same_whereabouts(client: TestClient, plain: PlainLab) {
  for i, listing in client.send(Server.catalog.search("", "", none, 1)).listings {
    (square, own) = (listing.strip[0], plain.bookings.filter(it => it.tag == listing.tag))
    is_back = own.any(it => it.stage is :returned and it.span.last == plain.today)
    expect (square.use is :on_loan | :overdue) == own.any(it => it.stage is :on_loan)
    expect (square.use is :returned) == is_back
    expect listing.strip.all(it => (it.holiday is not none) == plain.holidays.has(it.day))
    expect listing.strip.all(
      it => (it.use is :free | :out_of_service) == plain.is_vacant(listing.tag, it.day)
    )
    if is_back { expect square.version == plain.devices[i].version }
  }
}
