// Draws the steps of a history, each to suit the plain lab as it then is.
import random { Rng }
import ../share/days { Day, date_of }
import ./booking { Booking }
import ./equipment { Condition, Name, Patch, Tag, Version }
import ./outcome { Outcome }
import ./plain_lab { Person, PlainLab, Step, plan_for }
import ./plain_patches { all_versions }
import ./plans { Plan }

pub table History | length: Int {
  everyday        | 200
  trials          | 120
  holidays        | 150
  tight           | 120
}

pub fn History.draw_step(self, edit rng: Rng, lab: PlainLab) -> Step {
  match self {
    :everyday => draw_everyday_step(edit rng, lab)
    :trials => draw_trial_step(edit rng, lab)
    :holidays => draw_holiday_step(edit rng, lab)
    :tight => draw_tight_step(edit rng, lab)
  }
}

// A move is a kind of step, and is drawn as often as its `share` of the total.
fn draw_move<Move: Copy>(edit rng: Rng, moves: [Move], share: fn(Move) -> Int) -> Move {
  var roll = rng.below(moves.sum(share))
  for move in moves {
    roll -= share(move)
    if roll < 0 { return move }
  }

  panic("the roll is below the total")
}

table EverydayMove   | share: Int {
  book               | 26
  change             | 10
  take_offer         | 6
  cancel             | 3
  set_return         | 3
  approve            | 8
  decline            | 1
  check_out          | 12
  check_in_as_due    | 4
  check_in_anyhow    | 2
  record             | 4
  count_machines     | 3
  set_restore_days   | 1
  restart            | 1
  disable_and_enable | 1
  next_day           | 15
}

// Most steps are ones that someone might really take, so that the lab gets busy. The rest are taken
// by anyone, on any booking.
fn draw_everyday_step(edit rng: Rng, lab: PlainLab) -> Step {
  move = draw_move(edit rng, EverydayMove.all, it => it.share)
  (anyone, version) = (Person.all[rng.below(3)], all_versions[rng.below(3)])
  condition: Condition = if rng.below(6) == 0 { :in_repair } else { :working }
  if move is :book or lab.bookings.is_empty() {
    plan = draw_plan(edit rng, lab)
    return :book(anyone, plan, draw_needs(edit rng, lab, plan, 0))
  }

  booking = draw_booking(edit rng, lab, it => match move {
    :change => it.stage is :waiting | :confirmed | :displaced
    :take_offer => lab.warning(it) is not none
    :cancel => it.stage.is_open
    :approve | :decline => lab.request(it) is not none
    :check_out => lab.status(it) is :due_out
    else => it.stage is :on_loan
  })

  number = booking.number
  owner = Person.from_name(booking.tester_id) else panic("it's one of the three")
  who = if rng.below(4) == 0 { anyone } else { owner }
  match move {
    :change => {
      plan = draw_plan(edit rng, lab)
      :change(who, number, plan, draw_needs(edit rng, lab, plan, number))
    }
    :take_offer => {
      offer = copy lab.substitutes(booking).first() else lab.as_it_is(booking) else return :next_day
      :change(who, number, offer.plan, offer.needs)
    }
    :cancel => :cancel(who, number)
    :set_return => :set_return(who, number, lab.today + rng.below(5) - 1)
    :approve => :approve(number)
    :decline => :decline(number)
    :check_out => :check_out(number)
    :check_in_as_due => :check_in(number, booking.version_due_back(), :working)
    :check_in_anyhow => :check_in(number, version, condition)
    :record => :record(lab.devices[rng.below(3)].tag, version, condition)
    :count_machines =>
      :count_machines(all_versions.filter(_ => rng.below(4) > 0).map(it => Text(it)))
    :set_restore_days => :set_restore_days(1 + rng.below(3))
    :restart => :restart
    :disable_and_enable => :disable_and_enable(if anyone is :ann { :ann } else { :bo })
    :next_day => :next_day
    :book => never
  }
}

table TrialMove    | share: Int {
  book_for_good    | 2
  book             | 20
  check_out        | 13
  check_in         | 11
  report_blank     | 1
  report_by_anyone | 5
  report           | 12
  leave_out        | 2
  put_back         | 3
  next_day         | 11
  everyday         | 20
}

const spellings: List<Name> = ["Patch", " patch ", "PATCH", "Other"]

// Short loans of one or two patches, so that their results meet. A fifth are everyday steps.
fn draw_trial_step(edit rng: Rng, lab: PlainLab) -> Step {
  move = draw_move(edit rng, TrialMove.all, it => it.share)
  (patch, version) =
    (Patch { name: spellings[rng.below(4)], installs: "V3" }, all_versions[rng.below(2)])
  anyone = Person.all[rng.below(3)]
  if lab.in_service.is_empty() { return :count_machines(["V1", "V2"]) }
  if move is :book | :book_for_good or lab.bookings.is_empty() {
    day = date_of(lab.today + rng.below(4) / 3)
    plan = Plan {
      ..draw_plan(edit rng, lab),
      first_day: day,
      last_day: day,
      patch,
      is_permanent: move is :book_for_good,
    }

    return :book(anyone, plan, draw_needs(edit rng, lab, plan, 0))
  }

  booking = draw_booking(edit rng, lab, it => match move {
    :check_out => lab.status(it) is :due_out
    :check_in => it.stage is :on_loan
    else => it.stage is :on_loan | :returned
  })

  owner = Person.from_name(booking.tester_id) else panic("it's one of the three")
  outcome = [Outcome.passed, :passed, :failed, :failed, :not_tested][rng.below(5)]
  match move {
    :check_out => :check_out(booking.number)
    :check_in => :check_in(booking.number, booking.needs, :working)
    :report_blank => :report(owner, booking.number, outcome, " ")
    :report_by_anyone => :report(anyone, booking.number, outcome, "Noted")
    :report => :report(owner, booking.number, outcome, "Noted")
    :leave_out => :leave_out(patch, version)
    :put_back => :put_back(patch, version)
    :next_day => :next_day
    :everyday => draw_everyday_step(edit rng, lab)
    :book | :book_for_good => never
  }
}

// A sixth of the steps add or remove a holiday in the next few days.
fn draw_holiday_step(edit rng: Rng, lab: PlainLab) -> Step {
  day = lab.today + rng.below(8)
  match rng.below(12) {
    0 => :add_holiday(day)
    1 => if lab.holidays.has(day) or day == lab.today {
      :remove_holiday(day)
    } else {
      :add_holiday(day)
    }
    else => draw_everyday_step(edit rng, lab)
  }
}

table TightMove     | share: Int {
  book              | 8
  book_next         | 22
  add_holiday       | 18
  set_return        | 5
  cancel_in_the_way | 3
  cancel            | 2
  change            | 7
  remove_holiday    | 4
  set_restore_days  | 2
  next_day          | 19
  everyday          | 10
}

// Short bookings follow closely on each other, and holidays fall between them. A device that's due
// out or back usually goes, or comes. A tenth of the rest are everyday steps.
fn draw_tight_step(edit rng: Rng, lab: PlainLab) -> Step {
  for due in lab.bookings {
    is_due_back = due.stage is :on_loan and due.span.last <= lab.today
    if lab.status(due) is :due_out and rng.below(4) == 0 { return :check_out(due.number) }
    if due.stage is :on_loan and due.span.was_cut_short and rng.below(12) == 0 {
      return :set_return(:kim, due.number, due.span.last - rng.below(2))
    }

    if is_due_back and rng.below(if is_followed(due, lab) { 3 } else { 8 }) == 0 {
      return :check_in(due.number, due.needs, :working)
    }
  }

  move = draw_move(edit rng, TightMove.all, it => it.share)
  anyone = Person.all[rng.below(3)]
  if move is :book or lab.bookings.is_empty() {
    plan = draw_short_plan(edit rng, lab.devices[rng.below(2)].tag, lab.today)
    return :book(anyone, plan, draw_needs(edit rng, lab, plan, 0))
  }

  booking = draw_booking(edit rng, lab, it => match move {
    :book_next => is_near(it, lab) and not is_followed(it, lab)
    :add_holiday => is_near(it, lab) and is_followed(it, lab) and not it.span.was_cut_short
    :set_return => it.stage is :on_loan
    :cancel_in_the_way => lab.warning(it) is some(:unrestored)
    else => (it.span.was_cut_short and it.is_reserved()) or lab.warning(it) is not none
  })

  (number, span) = (booking.number, booking.span)
  match move {
    :book_next => {
      plan = draw_short_plan(edit rng, booking.tag, span.restored + 1 + rng.below(4) / 3)
      :book(anyone, plan, draw_needs(edit rng, lab, plan, 0))
    }
    :add_holiday => :add_holiday(span.last + 1 + rng.below(span.restored - span.last + 1))
    :set_return => :set_return(:kim, number, span.last + rng.below(4) - 2)
    :cancel_in_the_way | :cancel => :cancel(:kim, number)
    :change => {
      (first, last) = (span.first + [-1, 0, 0, 1][rng.below(4)], span.last + rng.below(3) - 1)
      plan = plan_for(booking, booking.tag, min(first, last), last)
      :change(:kim, number, plan, draw_needs(edit rng, lab, plan, number))
    }
    :remove_holiday =>
      :remove_holiday(lab.holidays.filter(it => it > lab.today).min() else lab.today)
    :set_restore_days => :set_restore_days(1 + rng.below(3))
    :next_day => :next_day
    :everyday => draw_everyday_step(edit rng, lab)
    :book => never
  }
}

fn is_near(booking: Booking, lab: PlainLab) -> Bool {
  booking.is_upcoming_or_out(lab.today) and booking.span.first <= lab.today + 1
}

fn is_followed(booking: Booking, lab: PlainLab) -> Bool {
  lab.bookings.any(it => {
    it.tag == booking.tag and it.is_reserved() and it.span.first == booking.span.restored + 1
  })
}

fn draw_short_plan(edit rng: Rng, tag: Tag, first: Day) -> Plan {
  Plan {
    tag,
    first_day: date_of(first),
    last_day: date_of(first + rng.below(2)),
    patch: Patch { name: "Patch", installs: "V3" },
    is_permanent: false,
  }
}

fn draw_booking(edit rng: Rng, lab: PlainLab, is_likely: fn(Booking) -> Bool) -> Booking {
  likely = lab.bookings.filter(is_likely)
  choices = if likely.is_empty() or rng.below(8) == 0 { copy lab.bookings } else { likely }
  choices[rng.below(choices.size)]
}

fn draw_plan(edit rng: Rng, lab: PlainLab) -> Plan {
  first = lab.today - 1 + rng.below(if rng.below(2) == 0 { 5 } else { 20 })
  Plan {
    tag: lab.devices[rng.below(3)].tag,
    first_day: date_of(first),
    last_day: date_of(first + rng.below(3)),
    patch: Patch { name: "Patch", installs: all_versions[rng.below(3)] },
    is_permanent: rng.below(3) > 0,
  }
}

// Now and then, it isn't what the device will be on.
fn draw_needs(edit rng: Rng, lab: PlainLab, plan: Plan, number: Int) -> Version {
  if rng.below(12) == 0 { return "V1" }
  lab.version_on(plan.tag, plan.first_day.day_number(), ignoring: number)
}
