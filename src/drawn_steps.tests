// Draws the steps of a history, each to suit the plain lab as it then is.
import random { Rng }
import ../share/days { Day, date_of }
import ./booking { Booking }
import ./equipment { Condition, Name, Patch, Tag, Version }
import ./outcome { Outcome }
import ./plain_lab { Person, PlainLab, Step, plan_for }
import ./plain_patches { all_versions }
import ./plans { Plan }

pub table History | length: Int {
  everyday        | 200
  trials          | 120
  holidays        | 150
  tight           | 120
}

pub fn History.draw_step(self, edit rng: Rng, lab: PlainLab) -> Step {
  match self {
    :everyday => draw_everyday_step(edit rng, lab)
    :trials => draw_trial_step(edit rng, lab)
    :holidays => draw_holiday_step(edit rng, lab)
    :tight => draw_tight_step(edit rng, lab)
  }
}

// Most steps are ones that someone might really take, so that the lab gets busy. The rest are taken
// by anyone, on any booking.
fn draw_everyday_step(edit rng: Rng, lab: PlainLab) -> Step {
  roll = rng.below(100)
  (anyone, version) = (Person.all[rng.below(3)], all_versions[rng.below(3)])
  condition: Condition = if rng.below(6) == 0 { :in_repair } else { :working }
  if roll < 26 or lab.bookings.is_empty() {
    plan = draw_plan(edit rng, lab)
    return :book(anyone, plan, draw_needs(edit rng, lab, plan, 0))
  }

  booking = draw_booking(edit rng, lab, it => match roll {
    26..=35 => it.stage is :waiting | :confirmed | :displaced
    36..=41 => lab.warning(it) is not none
    42..=44 => it.stage.is_open
    45..=47 => it.stage is :on_loan
    48..=56 => lab.request(it) is not none
    57..=68 => lab.status(it) is :due_out
    else => it.stage is :on_loan
  })

  number = booking.number
  owner = Person.from_name(booking.tester_id) else panic("it's one of the three")
  who = if rng.below(4) == 0 { anyone } else { owner }
  match roll {
    26..=35 => {
      plan = draw_plan(edit rng, lab)
      :change(who, number, plan, draw_needs(edit rng, lab, plan, number))
    }
    36..=41 => {
      offer = copy lab.substitutes(booking).first() else lab.as_it_is(booking) else return :next_day
      :change(who, number, offer.plan, offer.needs)
    }
    42..=44 => :cancel(who, number)
    45..=47 => :set_return(who, number, lab.today + rng.below(5) - 1)
    48..=55 => :approve(number)
    56 => :decline(number)
    57..=68 => :check_out(number)
    69..=72 => :check_in(number, booking.version_due_back(), :working)
    73..=74 => :check_in(number, version, condition)
    75..=78 => :record(lab.devices[rng.below(3)].tag, version, condition)
    79..=81 => :count_machines(all_versions.filter(_ => rng.below(4) > 0).map(it => Text(it)))
    82 => :set_restore_days(1 + rng.below(3))
    83 => :restart
    84 => :disable_and_enable(if anyone is :ann { :ann } else { :bo })
    else => :next_day
  }
}

const spellings: List<Name> = ["Patch", " patch ", "PATCH", "Other"]

// Short loans of one or two patches, so that their results meet. A fifth are everyday steps.
fn draw_trial_step(edit rng: Rng, lab: PlainLab) -> Step {
  roll = rng.below(100)
  (patch, version) =
    (Patch { name: spellings[rng.below(4)], installs: "V3" }, all_versions[rng.below(2)])
  anyone = Person.all[rng.below(3)]
  if lab.in_service.is_empty() { return :count_machines(["V1", "V2"]) }
  if roll < 22 or lab.bookings.is_empty() {
    day = date_of(lab.today + rng.below(4) / 3)
    plan = Plan {
      ..draw_plan(edit rng, lab),
      first_day: day,
      last_day: day,
      patch,
      is_permanent: roll < 2,
    }

    return :book(anyone, plan, draw_needs(edit rng, lab, plan, 0))
  }

  booking = draw_booking(edit rng, lab, it => match roll {
    22..=34 => lab.status(it) is :due_out
    35..=45 => it.stage is :on_loan
    else => it.stage is :on_loan | :returned
  })

  owner = Person.from_name(booking.tester_id) else panic("it's one of the three")
  outcome = [Outcome.passed, :passed, :failed, :failed, :not_tested][rng.below(5)]
  match roll {
    22..=34 => :check_out(booking.number)
    35..=45 => :check_in(booking.number, booking.needs, :working)
    46 => :report(owner, booking.number, outcome, " ")
    47..=51 => :report(anyone, booking.number, outcome, "Noted")
    52..=63 => :report(owner, booking.number, outcome, "Noted")
    64..=65 => :leave_out(patch, version)
    66..=68 => :put_back(patch, version)
    69..=79 => :next_day
    else => draw_everyday_step(edit rng, lab)
  }
}

// A sixth of the steps add or remove a holiday in the next few days.
fn draw_holiday_step(edit rng: Rng, lab: PlainLab) -> Step {
  day = lab.today + rng.below(8)
  match rng.below(12) {
    0 => :add_holiday(day)
    1 => if lab.holidays.has(day) or day == lab.today {
      :remove_holiday(day)
    } else {
      :add_holiday(day)
    }
    else => draw_everyday_step(edit rng, lab)
  }
}

// Short bookings follow closely on each other, and holidays fall between them. A device that's due
// out or back usually goes, or comes. A tenth of the rest are everyday steps.
fn draw_tight_step(edit rng: Rng, lab: PlainLab) -> Step {
  for due in lab.bookings {
    is_due_back = due.stage is :on_loan and due.span.last <= lab.today
    if lab.status(due) is :due_out and rng.below(4) == 0 { return :check_out(due.number) }
    if due.stage is :on_loan and due.span.is_cut_short and rng.below(12) == 0 {
      return :set_return(:kim, due.number, due.span.last - rng.below(2))
    }

    if is_due_back and rng.below(if is_followed(due, lab) { 3 } else { 8 }) == 0 {
      return :check_in(due.number, due.needs, :working)
    }
  }

  (roll, anyone) = (rng.below(100), Person.all[rng.below(3)])
  if roll < 8 or lab.bookings.is_empty() {
    plan = draw_short_plan(edit rng, lab.devices[rng.below(2)].tag, lab.today)
    return :book(anyone, plan, draw_needs(edit rng, lab, plan, 0))
  }

  booking = draw_booking(edit rng, lab, it => match roll {
    8..=29 => is_near(it, lab) and not is_followed(it, lab)
    30..=47 => is_near(it, lab) and is_followed(it, lab) and not it.span.is_cut_short
    48..=52 => it.stage is :on_loan
    53..=55 => lab.warning(it) is some(:unrestored)
    else => (it.span.is_cut_short and it.is_reserved()) or lab.warning(it) is not none
  })

  (number, span) = (booking.number, booking.span)
  match roll {
    8..=29 => {
      plan = draw_short_plan(edit rng, booking.tag, span.restored + 1 + rng.below(4) / 3)
      :book(anyone, plan, draw_needs(edit rng, lab, plan, 0))
    }
    30..=47 => :add_holiday(span.last + 1 + rng.below(span.restored - span.last + 1))
    48..=52 => :set_return(:kim, number, span.last + rng.below(4) - 2)
    53..=57 => :cancel(:kim, number)
    58..=64 => {
      (first, last) = (span.first + [-1, 0, 0, 1][rng.below(4)], span.last + rng.below(3) - 1)
      plan = plan_for(booking, booking.tag, min(first, last), last)
      :change(:kim, number, plan, draw_needs(edit rng, lab, plan, number))
    }
    65..=68 => :remove_holiday(lab.holidays.filter(it => it > lab.today).min() else lab.today)
    69..=70 => :set_restore_days(1 + rng.below(3))
    71..=89 => :next_day
    else => draw_everyday_step(edit rng, lab)
  }
}

fn is_near(booking: Booking, lab: PlainLab) -> Bool {
  booking.is_upcoming_or_out(lab.today) and booking.span.first <= lab.today + 1
}

fn is_followed(booking: Booking, lab: PlainLab) -> Bool {
  lab.bookings.any(it => {
    it.tag == booking.tag and it.is_reserved() and it.span.first == booking.span.restored + 1
  })
}

fn draw_short_plan(edit rng: Rng, tag: Tag, first: Day) -> Plan {
  Plan {
    tag,
    first_day: date_of(first),
    last_day: date_of(first + rng.below(2)),
    patch: Patch { name: "Patch", installs: "V3" },
    is_permanent: false,
  }
}

fn draw_booking(edit rng: Rng, lab: PlainLab, is_likely: fn(Booking) -> Bool) -> Booking {
  likely = lab.bookings.filter(is_likely)
  choices = if likely.is_empty() or rng.below(8) == 0 { copy lab.bookings } else { likely }
  choices[rng.below(choices.size)]
}

fn draw_plan(edit rng: Rng, lab: PlainLab) -> Plan {
  first = lab.today - 1 + rng.below(if rng.below(2) == 0 { 5 } else { 20 })
  Plan {
    tag: lab.devices[rng.below(3)].tag,
    first_day: date_of(first),
    last_day: date_of(first + rng.below(3)),
    patch: Patch { name: "Patch", installs: all_versions[rng.below(3)] },
    is_permanent: rng.below(3) > 0,
  }
}

// Now and then, it isn't what the device will be on.
fn draw_needs(edit rng: Rng, lab: PlainLab, plan: Plan, number: Int) -> Version {
  if rng.below(12) == 0 { return "V1" }
  lab.version_on(plan.tag, plan.first_day.day_number(), ignoring: number)
}
