// Plays long drawn histories on the server and on plain_lab.tests, and compares them at each step.
import calls { Edit, Seen }
import random { Rng }
import server/scenarios { TestClient, kill, start, wait }
import ../share/days { date_of }
import ./account { joined, signed_in }
import ./booking { Booking, Stage }
import ./bookings { Quote }
import ./catalog
import ./decisions { Request }
import ./desk { Reading }
import ./equipment { Condition, ModelDetails, Patch, Version }
import ./inbox { Shown }
import ./inventory
import ./main { play }
import ./people { id_of }
import ./plain_lab { Person, PlainLab, Step, plan_for }
import ./plans { Plan }
import ./records
import ./test_lab { Lab, latitude, open_lab, pass_days }
import ./warnings

with scenarios

test "the server agrees with a plain lab at each step of a long history" (seed: u32) {
  set_time_limit(5m)
  play(() => {
    var lab = open_lab()
    var people: List<TestClient> = [joined("ann"), joined("bo"), lab.keeper]
    var rng = random.new(seed), plain = PlainLab {}
    for _ in 0..history_length {
      (step, was) = (draw_step(edit rng, plain), copy plain)
      last_read = people.map(it => copy it.send(Server.inbox.list()).first()?.id else "")
      (quote, is_allowed) = (quote_for(people, step), plain.take_step(step))
      if step is :book(_, _, _) | :change(_, _, _, _) { expect (quote is not none) == is_allowed }
      if quote is some(shown) {
        expect shown.warning == warning_text(plain, saved_by(step, plain))
      }

      expect is_accepted(lab, people, was, step) == is_allowed

      // A session lasts 30 days, or until its account is disabled, and a history may be longer.
      if step is :disable_and_enable(_) or (step is :next_day and plain.today % 14 == 0) {
        people = Person.all.map(who => signed_in(who.name))
        lab.keeper = people[Int(Person.kim)]
      }

      for who in Person.all {
        client = people[Int(who)]
        expect_same_bookings(client, who, plain)
        arrived = client.send(Server.inbox.list()).filter(it => it.id > last_read[Int(who)])
        expect_told(arrived, who, step, was, plain)
      }

      expect_same_versions(people[0], plain, plain.today + rng.below(20))
      expect_same_whereabouts(people[0], plain)
    }
  })
}

const history_length = 200

// The plain lab could share a mistake with the server. This doesn't ask how warnings are worked
// out, but plays on from each step to see what really happens.
test "if all goes as booked, whoever has no warning gets their device on their days" (seed: u32) {
  set_time_limit(5m)
  var rng = random.new(seed), plain = PlainLab {}
  for _ in 0..history_length {
    _ = plain.take_step(draw_step(edit rng, plain))
    ending = played_out(plain)
    for booking in plain.bookings {
      if booking.stage is not :confirmed or plain.status(booking) is :missed { continue }
      (warning, loan) = (plain.warning(booking), ending.booking(booking.number))
      if warning is some(:stuck_patch(_)) { expect loan.stage is :confirmed }  // no false alarm
      if warning is not none { continue }
      expect (loan.stage, loan.span.first, loan.span.last)
        == (Stage.returned, max(booking.span.first, plain.today), booking.span.last)
    }
  }
}

// Everyone comes for their device as soon as they may, and returns it as they promised. An overdue
// one comes back at once. The keeper approves what a confirmed patch has come to need, and no more.
fn played_out(take lab: PlainLab) -> PlainLab {
  last_day = lab.bookings.map(it => it.span.last).max() else lab.today
  for day in lab.today..=max(last_day, lab.today) {
    for booking in lab.bookings.filter(it => it.stage is :confirmed | :on_loan) {
      if booking.stage is :confirmed and booking.span.first <= day <= booking.span.last {
        _ = lab.take_step(:approve(booking.number))
        _ = lab.take_step(:check_out(booking.number))
      }

      if booking.span.last <= day {
        _ = lab.take_step(:check_in(booking.number, booking.version_due_back(), :working))
      }
    }

    _ = lab.take_step(:next_day)
  }

  lab
}

// The tests above would pass on histories in which nothing happens.
test "drawn histories reach the hard cases" {
  var reached = Set<Text>()
  for seed in 0..4 {
    var rng = random.new(seed), plain = PlainLab {}
    for _ in 0..history_length {
      (step, was) = (draw_step(edit rng, plain), copy plain)
      is_allowed = plain.take_step(step)
      if is_allowed and step is :book(_, _, _) | :change(_, _, _, _) {
        if plain.warning(saved_by(step, plain)) is not none { reached.add("warned at once") }
      }

      if is_allowed and step is :change(_, number, plan, _) {
        moved = plain.booking(number)
        if moved.is_permanent and plan.tag != was.booking(number).tag {
          reached.add("moved {moved.stage.name}")
        }
      }

      if step is :disable_and_enable(who) and not was.uncollected(who).is_empty() {
        reached.add("disabled")
      }

      for booking in plain.bookings {
        reached.add(plain.status(booking).name)
        if is_newly_held(booking, was, plain) {
          reached.add(match step {
            :next_day => "held by a day"
            :count_machines(_) => "held by a count"
            else => "held by a change"
          })
        }

        if plain.warning(booking) is some(:not_back(_)) { reached.add("not back") }
        if plain.warning(booking) is some(:wrong_version(_)) { reached.add("wrong version") }
        if plain.warning(booking) is some(:stuck_patch(_)) { reached.add("stuck patch") }
        for concern in plain.request(booking) else [] {
          reached.add(
            "{booking.stage.name} {if concern is :spoils(_) { "spoils" } else { "last" }}"
          )
        }
      }
    }
  }

  wanted: List<Text> = [
    "moved waiting", "moved confirmed", "not back", "wrong version", "stuck patch",
    "waiting spoils", "waiting last", "confirmed spoils", "confirmed last", "held by a day",
    "held by a count", "held by a change", "disabled", "warned at once",
  ]

  expect (wanted + records.Status.all.map(it => Text(it.name)))
    .filter(it => not reached.has(it))
    .is_empty()
}

const versions: List<Version> = ["V1", "V2", "V3"]

// Most steps are ones that someone might really take, so that the lab gets busy. The rest are taken
// by anyone, on any booking.
fn draw_step(edit rng: Rng, lab: PlainLab) -> Step {
  roll = rng.below(100)
  (anyone, version) = (Person.all[rng.below(3)], versions[rng.below(3)])
  condition: Condition = if rng.below(6) == 0 { :in_repair } else { :working }
  if roll < 26 or lab.bookings.is_empty() {
    plan = draw_plan(edit rng, lab)
    return :book(anyone, plan, draw_needs(edit rng, lab, plan, 0))
  }

  booking = draw_booking(edit rng, lab, it => match roll {
    26..=35 => it.stage is :waiting | :confirmed | :displaced
    36..=41 => lab.warning(it) is not none
    42..=44 => it.stage.is_open
    45..=47 => it.stage is :on_loan
    48..=56 => lab.request(it) is not none
    57..=68 => lab.status(it) is :due_out
    else => it.stage is :on_loan
  })

  number = booking.number
  owner = Person.from_name(booking.tester_id) else panic("it's one of the three")
  who = if rng.below(4) == 0 { anyone } else { owner }
  match roll {
    26..=35 => {
      plan = draw_plan(edit rng, lab)
      :change(who, number, plan, draw_needs(edit rng, lab, plan, number))
    }
    36..=41 => {
      offer = copy lab.substitutes(booking).first() else lab.as_it_is(booking) else return :next_day
      :change(who, number, offer.plan, offer.needs)
    }
    42..=44 => :cancel(who, number)
    45..=47 => :set_return(who, number, lab.today + rng.below(5) - 1)
    48..=55 => :approve(number)
    56 => :decline(number)
    57..=68 => :check_out(number)
    69..=72 => :check_in(number, booking.version_due_back(), :working)
    73..=74 => :check_in(number, version, condition)
    75..=78 => :record(lab.devices[rng.below(3)].tag, version, condition)
    79..=81 => :count_machines(versions.filter(_ => rng.below(4) > 0).map(it => Text(it)))
    82 => :set_restore_days(1 + rng.below(3))
    83 => :restart
    84 => :disable_and_enable(if anyone is :ann { :ann } else { :bo })
    else => :next_day
  }
}

fn draw_booking(edit rng: Rng, lab: PlainLab, is_likely: fn(Booking) -> Bool) -> Booking {
  likely = lab.bookings.filter(is_likely)
  choices = if likely.is_empty() or rng.below(8) == 0 { copy lab.bookings } else { likely }
  choices[rng.below(choices.size)]
}

fn draw_plan(edit rng: Rng, lab: PlainLab) -> Plan {
  first = lab.today - 1 + rng.below(if rng.below(2) == 0 { 5 } else { 20 })
  Plan {
    tag: lab.devices[rng.below(3)].tag,
    first_day: date_of(first),
    last_day: date_of(first + rng.below(3)),
    patch: Patch { name: "Patch", installs: versions[rng.below(3)] },
    is_permanent: rng.below(3) > 0,
  }
}

// Now and then, it isn't what the device will be on.
fn draw_needs(edit rng: Rng, lab: PlainLab, plan: Plan, number: Int) -> Version {
  if rng.below(12) == 0 { return "V1" }
  lab.version_on(plan.tag, plan.first_day.day_number(), ignoring: number)
}

// What the page would ask the tester to confirm for this step, if it would ask at all.
fn quote_for(people: [TestClient], step: Step) -> Quote? {
  (asking, needs) = match step {
    :book(_, plan, version) => (Server.bookings.quote(plan, none), version)
    :change(_, number, plan, version) => (Server.bookings.quote(plan, number), version)
    else => return none
  }

  quote = people[Int(step.taken_by())].send(asking) catch _ { return none }
  if quote.needs == needs { quote } else { none }
}

// The booking that a step has just made or changed.
fn saved_by(step: Step, plain: PlainLab) -> Booking {
  plain.booking(if step is :change(_, number, _, _) { number } else { 1000 + plain.bookings.size })
}

// A refusal has to be one that the server meant, and not a broken rule or a panic.
fn is_accepted(lab: Lab, people: [TestClient], was: PlainLab, step: Step) -> Bool {
  send_step(lab, people, was, step) catch refusal {
    expect refusal.kind is :invalid | :forbidden
    return false
  }

  true
}

fn send_step(lab: Lab, people: [TestClient], was: PlainLab, step: Step) {
  keeper = lab.keeper
  match step {
    :book(who, plan, needs) => _ = people[Int(who)].send(Server.bookings.book(plan, needs))
    :change(who, number, plan, needs) =>
      people[Int(who)].send(Server.bookings.change(lab.seen(number), plan, needs))
    :cancel(who, number) => people[Int(who)].send(Server.bookings.cancel(lab.seen(number)))
    :set_return(who, number, day) =>
      people[Int(who)].send(Server.bookings.set_return(lab.seen(number), date_of(day)))
    :approve(number) => keeper.send(Server.decisions.approve(any_request(lab, number)))
    :decline(number) => keeper.send(Server.decisions.decline(any_request(lab, number), "No."))
    :check_out(number) => lab.check_out(number)
    :check_in(number, version, condition) =>
      keeper.send(Server.desk.check_in(lab.seen(number), Reading { version, condition }, ""))
    :record(tag, version, condition) => lab.record_state(tag, version, condition)
    :count_machines(in_service) =>
      lab.count_machines(versions.map(it => (it[..], in_service.count(other => other == it))))
    :set_restore_days(restore_days) => {
      details = ModelDetails { ..latitude, restore_days: was.restore_days }
      change = Edit.of(details, ModelDetails { ..latitude, restore_days })
      _ = keeper.send(Server.inventory.update_model(lab.model_id, change))
    }
    :disable_and_enable(who) => {
      id = id_of(keeper, who.name)
      keeper.send(Server.people.disable(id, Seen.of(was.uncollected(who).size)))
      keeper.send(Server.people.enable(id))
    }
    :next_day => {
      pass_days(1)
      wait(3s)  // for the hourly job to notice
    }
    :restart => {
      kill()
      start([])
    }
  }
}

// If there's nothing to decide, this makes up a request, for the server to refuse.
fn any_request(lab: Lab, number: Int) -> Seen<Request> {
  record = lab.record(number)
  Seen.of(record.request else Request { booking: record.summary.seen, concerns: [] })
}

fn expect_same_bookings(client: TestClient, who: Person, plain: PlainLab) {
  mine = client.send(Server.records.mine())
  shown = (mine.open + mine.ended).sorted_by(it => it.number)
  expect shown.map(it => it.number)
    == plain.bookings.filter(it => it.tester_id == who.name).map(it => it.number)
  for summary in shown {
    booking = plain.booking(summary.number)
    plan = plan_for(booking, booking.tag, booking.span.first, booking.span.last)
    expect (summary.plan, summary.span, summary.needs, summary.status)
      == (plan, booking.span, booking.needs, plain.status(booking))
    expect summary.warning == warning_text(plain, booking)
    if summary.warning is none and summary.status is not :waiting { continue }

    record = client.send(Server.records.one(summary.number))
    expect record.request?.concerns == plain.request(booking)
    if summary.warning is none { continue }
    expect record.substitutes == plain.substitutes(booking)
    expect record.as_it_is == plain.as_it_is(booking)
  }
}

fn warning_text(plain: PlainLab, booking: Booking) -> Text? {
  plain.warning(booking).map(it => warnings.explain(it, booking))
}

// A borrower gets one message for each new warning, for a loan that has become overdue, for a
// confirmed patch that has a new reason to be approved, and for anything that someone else has done
// to their booking. They get no others.
fn expect_told(arrived: [Shown], who: Person, step: Step, was: PlainLab, plain: PlainLab) {
  expect arrived.all(it => plain.booking(it.booking).tester_id == who.name)
  held = plain.bookings.filter(it => it.tester_id == who.name and is_newly_held(it, was, plain))
  asked = arrived.filter(it => it.text.contains("must now approve"))
  expect asked.map(it => it.booking).sorted() == held.map(it => it.number)
  for message in asked {
    for concern in plain.request(plain.booking(message.booking)) else [] {
      expect message.text.contains(match concern {
        :spoils(number) => "spoil booking B{number}"
        :uses_last(version) => "last device on {version}"
      })
    }
  }

  for earlier in was.bookings.filter(it => it.tester_id == who.name) {
    booking = plain.booking(earlier.number)
    (warning, sent) =
      (warning_text(plain, booking), arrived.filter(it => it.booking == booking.number))
    is_new_warning = warning is not none and warning != warning_text(was, earlier)
    reasons = [
      is_new_warning,
      plain.is_late(booking) and not was.is_late(earlier),
      held.has(booking),
      booking.revision > earlier.revision and step.taken_by() != who,
    ]

    expect sent.size == reasons.count(it => it)
    if is_new_warning and warning is some(text) { expect sent.any(it => it.text.starts_with(text)) }
  }
}

// Whether it's confirmed, and needs approval for a reason that it didn't have a step ago.
fn is_newly_held(booking: Booking, was: PlainLab, plain: PlainLab) -> Bool {
  reasons = plain.request(booking) else return false
  if booking.stage is not :confirmed { return false }
  earlier = was.request(was.booking(booking.number)) else []
  reasons.any(it => not earlier.has(it))
}

fn expect_same_versions(client: TestClient, plain: PlainLab, day: Int) {
  listings = client.send(Server.catalog.search("", "", date_of(day), 1)).listings
  expect listings.map(it => it.version)
    == plain.devices.map(it => Text(plain.version_on(it.tag, day)))
}

// Today's square says that a device is out just when someone has it. If it came back today, it says
// that, with the version that it's really on.
fn expect_same_whereabouts(client: TestClient, plain: PlainLab) {
  for i, listing in client.send(Server.catalog.search("", "", none, 1)).listings {
    (square, own) = (listing.strip[0], plain.bookings.filter(it => it.tag == listing.tag))
    is_back = own.any(it => it.stage is :returned and it.span.last == plain.today)
    expect (square.use is :on_loan | :overdue) == own.any(it => it.stage is :on_loan)
    expect (square.use is :returned) == is_back
    if is_back { expect square.version == plain.devices[i].version }
  }
}
