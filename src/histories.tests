// Plays long drawn histories on the server and on plain_lab.tests, and compares them at each step.
// drawn_steps.tests draws the steps, and sent_steps.tests sends them.
import random
import server/scenarios { TestClient }
import ../share/days { date_of }
import ./account { joined, signed_in }
import ./agenda
import ./booking { Booking }
import ./catalog
import ./drawn_steps { History }
import ./equipment { ModelDetails }
import ./holidays
import ./inbox { Shown }
import ./main { play }
import ./patches
import ./plain_changes { hears_of_failure, is_newly_held, saved_by }
import ./plain_lab { Person, PlainLab, PlainResult, Step, plan_for, saved_days }
import ./plain_patches {
  has_standing_failure, listed_patches, named_at_review, readiness_of, rows_of, same_patch,
}
import ./records
import ./sent_steps { is_accepted, quote_for }
import ./test_lab { Lab, inbox_of, latitude, open_lab }
import ./warnings

with scenarios

test "the server agrees with a plain lab at each step of a long history" (seed: u32) {
  set_time_limit(5m)
  compare_history(seed, :everyday)
}

test "they also agree in a history that's mostly trials of a few patches" (seed: u32) {
  set_time_limit(5m)
  compare_history(seed, :trials)
}

test "they also agree in a history in which holidays come and go" (seed: u32) {
  set_time_limit(5m)
  compare_history(seed, :holidays)
}

test "they also agree in a history in which holidays keep cutting restore periods short" (
  seed: u32,
) {
  set_time_limit(5m)
  compare_history(seed, :tight)
}

fn compare_history(seed: u32, history: History) {
  play(() => {
    var lab = open_lab()
    var people: List<TestClient> = [joined("ann"), joined("bo"), lab.keeper]
    var rng = random.new(seed), plain = PlainLab {}
    for _ in 0..history.length {
      (step, was) = (history.draw_step(edit rng, plain), copy plain)
      last_read = people.map(it => copy inbox_of(it).first()?.id else "")
      (quote, is_allowed) = (quote_for(people, step), plain.take_step(step))
      if step is :book(_, _, _) | :change(_, _, _, _) { expect (quote is not none) == is_allowed }
      if quote is some(shown) {
        saved = saved_by(step, plain)
        expect shown.warning == warning_text(plain, saved)
        expect shown.has_failed == has_standing_failure(plain, saved.patch, saved.needs)
      }

      if step is :set_restore_days(_) {
        expect lab.model() == ModelDetails { ..latitude, restore_days: was.restore_days }
      }

      expect is_accepted(lab, people, was, step) == is_allowed

      // A session lasts 30 days, or until its account is disabled, and a history may be longer.
      if step is :disable_and_enable(_) or (step is :next_day and plain.today % 14 == 0) {
        people = Person.all.map(who => signed_in(who.name))
        lab.keeper = people[Int(Person.kim)]
      }

      for who in Person.all {
        client = people[Int(who)]
        expect_same_bookings(client, who, plain)
        arrived = inbox_of(client).filter(it => it.id > last_read[Int(who)])
        expect_told(arrived, who, step, is_allowed, was, plain)
      }

      expect_same_versions(people[0], plain, plain.today + rng.below(20))
      expect_same_whereabouts(people[0], plain)
      expect_same_patches(lab, people[0], plain)
      expect_same_short_periods(lab, plain)
    }
  })
}

fn expect_same_patches(lab: Lab, tester: TestClient, plain: PlainLab) {
  (shown, listed) = (copy tester.send(Server.patches.all())[0].patches, listed_patches(plain))
  expect shown.size == listed.size
  for patch in listed {
    found = shown.first_where(
      it => it.name == patch.name.trim() and it.id.installs == patch.installs
    ) else panic("{patch.name} isn't listed")
    page = tester.send(Server.patches.one(found.id))
    expect page.patch == found
    expect (page.rows, found.readiness) == (rows_of(plain, patch), readiness_of(plain, patch))
    own = plain.results.reversed().filter(it => same_patch(plain.booking(it.number).patch, patch))
    expect page.results.map(it => PlainResult {
      number: it.number,
      outcome: it.found.outcome,
      day: it.found.day,
    }) == own
  }

  for booking in plain.bookings.filter(it => plain.request(it) is not none) {
    named = lab.record(booking.number).stranded.map(it => "{it.name} {it.id.installs}")
    expect named.sorted()
      == named_at_review(plain, booking).map(it => "{it.name.trim()} {it.installs}").sorted()
  }
}

fn expect_same_bookings(client: TestClient, who: Person, plain: PlainLab) {
  mine = client.send(Server.records.mine())
  shown = (mine.open + mine.ended).sorted_by(it => it.number)
  expect shown.map(it => it.number)
    == plain.bookings.filter(it => it.tester_id == who.name).map(it => it.number)
  unrecorded = shown.filter(it => it.status is :returned and plain.outcome(it.number) is none)
  expect mine.to_record.sorted_by(it => it.number) == unrecorded
  for summary in shown {
    booking = plain.booking(summary.number)
    plan = plan_for(booking, booking.tag, booking.span.first, booking.span.last)
    span = if booking.stage is :returned {
      saved_days(booking.span)
    } else {
      plain.days_held(booking)
    }

    expect (summary.plan, summary.span, summary.needs, summary.status)
      == (plan, span, booking.needs, plain.status(booking))
    expect summary.warning == warning_text(plain, booking)
    if summary.warning is none and summary.status is not :waiting { continue }

    record = client.send(Server.records.one(summary.number))
    expect record.request?.concerns == plain.request(booking)
    if summary.warning is none { continue }
    expect record.substitutes == plain.substitutes(booking)
    expect record.as_it_is == plain.as_it_is(booking)
  }
}

fn expect_same_short_periods(lab: Lab, plain: PlainLab) {
  expect lab.keeper.send(Server.holidays.list()).cut_short.map(it => it.number).sorted()
    == plain.bookings.filter(it => plain.is_listed_as_short(it)).map(it => it.number)

  shown =
    lab.keeper.send(Server.agenda.for_today()).restoring.map(it => (it.number, it.span.restored))
  returned = plain.bookings.filter(it => it.stage is :returned)
  expect shown.sorted() == returned
    .map(it => (it.number, plain.days_held(it).restored))
    .filter(it => it.1 >= plain.today)
}

fn warning_text(plain: PlainLab, booking: Booking) -> Text? {
  plain.warning(booking).map(it => warnings.explain(it, booking))
}

// A borrower gets one message for each new warning, for a loan that has become overdue, for a
// confirmed patch that has a new reason to be approved, for anything that someone else has done to
// their booking or its result, apart from counting its restore period again, and for a failure of
// the patch that they're trying. They get no others.
fn expect_told(
  arrived: [Shown],
  who: Person,
  step: Step,
  is_allowed: Bool,
  was: PlainLab,
  plain: PlainLab,
) {
  expect arrived.all(it => plain.booking(it.booking).tester_id == who.name)
  held = plain.bookings.filter(it => it.tester_id == who.name and is_newly_held(it, was, plain))
  asked = arrived.filter(it => it.text.contains("must now approve"))
  expect asked.map(it => it.booking).sorted() == held.map(it => it.number)
  for message in asked {
    for concern in plain.request(plain.booking(message.booking)) else [] {
      expect message.text.contains(match concern {
        :spoils(number) => "spoil booking B{number}"
        :uses_last(version) => "last device on {version}"
      })
    }
  }

  for earlier in was.bookings.filter(it => it.tester_id == who.name) {
    booking = plain.booking(earlier.number)
    (warning, sent) =
      (warning_text(plain, booking), arrived.filter(it => it.booking == booking.number))
    is_new_warning = warning is not none and warning != warning_text(was, earlier)
    reasons = [
      is_new_warning,
      plain.is_late(booking) and not was.is_late(earlier),
      held.has(booking),
      booking.revision > earlier.revision
        and (step.taken_by() != who or step is :next_day)
        and step is not :add_holiday(_) | :remove_holiday(_) | :set_restore_days(_),
      step is :report(:kim, number, _, _)
        and number == booking.number
        and who is not :kim
        and is_allowed,
      hears_of_failure(booking, step, was, plain),
    ]

    expect sent.size == reasons.count(it => it)
    if is_new_warning and warning is some(text) { expect sent.any(it => it.text.starts_with(text)) }
    is_back = earlier.stage is :on_loan and booking.stage is :returned
    expect sent.any(it => it.text.contains("record your result"))
      == (is_back and who is not :kim and plain.outcome(booking.number) is none)
  }
}

fn expect_same_versions(client: TestClient, plain: PlainLab, day: Int) {
  listings = client.send(Server.catalog.search("", "", date_of(day), 1)).listings
  expect listings.map(it => it.version)
    == plain.devices.map(it => Text(plain.version_on(it.tag, day)))
}

// Today's square says that a device is out just when someone has it. If it came back today, it says
// that, with the version that it's really on.
fn expect_same_whereabouts(client: TestClient, plain: PlainLab) {
  for i, listing in client.send(Server.catalog.search("", "", none, 1)).listings {
    (square, own) = (listing.strip[0], plain.bookings.filter(it => it.tag == listing.tag))
    is_back = own.any(it => it.stage is :returned and it.span.last == plain.today)
    expect (square.use is :on_loan | :overdue) == own.any(it => it.stage is :on_loan)
    expect (square.use is :returned) == is_back
    expect listing.strip.all(it => (it.holiday is not none) == plain.holidays.has(it.day))
    expect listing.strip.all(
      it => (it.use is :free | :out_of_service) == plain.is_vacant(listing.tag, it.day)
    )
    if is_back { expect square.version == plain.devices[i].version }
  }
}
