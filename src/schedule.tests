import ../share/days { march }
import ./booking { Stage, booking_for, permanent }
import ./equipment { Tag }

// A device that's on V1 on March 1, and takes a day to restore.
pub fn schedule_of(bookings: [Booking], tag: Tag = "L1") -> Schedule {
  device = Device { tag, model_id: "m", added_on: march(1), version: "V1" }
  Schedule { device, restore_days: 1, holidays: Map(), bookings, today: march(1) }
}

test "a patch that's rolled back, waiting or never collected changes nothing" {
  patch = permanent(booking_for(1, 2, 3))
  expect schedule_of([patch]).version_on(march(9)) == "V2"
  expect schedule_of([booking_for(1, 2, 3)]).version_on(march(9)) == "V1"
  expect schedule_of([Booking { ..patch, stage: :waiting }]).version_on(march(9)) == "V1"
  expect Schedule { ..schedule_of([patch]), today: march(4) }.version_on(march(9)) == "V1"
}

test "someone who collects late isn't given their own patch" {
  patch = permanent(booking_for(1, 2, 4))
  expect Schedule { ..schedule_of([patch]), today: march(3) }.version_for(patch) == "V1"
}

test "an opening leaves room to restore the device, before and after" {
  schedule = schedule_of([booking_for(1, 3, 3)])
  expect schedule.first_opening(march(1), march(9), 1)?.first == march(1)
  expect schedule.first_opening(march(1), march(9), 2)?.first == march(5)
  expect schedule.first_opening(march(1), march(4), 2) is none
  expect schedule.first_opening(march(1), march(9), 1, version: "V2") is none
}

test "an overdue device is treated as coming back today" {
  loan = Booking { ..booking_for(1, 1, 2), stage: :on_loan }
  schedule = Schedule { ..schedule_of([loan]), today: march(9) }
  expect schedule.first_opening(march(9), march(20), 1)?.first == march(11)
}

test "the expected version agrees with playing out the loans" (loans: List<(Stage, Bool)>) {
  var bookings = List<Booking>(), version = "V1", expected = List<(Int, Text)>()
  for i, (stage, is_permanent) in loans[..min(loans.size, 12)] {
    first = 1 + 3 * i
    booking = Booking { ..permanent(booking_for(i, first, first + 1), "P{i}"), stage, is_permanent }
    bookings.insert(i / 2, booking)  // so that they're out of order
    expected.push((first, version))
    if is_permanent and stage is :confirmed | :on_loan { version = "P{i}" }
    expected.push((first + 2, version))
  }

  for (day, wanted) in expected {
    expect schedule_of(bookings).version_on(march(day)) == wanted
  }
}
