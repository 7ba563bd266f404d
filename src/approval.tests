import ./booking { Stage, booking_for, permanent }
import ./schedule { schedule_of }

// The concerns about taking L1 from V1 to V2 for good, on March 10.
fn concerns_given(
  own: [Booking],
  others: [Schedule],
  in_service: [Text] = ["V1"],
) -> List<Concern> {
  Fleet { own: schedule_of(own), others, in_service }.concerns(permanent(booking_for(1, 10, 10)))
}

test "a permanent patch spoils the later bookings that need another version" {
  (spare, later) = ([schedule_of([], "L2")], booking_for(3, 20, 20))
  expect concerns_given([booking_for(2, 2, 2)], spare).is_empty()
  expect concerns_given([Booking { ..later, stage: each(:confirmed, :waiting) }], spare)
    == [Concern.spoils(3)]
  expect concerns_given([Booking { ..later, needs: "V2" }], spare).is_empty()

  between = permanent(booking_for(2, 15, 15), "V3")
  expect concerns_given([between, Booking { ..later, needs: "V3" }], spare) == [Concern.spoils(2)]
}

test "the last device on a version only matters while offices run it" {
  expect concerns_given([], []) == [Concern.uses_last("V1")]
  expect concerns_given([], [], in_service: ["V2"]).is_empty()
}

test "a device is no spare if it's broken, on another version or booked to leave this one" {
  var broken = schedule_of([], "L2"), newer = schedule_of([], "L3")
  broken.device.condition = :in_repair
  newer.device.version = "V2"
  day = each(2, 10, 20)
  leaving = schedule_of([permanent(booking_for(2, day, day))], "L4")
  expect concerns_given([], [broken, newer, leaving]) == [Concern.uses_last("V1")]
}

test "a device that's approved to be the last is a spare until it goes" {
  day = each(2, 10, 20)
  last = Booking { ..permanent(booking_for(2, day, day)), approved: [:uses_last("V1")] }
  expect concerns_given([], [schedule_of([last], "L2")]).is_empty() == (day == 20)
}

test "a patch with no concerns takes nobody's version away" (
  others: List<(Stage, Bool, u8)>,
  slot: u8,
) {
  var schedule = schedule_of([])
  for i, (stage, is_permanent, installs) in others[..min(others.size, 6)] {
    booking = permanent(booking_for(i, 3 + 4 * i, 3 + 4 * i), "V{installs % 3}")
    needs = schedule.version_for(booking)
    schedule.bookings.push(Booking { ..booking, stage, is_permanent, needs })
  }

  day = 1 + 4 * Int(slot % 7)
  patch = permanent(booking_for(99, day, day))
  patched = Schedule { ..schedule, bookings: schedule.bookings + [patch] }
  upcoming = schedule.bookings.filter(it => it.is_upcoming(schedule.today))
  harmed = upcoming.filter(it => patched.version_for(it) != it.needs)
  expect Fleet { own: schedule, others: [], in_service: [] }.concerns(patch)
    == harmed.map(it => Concern.spoils(it.number))
}
