import ../share/days { march }
import ./booking { booking_for, permanent }
import ./equipment { PastVersion }
import ./schedule { schedule_of }

fn read_days(schedule: Schedule, first: Int, last: Int) -> Text {
  shown = between(schedule, march(first), march(last))
  shown.map(it => "{it.version else "-"} {it.use.name}").join(", ")
}

test "a loan shows its patch's version, which only a permanent patch leaves behind" {
  schedule = schedule_of([permanent(booking_for(2, 4, 4), "V3"), booking_for(1, 2, 2)])
  expect read_days(schedule, 0, 6)
    == "- unused, V1 free, V2 booked, V1 restoring, V3 booked, V3 restoring, V3 free"
}

test "a patch that's waiting for approval holds days, and changes no version" {
  schedule = schedule_of([Booking { ..permanent(booking_for(1, 1, 1)), stage: :waiting }])
  expect read_days(schedule, 1, 3) == "V1 waiting, V1 restoring, V1 free"
}

test "an overdue loan pushes its restore period over the next booking" {
  bookings = [booking_for(2, 3, 5), Booking { ..booking_for(1, 1, 1), stage: :on_loan }]
  expect read_days(Schedule { ..schedule_of(bookings), today: march(3) }, 1, 5)
    == "V2 on_loan, V2 overdue, V2 overdue, V1 restoring, V2 booked"
}

test "past days show the version that was recorded then" {
  var schedule = Schedule { ..schedule_of([]), today: march(3) }
  schedule.device.past_versions.push(PastVersion { version: "V0", replaced_on: march(2) })
  schedule.device.condition = :in_repair
  expect read_days(schedule, 1, 3) == "V0 unused, V1 unused, V1 out_of_service"
}

test "a booking that was never collected shows as unused, and keeps its restore period" {
  missed = Booking { ..permanent(booking_for(1, 1, 2)), stage: each(:waiting, :confirmed) }
  expect read_days(Schedule { ..schedule_of([missed]), today: march(3) }, 1, 4)
    == "V1 unused, V1 unused, V1 restoring, V1 free"
}
