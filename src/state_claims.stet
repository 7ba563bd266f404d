// What's proved about the saved rows. None of this runs.
part of state

pub spec fn State.is_saved(self, booking: Booking) -> Bool {
  any number: Int { @bookings.row(number) == booking }
}

pub spec fn is_on_schedule(booking: Booking, since: Day) -> Bool {
  booking.stage is :waiting | :confirmed | :on_loan
    or (booking.stage is :returned and booking.span.restored >= since)
}

// It's a saved device's, with all of the bookings that still hold its days, and no others.
pub spec fn State.is_schedule(self, schedule: Schedule, today: Day) -> Bool {
  schedule.today == today
    and any tag: Text { @devices.row(tag) == schedule.device }
    and every booking: Booking {
      schedule.bookings.has(booking)
        == (@is_saved(booking)
          and booking.tag == schedule.device.tag
          and is_on_schedule(booking, today))
    }
}
