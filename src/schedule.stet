// What's going to happen to one device: which days are taken, and which version it will be on.
import ../share/days { Day }
import ./booking { Booking, Span }
import ./equipment { Device, RestoreDays, Version }

// `bookings` has those of the device's bookings that hold days, in any order.
pub data Schedule { device: Device, restore_days: RestoreDays, bookings: List<Booking>, today: Day }

// The version that someone would get if they collected the device on `day`, which is today or
// later.
pub fn Schedule.version_on(self, day: Day) -> Version {
  // It's what the latest permanent patch before that day installs, or else what it's on now.
  spec patches = @bookings.filter(it => it.will_change_device(@today) and it.span.first < day)
  claim if patches.is_empty() { result == @device.version }
  claim patches.is_empty() or any last in patches {
    result == last.patch.installs and every other in patches { other.span.first <= last.span.first }
  }

  earlier = @bookings.filter(it => it.will_change_device(@today) and it.span.first < day)
  earlier.max_by(it => it.span.first)?.patch.installs else @device.version
}

// The version that this booking's borrower will get, even if they're late to collect it.
pub fn Schedule.version_for(self, booking: Booking) -> Version {
  @without(booking.number).version_on(max(booking.span.first, @today))
}

// The schedule as it would be if that booking had never been made.
pub fn Schedule.without(self, number: Int) -> Schedule {
  Schedule { ..self, bookings: @bookings.filter(it => it.number != number) }
}

// The days that a booking takes up. An overdue device is treated as coming back today.
pub fn Schedule.span_of(self, booking: Booking) -> Span {
  if booking.is_overdue(@today) {
    Span(booking.span.first, @today, @restore_days)
  } else {
    booking.span
  }
}

// The earliest booking that takes up any of these days.
pub fn Schedule.in_the_way(self, wanted: Span) -> Booking? {
  clashing = @bookings.filter(it => @span_of(it).overlaps(wanted))
  copy clashing.min_by(it => it.span.first)
}

pub fn Schedule.loan(self) -> Booking? { copy @bookings.first_where(it => it.stage is :on_loan) }

// The first loan of `length` days that could start from `earliest` through `latest`, with the
// device on `version` if that's given.
pub fn Schedule.first_opening(
  self,
  earliest: Day,
  latest: Day,
  length: Size,
  version: Str? = none,
) -> Span? {
  require length >= 1

  if @device.condition is not :working { return none }
  for first in earliest..=latest {
    span = Span(first, first + length - 1, @restore_days)
    is_suitable = version is not some(wanted) or @version_on(first) == wanted
    if is_suitable and @in_the_way(span) is none { return span }
  }

  none
}

// Every version that these devices are on, or are going to be.
pub fn versions_of(schedules: [Schedule]) -> List<Text> {
  var versions = List<Text>()
  for schedule in schedules {
    coming = schedule.bookings.filter(it => it.will_change_device(schedule.today))
    for version in coming.map(it => copy it.patch.installs) + [schedule.device.version] {
      if not versions.has(version) { versions.push(version) }
    }
  }

  versions.sorted()
}
