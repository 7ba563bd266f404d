// What's going to happen to one device: which days are taken, and which version it will be on.
import ../share/days { Day, Holidays, add_working_days }
import ./booking { Booking, Span }
import ./equipment { Device, RestoreDays, Version }
import ./short_periods { Shortfall }
import ./terms { is_lasting, is_late, is_orderly, keeps_to, start_of }

// `bookings` has those of the device's bookings that hold days, in any order.
pub data Schedule {
  device: Device,
  restore_days: RestoreDays,
  holidays: Holidays,
  bookings: List<Booking>,
  shortfalls: List<Shortfall> = [],
  today: Day,
}

// The days that a loan of this device would hold, with all of its time for restoring.
pub fn Schedule.full_span(self, first: Day, last: Day) -> Span {
  require first <= last

  Span(first, last, @restore_days, @holidays)
}

// The version that someone would get if they collected the device on `day`, which is today or
// later.
pub fn Schedule.version_on(self, day: Day) -> Version {
  // It's what the latest permanent patch before that day installs, or else what it's on now.
  claim if every it in @bookings { not @is_patched_by(it, day) } {
    result == @device.version
  } else {
    any last in @bookings {
      @is_patched_by(last, day) and result == last.patch.installs and every other in @bookings {
        if @is_patched_by(other, day) { other.span.first <= last.span.first }
      }
    }
  }

  latest = @bookings.max_by(it => (@is_earlier_patch(it, day), it.span.first))
  if latest is some(last) and @is_earlier_patch(last, day) {
    last.patch.installs
  } else {
    @device.version
  }
}

fn Schedule.is_earlier_patch(self, booking: Booking, day: Day) -> Bool {
  booking.will_change_device(@today) and booking.span.first < day
}

pub spec fn Schedule.is_patched_by(self, booking: Booking, day: Day) -> Bool {
  @bookings.has(booking) and is_lasting(booking, @today) and booking.span.first < day
}

// Nothing else affects the expected version, not even the order of the bookings.
pub proof fn same_patches_give_same_version(a: Schedule, a_day: Day, b: Schedule, b_day: Day) {
  require is_orderly(a.bookings) and a.device.version == b.device.version
  require every it: Booking { a.is_patched_by(it, a_day) == b.is_patched_by(it, b_day) }

  claim a.version_on(a_day) == b.version_on(b_day)
}

// The version that this booking's borrower will get, even if they're late to collect it.
pub fn Schedule.version_for(self, booking: Booking) -> Version {
  claim result == @without(booking.number).version_on(start_of(booking, @today))

  @without(booking.number).version_on(max(booking.span.first, @today))
}

// The same, but leaving out each permanent patch that can't go ahead unless someone steps in.
pub fn Schedule.version_if_left_alone(self, booking: Booking) -> Version {
  earlier =
    @bookings.filter(it => it.will_change_device(@today) and it.span.first < booking.span.first)
  var version = @device.version
  for patch in earlier.sorted_by(it => it.span.first) {
    if patch.stage is :on_loan or (patch.needs == version and not @is_crowded_out(patch)) {
      version = patch.patch.installs
    }
  }

  version
}

// Whether an overdue loan would leave it none of its days, even if the device came back today.
fn Schedule.is_crowded_out(self, booking: Booking) -> Bool {
  @loan() is some(loan) and booking.span.last <= @span_if_back_today(loan).restored
}

// The schedule as it would be if that booking had never been made.
pub fn Schedule.without(self, number: Int) -> Schedule {
  claim result == Schedule { ..self, bookings: result.bookings, shortfalls: result.shortfalls }
  claim every booking: Booking {
    result.bookings.has(booking) == (@bookings.has(booking) and booking.number != number)
  }

  claim every it: Shortfall {
    result.shortfalls.has(it) == (@shortfalls.has(it) and it.number != number)
  }

  Schedule {
    ..self,
    bookings: @bookings.filter(it => it.number != number),
    shortfalls: @shortfalls.filter(it => it.number != number),
  }
}

// A booking's saved days, unless it's overdue. Then they run on as if the device came back today,
// and include any later days that it was given when its model took longer to restore.
pub fn Schedule.span_if_back_today(self, booking: Booking) -> Span {
  if not booking.is_overdue(@today) { return booking.span }
  late = @full_span(booking.span.first, @today)
  Span { ..late, restored: max(late.restored, booking.span.restored) }
}

// A short restore period that needs any of the days from `first` through `last`.
pub fn Schedule.shortfall_in(self, first: Day, last: Day) -> Shortfall? {
  claim (result is none) == @is_unneeded(first, last)

  copy @shortfalls.first_where(it => it.first <= last and first <= it.last)
}

pub spec fn Schedule.is_unneeded(self, first: Day, last: Day) -> Bool {
  every it in @shortfalls { last < it.first or it.last < first }
}

pub spec fn Schedule.has_number(self, number: Int) -> Bool {
  opaque
  any it in @bookings { it.number == number }
}

// The booking with this number already has these days, or no other's short restore period needs
// any.
pub spec fn Schedule.may_take(self, number: Int, first: Day, last: Day) -> Bool {
  opaque
  any was in @bookings { keeps_to(was, number, first, last) }
    or every it in @shortfalls { it.number == number or last < it.first or it.last < first }
}

// The earliest booking that takes up any of these days.
pub fn Schedule.in_the_way(self, wanted: Span) -> Booking? {
  claim (result is none) == @is_free(wanted)

  clashing = @bookings.filter(it => @span_if_back_today(it).overlaps(wanted))
  copy clashing.min_by(it => it.span.first)
}

// No loan or restore period has any of these days, and no overdue device would need them if it came
// back today.
pub spec fn Schedule.is_free(self, wanted: Span) -> Bool {
  every other in @bookings {
    wanted.restored < other.span.first
      or (other.span.restored < wanted.first
        and not (is_late(other, @today)
          and wanted.first <= add_working_days(@today, @restore_days, @holidays)))
  }
}

pub fn Schedule.loan(self) -> Booking? { copy @bookings.first_where(it => it.stage is :on_loan) }

// The first loan of `length` days that could start from `earliest` through `latest`, with the
// device on `version` if that's given.
pub fn Schedule.first_opening(
  self,
  earliest: Day,
  latest: Day,
  length: Size,
  version: Str? = none,
) -> Span? {
  require length >= 1
  claim if result is some(span) {
    earliest <= span.first <= latest
      and span == Span(span.first, span.first + length - 1, @restore_days, @holidays)
      and @is_opening(span.first, length, version)
  }

  claim every day in earliest..=latest {
    if result is not some(span) or day < span.first { not @is_opening(day, length, version) }
  }

  if @device.condition is not :working { return none }
  for first in earliest..=latest {
    span = @full_span(first, first + length - 1)
    is_suitable = version is not some(wanted) or @version_on(first) == wanted
    if is_suitable and @in_the_way(span) is none and @shortfall_in(first, span.last) is none {
      return span
    }
  }

  none
}

spec fn Schedule.is_opening(self, first: Day, length: Size, version: Str?) -> Bool {
  @device.condition is :working
    and (version is not some(wanted) or @version_on(first) == wanted)
    and @is_free(Span(first, first + length - 1, @restore_days, @holidays))
    and @is_unneeded(first, first + length - 1)
}

// Every version that these devices are on, or are going to be.
pub fn versions_of(schedules: [Schedule]) -> List<Text> {
  var versions = List<Text>()
  for schedule in schedules {
    coming = schedule.bookings.filter(it => it.will_change_device(schedule.today))
    for version in coming.map(it => copy it.patch.installs) + [schedule.device.version] {
      if not versions.has(version) { versions.push(version) }
    }
  }

  versions.sorted()
}
