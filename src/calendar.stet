// What a device's calendar says about each day.
import ../share/days { Day }
import ./booking { Booking }
import ./equipment { Version }
import ./schedule { Schedule }

pub type Use =
  | free
  | waiting
  | booked
  | on_loan
  | overdue
  | returned
  | restoring
  | out_of_service
  | unused

// `version` is none before the device was added. `holiday` has its name, if the day is one.
pub data CalendarDay { key day: Day, version: Version?, use: Use, booking: Int?, holiday: Text? }

pub fn between(schedule: Schedule, first: Day, last: Day) -> List<CalendarDay> {
  var calendar = List<CalendarDay>()
  for day in first..=last {
    holder = holder_on(schedule, day)
    use = use_on(schedule, day, holder)
    is_patched = use is :booked | :on_loan | :overdue
    version = if is_patched { holder?.patch.installs } else { shelf_version(schedule, day) }
    booking = holder?.number else schedule.shortfall_in(day, day)?.number
    holiday = copy schedule.holidays.get(day)
    calendar.push(CalendarDay { day, version, use, booking, holiday })
  }

  calendar
}

// If an overdue loan has run into the next booking's days, the loan is what's shown.
fn holder_on(schedule: Schedule, day: Day) -> Booking? {
  holders =
    schedule.bookings.filter(it => it.span.first <= day <= schedule.span_if_back_today(it).restored)
  copy holders.min_by(it => it.span.first)
}

fn use_on(schedule: Schedule, day: Day, holder: Booking?) -> Use {
  booking = holder else {
    if schedule.shortfall_in(day, day) is not none { return :restoring }
    if day < schedule.today { return :unused }
    return if schedule.device.condition is :working { :free } else { :out_of_service }
  }

  if day > schedule.span_if_back_today(booking).last { return :restoring }
  if day > booking.span.last { return :overdue }
  if booking.is_missed(schedule.today) { return :unused }
  match booking.stage {
    :waiting => :waiting
    :confirmed => if day < schedule.today { :unused } else { :booked }
    :returned if day == booking.span.last => :returned
    else => :on_loan
  }
}

fn shelf_version(schedule: Schedule, day: Day) -> Version? {
  device = schedule.device
  if day < device.added_on { return none }
  if day >= schedule.today { return schedule.version_on(day) }
  device.past_versions.first_where(past => day < past.replaced_on)?.version else device.version
}
