// One device's page.
import time
import server/backend { Now, User }
import ../share/days { Day, date_of }
import ./access
import ./calendar { CalendarDay }
import ./equipment { Condition, ModelDetails, Patch }
import ./history { Entry }
import ./records { Summary }
import ./state { State }

pub data DevicePage {
  tag: Text,
  model: ModelDetails,
  patches: List<Patch>,
  version: Text,
  condition: Condition,
  today: CalendarDay,
  bookings: List<Summary>,
  history: List<Entry>,
}

export query one(_: User, db: State, now: Now, tag: Text) -> DevicePage {
  schedule = access.schedule(db, tag, now)
  (model, today) = (db.model_of(schedule.device), schedule.today)
  DevicePage {
    tag,
    model: model.details,
    patches: model.patches,
    version: schedule.device.version,
    condition: schedule.device.condition,
    today: calendar.between(schedule, today, today)[0],
    bookings: records.summaries(db, schedule.bookings.filter(it => it.stage.is_open), today),
    history: history.of_device(db, tag),
  }
}

// `bookings` are those that the days refer to.
pub data Month {
  month: time.YearMonth,
  today: Day,
  days: List<CalendarDay>,
  bookings: List<Summary>,
}

// With no `wanted` month, this gives the current one.
export query month(_: User, db: State, now: Now, tag: Text, wanted: time.YearMonth?) -> Month {
  today = db.day_at(now)
  shown = wanted else date_of(today).year_month()
  (first, last) = (shown.first_day().day_number(), shown.last_day().day_number())
  schedule = db.schedule(access.device(db, tag), today, since: first)
  days = calendar.between(schedule, first, last)
  bookings = schedule.bookings.filter(booking => days.any(day => day.booking == booking.number))
  Month { month: shown, today, days, bookings: records.summaries(db, bookings, today) }
}
