// Finding a device by its model, and by the version that it will be on when it's wanted.
import fields
import time
import server/backend { Now, User }
import ../share/days { Day }
import ./access
import ./calendar { CalendarDay }
import ./equipment { Condition, Kind }
import ./plans { max_days_ahead, max_loan_days }
import ./schedule { Schedule, versions_of }
import ./state { State }

const strip_days = 14

// `free_from` is the first day on which the loan that was searched for could start.
pub data Listing {
  key tag: Text,
  model: Text,
  kind: Kind,
  software: Text,
  condition: Condition,
  version_now: Text,
  version: Text,
  free_from: Day?,
  strip: List<CalendarDay>,
}

pub Listing is fields.Fields

pub data ModelChoice { key id: Text, name: Text }

// `day` and `length` are those that were searched for, once brought within what can be booked.
pub data Results {
  today: Day,
  day: Day,
  length: Int,
  models: List<ModelChoice>,
  versions: List<Text>,
  listings: List<Listing>,
}

// A blank model or version matches any.
export query search(
  user: User,
  db: State,
  now: Now,
  model_id: Text,
  version: Text,
  from: time.Date?,
  days: Int,
) -> Results {
  today = db.day_at(now)
  day = Int(from?.day_number() else today).clamp(today, today + max_days_ahead)
  length = days.clamp(1, max_loan_days)
  devices = access.devices(db, user).filter(it => model_id.is_empty() or it.model_id == model_id)
  schedules = devices.map(device => db.schedule(device, today, since: today))
  matching = schedules.filter(it => version.is_empty() or it.version_on(day) == version)
  Results {
    today,
    day,
    length,
    models: db.sorted_models().map(model => ModelChoice { id: model.id, name: model.details.name }),
    versions: versions_of(schedules),
    listings: matching.map(schedule => listing(db, schedule, day, length)),
  }
}

fn listing(db: State, schedule: Schedule, day: Day, length: Size) -> Listing {
  device = schedule.device
  details = db.model_of(device).details
  version = schedule.version_on(day)
  Listing {
    tag: device.tag,
    model: details.name,
    kind: details.kind,
    software: details.software,
    condition: device.condition,
    version_now: device.version,
    version,
    free_from: schedule.first_opening(day, schedule.today + max_days_ahead, length, version)?.first,
    strip: calendar.between(schedule, day, day + strip_days - 1),
  }
}
