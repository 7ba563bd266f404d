// The days on which nobody restores devices, apart from weekends.
import calls { Seen }
import fields
import time
import unicode
import server/backend { Now, Staff, Tx }
import ../share/days { Day, HolidayName }
import ./inbox
import ./records { Summary }
import ./short_periods
import ./state { State }

pub data Holiday { key day: Day, name: Text }

pub Holiday is fields.Fields

// The holidays come by date. `cut_short` has the bookings that they leave too little restore time.
pub data HolidaysPage { today: Day, holidays: List<Holiday>, cut_short: List<Summary> }

export query list(_: Staff, db: State, now: Now) -> HolidaysPage {
  today = db.day_at(now)
  cut_short =
    db.current_bookings(today).filter(it => short_periods.has_someone_in_way(db, it, today))
  HolidaysPage {
    today,
    holidays: db.holidays.all().map(row => Holiday { day: row.key(), name: row.value() }),
    cut_short: records.summaries_for_desk(db, cut_short, today),
  }
}

export mutation add(_: Staff, edit db: State, edit tx: Tx, date: time.Date, name: HolidayName) {
  (day, today) = (date.day_number(), db.day_at(tx.now))
  trimmed = HolidayName.of(unicode.trim(name))
    else fail calls.invalid("Enter a name of up to 60 characters.", field: "name")
  if day <= today {
    fail calls.invalid("A holiday can only be added before its day.", field: "date")
  }

  if db.holidays.has(day) {
    fail calls.invalid("That date is already listed.", field: "date")
  }

  including = short_periods.including(db, day, today)
  db.holidays.insert(day, trimmed)
  short_periods.recount_for_holiday(edit db, tx, including, trimmed)
  warn_those_reached(edit db, edit tx)
}

export mutation remove(_: Staff, edit db: State, edit tx: Tx, seen: Seen<Holiday>) {
  (day, today) = (seen.value.day, db.day_at(tx.now))
  name = db.holidays.get(day) else fail calls.invalid("That date is no longer listed.")
  seen.check_unchanged(Holiday { day, name })
  if day <= today {
    fail calls.invalid("A holiday can only be removed before its day.")
  }

  short_periods.keep_freed_days(edit db, tx, short_periods.including(db, day, today))
  db.holidays.remove(day)
  warn_those_reached(edit db, edit tx)
}

// The holidays decide whose days an overdue loan or a short restore period reaches, even if no
// booking changes.
fn warn_those_reached(edit db: State, edit tx: Tx) {
  today = db.day_at(tx.now)
  reaching = db.current_bookings(today)
    .filter(it => it.is_overdue(today) or short_periods.days_held(db, it, today).is_cut_short)
  for tag in Set.of(reaching.map(it => copy it.tag)) { inbox.send_warnings(edit db, edit tx, tag) }
}
