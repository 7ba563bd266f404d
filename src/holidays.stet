// The days on which nobody restores devices, apart from weekends.
import calls { Seen }
import fields
import time
import unicode
import server/backend { Now, Staff, Tx }
import ../share/days { Day, HolidayName }
import ./inbox
import ./state { State }

pub data Holiday { key day: Day, name: Text }

pub Holiday is fields.Fields

// The holidays come by date.
pub data HolidaysPage { today: Day, holidays: List<Holiday> }

export query list(_: Staff, db: State, now: Now) -> HolidaysPage {
  HolidaysPage {
    today: db.day_at(now),
    holidays: db.holidays.all().map(row => Holiday { day: row.key(), name: row.value() }),
  }
}

export mutation add(_: Staff, edit db: State, edit tx: Tx, date: time.Date, name: HolidayName) {
  day = date.day_number()
  trimmed = HolidayName.of(unicode.trim(name))
    else fail calls.invalid("Enter a name of up to 60 characters.", field: "name")
  if day <= db.day_at(tx.now) {
    fail calls.invalid("A holiday can only be added before its day.", field: "date")
  }

  if db.holidays.has(day) {
    fail calls.invalid("That date is already listed.", field: "date")
  }

  db.holidays.insert(day, trimmed)
  warn_of_overdue_loans(edit db, edit tx)
}

export mutation remove(_: Staff, edit db: State, edit tx: Tx, seen: Seen<Holiday>) {
  day = seen.value.day
  name = db.holidays.get(day) else fail calls.invalid("That date is no longer listed.")
  seen.check_unchanged(Holiday { day, name })
  if day <= db.day_at(tx.now) {
    fail calls.invalid("A holiday can only be removed before its day.")
  }

  db.holidays.remove(day)
  warn_of_overdue_loans(edit db, edit tx)
}

// The holidays decide whose days an overdue loan reaches, though no booking changes.
fn warn_of_overdue_loans(edit db: State, edit tx: Tx) {
  today = db.day_at(tx.now)
  for loan in db.current_bookings(today).filter(it => it.is_overdue(today)) {
    inbox.send_warnings(edit db, edit tx, loan.tag)
  }
}
