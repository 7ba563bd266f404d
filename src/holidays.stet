// The days on which nobody restores devices, apart from weekends.
import calls { Seen }
import fields
import time
import unicode
import server/backend { Now, Staff, Tx }
import ../share/days { Day, HolidayName, day_text }
import ./access
import ./booking { Booking, HeldDays, Span }
import ./history
import ./inbox
import ./records { Summary }
import ./shortfall { KeptPeriod }
import ./state { State }

pub data Holiday { key day: Day, name: Text }

pub Holiday is fields.Fields

// The holidays come by date. `cut_short` has the bookings that they leave too little restore time.
pub data HolidaysPage { today: Day, holidays: List<Holiday>, cut_short: List<Summary> }

export query list(_: Staff, db: State, now: Now) -> HolidaysPage {
  today = db.day_at(now)
  cut_short = db.current_bookings(today).filter(it => is_still_short(db, it, now))
  HolidaysPage {
    today,
    holidays: db.holidays.all().map(row => Holiday { day: row.key(), name: row.value() }),
    cut_short: records.summaries_for_desk(db, cut_short, today),
  }
}

// It's short for as long as someone is waiting to collect the device on a day that it needs.
fn is_still_short(db: State, booking: Booking, now: Moment) -> Bool {
  if not booking.span.was_cut_short { return false }
  schedule = access.schedule(db, booking.tag, now)
  shortfall = schedule.shortfall_of(booking) else return false
  schedule.bookings.any(it => schedule.is_in_way_of(shortfall, it))
}

export mutation add(_: Staff, edit db: State, edit tx: Tx, date: time.Date, name: HolidayName) {
  (day, today) = (date.day_number(), db.day_at(tx.now))
  trimmed = HolidayName.of(unicode.trim(name))
    else fail calls.invalid("Enter a name of up to 60 characters.", field: "name")
  if day <= today {
    fail calls.invalid("A holiday can only be added before its day.", field: "date")
  }

  if db.holidays.has(day) {
    fail calls.invalid("That date is already listed.", field: "date")
  }

  including = periods_including(db, day, today)
  db.holidays.insert(day, trimmed)
  recount_periods(edit db, tx, including, trimmed)
  warn_those_reached(edit db, edit tx)
}

// A booking as it's saved, with the days that it `held` before a keeper's change.
pub data Period { booking: Booking, held: HeldDays }

pub fn periods_of(db: State, bookings: [Booking], today: Day) -> List<Period> {
  bookings.map(booking => Period { booking, held: db.days_held(booking, today) })
}

fn periods_including(db: State, day: Day, today: Day) -> List<Period> {
  periods = periods_of(db, db.current_bookings(today), today)
  periods.filter(it => it.held.last < day <= it.held.restored)
}

// The loans themselves stay as they were, so their borrowers aren't told.
fn recount_periods(edit db: State, tx: Tx, including: [Period], holiday: Str) {
  claim every number: Int {
    is_unchanged_or_recounted(old db.bookings.row(number), db.bookings.row(number))
  }

  spec start = db.bookings
  today = db.day_at(tx.now)
  for period in including {
    invariant every number: Int {
      is_unchanged_or_recounted(start.row(number), db.bookings.row(number))
    }

    saved = access.booking(db, period.booking.number)
    if not saved.is_upcoming_or_out(today) { continue }
    span = access.schedule(db, saved.tag, tx.now).recounted(saved.span)
    if span.as_held() == period.held { continue }
    db.save_booking(Booking { ..saved, span })
    history.note(
      edit db,
      tx,
      saved.tag,
      recount_text(period.held, span, holiday),
      booking: saved.number,
    )
  }
}

spec fn is_unchanged_or_recounted(was: Booking?, now: Booking?) -> Bool {
  was == now
    or (now is some(booking)
      and booking.stage is :waiting | :confirmed | :on_loan
      and state.is_recounted(was, booking))
}

fn recount_text(was: HeldDays, now: Span, holiday: Str) -> Text {
  limit = if now.was_cut_short { ". The next booking leaves too little time" } else { "" }
  if now.restored > was.restored {
    "Restoring extended through {day_text(now.restored)} for {holiday}{limit}"
  } else {
    "Restoring not extended for {holiday}{limit}"
  }
}

export mutation remove(_: Staff, edit db: State, edit tx: Tx, seen: Seen<Holiday>) {
  (day, today) = (seen.value.day, db.day_at(tx.now))
  name = db.holidays.get(day) else fail calls.invalid("That date is no longer listed.")
  seen.check_unchanged(Holiday { day, name })
  if day <= today {
    fail calls.invalid("A holiday can only be removed before its day.")
  }

  keep_freed_days(edit db, tx, periods_including(db, day, today))
  db.holidays.remove(day)
  warn_those_reached(edit db, edit tx)
}

// Saves the days that have come free for these periods. Call it before a change to what
// they need, which would otherwise take those days away.
pub fn keep_freed_days(edit db: State, tx: Tx, periods: [Period]) {
  claim every number: Int {
    is_unchanged_or_recounted(old db.bookings.row(number), db.bookings.row(number))
  }

  spec start = db.bookings
  for period in periods {
    invariant every number: Int {
      is_unchanged_or_recounted(start.row(number), db.bookings.row(number))
    }

    saved = access.booking(db, period.booking.number)
    if not saved.span.was_cut_short { continue }
    schedule = access.schedule(db, saved.tag, tx.now)
    if saved.stage is :returned {
      restore_days = db.kept_periods.get(saved.number)?.restore_days else schedule.restore_days
      db.kept_periods.put(saved.number, KeptPeriod { through: period.held.restored, restore_days })
    } else if saved.is_upcoming_or_out(schedule.today) and period.held != saved.span.as_held() {
      span = schedule.recounted(saved.span)
      db.save_booking(Booking { ..saved, span })
      text = "Restoring keeps the days that came free, through {day_text(span.restored)}"
      history.note(edit db, tx, saved.tag, text, booking: saved.number)
    }
  }
}

// The holidays decide whose days an overdue loan or a short restore period reaches, even if no
// booking changes.
fn warn_those_reached(edit db: State, edit tx: Tx) {
  today = db.day_at(tx.now)
  reaching = db.current_bookings(today)
    .filter(it => it.is_overdue(today) or db.days_held(it, today).is_cut_short)
  for tag in Set.of(reaching.map(it => copy it.tag)) { inbox.send_warnings(edit db, edit tx, tag) }
}
