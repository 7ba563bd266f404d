// The messages that tell a borrower what has happened to their bookings.
import calls
import server/backend { Tx, User }
import server/private_rows { Private }
import ../share/days { Day, day_text }
import ./access
import ./approval { Fleet }
import ./booking { Booking, Concern }
import ./inbox_mail
import ./state { Message, State }
import ./warnings

pub fn tell_borrower(edit db: State, edit tx: Tx, about: Booking, text: Str) {
  message = Message { day: db.day_at(tx.now), booking: about.number, text }
  db.messages.insert((about.tester_id, tx.new_id()), Private(about.tester_id, message))
  inbox_mail.queue(edit tx, about.tester_id, message)
}

// Tells each of a device's borrowers what's wrong, unless that's what they were last told.
pub fn send_warnings(edit db: State, edit tx: Tx, tag: Str) {
  today = db.day_at(tx.now)
  for booking in db.bookings.all_with_key(it => it.device, tag).values() {
    match problem_with(db, booking, today) {
      none => db.last_warnings.remove(booking.number)
      some(text) => if db.last_warnings.get(booking.number) != text {
        db.last_warnings.put(booking.number, text)
        tell_borrower(edit db, edit tx, booking, text)
      }
    }
  }
}

// Tells the tester of each confirmed patch on a model's devices why it needs approval, if any of
// the reasons has arisen since the last look.
pub fn send_concerns(edit db: State, edit tx: Tx, model_id: Str) {
  today = db.day_at(tx.now)
  (schedules, in_service) =
    (db.schedules(model_id, today), access.versions_in_service(db, model_id))
  for own in schedules {
    others = schedules.filter(it => it.device.tag != own.device.tag)
    fleet = Fleet { own, others, in_service: copy in_service }
    for booking in own.bookings {
      is_confirmed = booking.stage is :confirmed and booking.is_upcoming(today)
      concerns = if is_confirmed { fleet.unapproved(booking) } else { [] }
      known = db.last_concerns.get(booking.number) else []
      if concerns == known { continue }
      db.last_concerns.put(booking.number, concerns)
      if concerns.any(it => not known.has(it)) {
        reasons = concerns.map(concern_text).join(" ")
        tell_borrower(
          edit db,
          edit tx,
          booking,
          "A keeper must now approve your permanent patch. {reasons}",
        )
      }
    }
  }
}

fn concern_text(concern: Concern) -> Text {
  match concern {
    :spoils(number) => "It would spoil booking B{number}, which needs another version."
    :uses_last(version) => "It would use up the last device on {version}, which offices still run."
  }
}

pub fn send_all_warnings_and_concerns(edit db: State, edit tx: Tx) {
  for tag in db.devices.all().keys() { send_warnings(edit db, edit tx, tag) }
  for id in db.models.all().keys() { send_concerns(edit db, edit tx, id) }
}

fn problem_with(db: State, booking: Booking, today: Day) -> Text? {
  if booking.is_overdue(today) {
    return "{booking.tag} was due back on {day_text(booking.span.last)}. Return it or extend the loan."
  }

  warning = try warnings.warning_for(db, booking, today)
  "{warnings.explain(warning, booking)} Open the booking to look for a substitute."
}

pub data Shown { key id: Text, day: Day, booking: Int, text: Text, is_new: Bool }

const max_shown = 50

// The user's latest messages, newest first.
export query list(user: User, db: State) -> List<Shown> {
  read_through = db.read_through.get(user.id) else ""
  var shown = List<Shown>()
  for row in db.messages.all().under(user.id).reversed().limit(max_shown) {
    Message { day, booking, text } = access.own_message(user, row.value()) else continue
    id = row.key().1
    shown.push(Shown { id, day, booking, text, is_new: id > read_through })
  }

  shown
}

// `newest` is the last message that the user was shown, so one that has come since stays new.
export mutation mark_read(_: User, edit db: State, edit tx: Tx, newest: Text) {
  if not db.messages.has((tx.user_id, newest)) { fail calls.not_found() }
  if newest > (db.read_through.get(tx.user_id) else "") { db.read_through.put(tx.user_id, newest) }
}
