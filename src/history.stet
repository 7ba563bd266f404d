// The record of what has happened to each device and booking.
import server/backend { Tx }
import ./booking { Booking }
import ./state { Event, State }

pub fn note_booking(edit db: State, tx: Tx, about: Booking, text: Str) {
  note(edit db, tx, about.tag, text, booking: about.number)
}

pub fn note(edit db: State, tx: Tx, tag: Str, text: Str, booking: Int? = none) {
  db.add_event(Event { day: db.day_at(tx.now), user_id: tx.user_id, tag, booking, text })
}
