// The record of what has happened to each device and booking.
import server/backend { Tx }
import ../share/days { Day }
import ./account { name_of }
import ./booking { Booking }
import ./inbox
import ./state { Event, State }

pub type Remark = Text where it.char_count() <= 500, "Keep it to 500 characters."

// The borrower is told too, unless it was their own doing. `asking` is only for their message.
pub fn note_booking(edit db: State, edit tx: Tx, about: Booking, text: Str, asking: Str = "") {
  note(edit db, tx, about.tag, text, booking: about.number)
  if about.tester_id != tx.user_id {
    inbox.tell_borrower(edit db, edit tx, about, followed_by(text, asking))
  }
}

// The text may end with someone's note, which needn't end with a period.
fn followed_by(text: Str, sentence: Str) -> Text {
  if sentence.is_empty() { return text }
  if text.bytes.last() is some('.' | '!' | '?') {
    "{text} {sentence}"
  } else {
    "{text}. {sentence}"
  }
}

pub fn note(edit db: State, tx: Tx, tag: Str, text: Str, booking: Int? = none) {
  db.add_event(Event { day: db.day_at(tx.now), user_id: tx.user_id, tag, booking, text })
}

// `name` is empty if nobody did it, and a day just passed.
pub data Entry { day: Day, name: Text, booking: Int?, text: Text }

const max_entries = 30

// These two give the latest entries, newest first.
pub fn of_device(db: State, tag: Str) -> List<Entry> {
  latest = db.events.all_with_key(it => it.device, tag).reversed().limit(max_entries)
  latest.map(row => entry(db, row.value())).sorted_by(it => -it.day)
}

pub fn of_booking(db: State, number: Int) -> List<Entry> {
  latest = db.events.all_with_key(it => it.booking, number).reversed().limit(max_entries)
  latest.map(row => Entry { ..entry(db, row.value()), booking: none })
}

fn entry(db: State, event: Event) -> Entry {
  Entry {
    day: event.day,
    name: name_of(db, event.user_id),
    booking: event.booking,
    text: event.text,
  }
}
