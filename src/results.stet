// Recording how a test went.
import calls { Seen }
import unicode
import server/backend { Tx, User }
import ../share/days { Day }
import ./access
import ./account { name_of }
import ./booking { Booking }
import ./equipment { tidy_name }
import ./history { Remark }
import ./inbox
import ./outcome { Outcome, TestResult }
import ./rollout
import ./state { State }

// A result as the page shows it.
pub data ShownResult { outcome: Outcome, note: Text, day: Day, recorded_by: Text }

pub fn shown(db: State, saved: TestResult) -> ShownResult {
  TestResult { outcome, note, day, user_id, .. } = saved
  ShownResult { outcome, note, day, recorded_by: name_of(db, user_id) }
}

// Which recording of a loan's result someone was looking at, if it had one.
pub data Recording { key number: Int, entry: Int? }

pub fn latest_recording(db: State, number: Int) -> Recording {
  Recording { number, entry: db.results.get(number)?.entry }
}

export mutation record(
  user: User,
  edit db: State,
  edit tx: Tx,
  seen: Seen<Recording>,
  outcome: Outcome,
  note: Remark,
) {
  // Rewording a returned loan's failure changes nothing that a patch's readiness depends on.
  claim if succeeds
      and outcome is :failed
      and old db.results.row(seen.value.number)?.outcome is some(:failed)
      and old db.bookings.row(seen.value.number)?.stage is some(:returned) {
    rollout.is_only_reworded(old db, db)
  }

  loan = access.loan_to_record(db, user, seen.value.number)
  seen.check_unchanged(latest_recording(db, loan.number))
  trimmed = unicode.trim(note)
  if outcome is :failed and trimmed.is_blank() {
    fail calls.invalid("Say what went wrong.", field: "note")
  }

  (day, entry) = (db.day_at(tx.now), db.events.size())
  earlier = db.results.get(loan.number)
  had_failed = earlier?.outcome is some(:failed)

  // A device that's back can't have failed again, so that only rewords the note.
  is_rewording = had_failed and outcome is :failed and loan.stage is :returned
  recorded = if is_rewording and earlier is some(failure) {
    TestResult { ..failure, note: trimmed, entry }
  } else {
    TestResult { outcome, note: trimmed, day, user_id: tx.user_id, entry }
  }

  db.results.put(loan.number, recorded)
  history.note_booking(edit db, edit tx, loan, recorded.text())
  if outcome is :failed and not had_failed { tell_of_failure(edit db, edit tx, loan, trimmed) }
}

// Tells whoever else is trying that patch on that version, or is about to.
fn tell_of_failure(edit db: State, edit tx: Tx, failed: Booking, note: Str) {
  today = db.day_at(tx.now)
  text: Text = "{tidy_name(failed.patch.name)} has failed on {failed.needs}, in booking B{failed.number}: {note}"
  for trial in rollout.trials(db, db.patch_of(failed)) {
    other = trial.booking
    is_affected = other.needs == failed.needs and other.is_upcoming_or_out(today)
    if is_affected and other.number != failed.number and other.tester_id != tx.user_id {
      inbox.tell_borrower(edit db, edit tx, other, text)
    }
  }
}
