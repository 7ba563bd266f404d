// Recording how a test went.
import calls { Seen }
import unicode
import server/backend { Tx, User }
import ../share/days { Day }
import ./access
import ./account { name_of }
import ./history { Remark }
import ./outcome { Outcome, TestResult }
import ./state { State }

// A result as the page shows it.
pub data ShownResult { outcome: Outcome, note: Text, day: Day, recorded_by: Text }

pub fn shown(db: State, saved: TestResult) -> ShownResult {
  TestResult { outcome, note, day, user_id, .. } = saved
  ShownResult { outcome, note, day, recorded_by: name_of(db, user_id) }
}

// Which recording of a loan's result someone was looking at, if it had one.
pub data Recording { key number: Int, entry: Int? }

pub fn latest_recording(db: State, number: Int) -> Recording {
  Recording { number, entry: db.results.get(number)?.entry }
}

export mutation record(
  user: User,
  edit db: State,
  edit tx: Tx,
  seen: Seen<Recording>,
  outcome: Outcome,
  note: Remark,
) {
  loan = access.loan_to_record(db, user, seen.value.number)
  seen.check_unchanged(latest_recording(db, loan.number))
  trimmed = unicode.trim(note)
  if outcome is :failed and trimmed.is_blank() {
    fail calls.invalid("Say what went wrong.", field: "note")
  }

  (day, entry) = (db.day_at(tx.now), db.events.size())
  recorded = TestResult { outcome, note: trimmed, day, user_id: tx.user_id, entry }
  db.results.put(loan.number, recorded)
  history.note_booking(edit db, edit tx, loan, recorded.text())
}
