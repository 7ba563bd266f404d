// How the test on one loan went.
import ../share/days { Day }

pub table Outcome | label: Str {
  passed          | "Passed"
  failed          | "Failed"
  not_tested      | "Not tested"
}

// It's saved apart from its booking, which never changes once it has ended. `entry` is its place in
// the lab's history, so a later recording always has a higher one, even if it keeps the old `day`.
pub data TestResult { outcome: Outcome, note: Text, day: Day, user_id: Text, entry: Int }
  where outcome is not :failed or not note.is_blank()

// What its history says.
pub fn TestResult.text(self) -> Text { "Result recorded: {@outcome.label}. {@note}".trim() }
