// Leaving a version out of a patch's rollout, and putting it back.
import calls { Seen }
import unicode
import server/backend { Staff, Tx }
import ./equipment { PatchId }
import ./history { Remark }
import ./patches
import ./rollout { Row }
import ./state { Exclusion, State }

export mutation leave_out(
  _: Staff,
  edit db: State,
  edit tx: Tx,
  patch: PatchId,
  seen: Seen<Row>,
  reason: Remark,
) {
  check_row(db, tx.now, patch, seen)
  trimmed = unicode.trim(reason)
  if trimmed.is_empty() {
    fail calls.invalid("Say why it's left out.", field: "reason")
  }

  db.exclusions.put(patch.on(seen.value.version), Exclusion {
    user_id: tx.user_id,
    reason: trimmed,
  })
}

export mutation put_back(_: Staff, edit db: State, edit tx: Tx, patch: PatchId, seen: Seen<Row>) {
  check_row(db, tx.now, patch, seen)
  db.exclusions.remove(patch.on(seen.value.version))
}

// A keeper mustn't leave out a failure that they haven't seen, or undo another keeper's decision.
fn check_row(db: State, now: Moment, patch: PatchId, seen: Seen<Row>) {
  rows = patches.rows_for(db, patch, db.day_at(now))
  row = rows.first_where(it => it.version == seen.value.version)
    else fail calls.invalid("This patch has no row for that version.")
  seen.check_unchanged(row)
}
