// What the page calls each of the server's cases.
import ../../src/calendar { Use }
import ../../src/equipment { Condition }
import ../../src/outcome { Outcome }
import ../../src/records { Status }
import ../../src/rollout { Readiness, Standing }

pub table use_label(use: Use) -> Str {
  :free           => "Free"
  :waiting        => "Requested"
  :booked         => "Booked"
  :on_loan        => "On loan"
  :overdue        => "Overdue"
  :returned       => "Returned"
  :restoring      => "Restoring"
  :out_of_service => "Out of service"
  :unused         => "Not lent"
}

pub table condition_label(condition: Condition) -> Str {
  :working   => "Working"
  :in_repair => "In repair"
  :retired   => "Retired or lost"
}

pub table status_label(status: Status) -> Str {
  :waiting   => "Needs approval"
  :confirmed => "Confirmed"
  :due_out   => "Due to collect"
  :missed    => "Not collected"
  :on_loan   => "On loan"
  :overdue   => "Overdue"
  :returned  => "Returned"
  :displaced => "Lost its place"
  :declined  => "Declined"
  :canceled  => "Canceled"
}

pub table status_tone(status: Status) -> Literal {
  :waiting                            => "warning"
  :confirmed or :due_out              => "success"
  :on_loan                            => "primary"
  :missed or :overdue or :displaced   => "danger"
  :returned or :declined or :canceled => "muted"
}

pub table outcome_tone(outcome: Outcome) -> Literal {
  :passed     => "success"
  :failed     => "danger"
  :not_tested => "muted"
}

pub table standing_label(standing: Standing) -> Str {
  :left_out(_, _)  => "Left out"
  :failed          => "Failed"
  :passed          => "Passed"
  :awaiting_result => "Awaiting result"
  :booked          => "Booked"
  :not_tried       => "Not tried"
}

pub table standing_tone(standing: Standing) -> Literal {
  :left_out(_, _)             => "muted"
  :failed                     => "danger"
  :passed                     => "success"
  :awaiting_result or :booked => "primary"
  :not_tried                  => "warning"
}

pub table readiness_label(readiness: Readiness) -> Str {
  :ready     => "Ready"
  :failed    => "Failed"
  :not_ready => "Not ready"
}

pub table readiness_tone(readiness: Readiness) -> Literal {
  :ready     => "success"
  :failed    => "danger"
  :not_ready => "warning"
}

pub fn rollback_label(is_permanent: Bool) -> Str {
  if is_permanent { "permanent" } else { "reversible" }
}
