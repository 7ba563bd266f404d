// What the page calls each of the server's cases.
import ../../src/calendar { Use }
import ../../src/equipment { Condition }

pub table use_label(use: Use) -> Str {
  :free           => "Free"
  :waiting        => "Requested"
  :booked         => "Booked"
  :on_loan        => "On loan"
  :overdue        => "Overdue"
  :restoring      => "Restoring"
  :out_of_service => "Out of service"
  :unused         => "Not lent"
}

pub table condition_label(condition: Condition) -> Str {
  :working   => "Working"
  :in_repair => "In repair"
  :retired   => "Retired or lost"
}
