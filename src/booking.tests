import ../share/days { march }

// Ann's confirmed booking of L1, for these days of March, to try V2 and then roll back to V1. It
// has one day for restoring.
pub fn booking_for(number: Int, first: Int, last: Int) -> Booking {
  Booking {
    number,
    tester_id: "ann",
    tag: "L1",
    span: Span { first: march(first), last: march(last), restored: march(last + 1) },
    needs: "V1",
    patch: Patch { name: "Upgrade", installs: "V2" },
    is_permanent: false,
    stage: :confirmed,
  }
}

pub fn permanent(booking: Booking, installs: Version = "V2") -> Booking {
  Booking { ..booking, is_permanent: true, patch: Patch { name: "Upgrade", installs } }
}

test "a loan that ends on a Friday is restored in the next week" {
  expect Span(march(1), march(5), 2, Map()).restored == march(9)
}
