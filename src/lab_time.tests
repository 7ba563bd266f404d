import server/scenarios { kill, start }
import ./account { joined }
import ./main { play }
import ./test_lab { book, open_lab, trial }

test "the lab's time zone decides which day it is" with scenarios {
  play(() => {
    (_, ann) = (open_lab(), joined("ann"))
    kill()

    // At 09:00 UTC on March 1, it's still February 28 in Honolulu.
    start(["TIME_ZONE=Pacific/Honolulu"])
    expect book(ann, trial("L1", -1, 0)) fails e
      and e.message == "The first day has already passed."
    _ = book(ann, trial("L1", 0, 0))
  })
}
