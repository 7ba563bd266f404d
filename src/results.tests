import tasks
import test_tabs { BrowserTab, css }
import server/scenarios { TestClient, checkpoint, kill, start, wait }
import ./account { joined }
import ./bookings
import ./desk { Reading }
import ./main { play }
import ./plans { Plan }
import ./records
import ./test_lab {
  book, inbox_of, messages, open_lab, open_rollup_lab, pass_days, rollup_trial, rows_in, trial,
}

with scenarios, test_tabs

test "only a collected loan gets a result, and only from its borrower or a keeper" {
  play(() => {
    (lab, ann, bo) = (open_lab(), joined("ann"), joined("bo"))
    (loan, dropped) = (book(ann, trial("L1", 1, 2)), book(ann, trial("L2", 1, 2)))
    ann.send(Server.bookings.cancel(lab.seen(dropped)))
    for number in [loan, dropped] {
      for client in [copy ann, copy lab.keeper] {
        expect lab.report(client, number, :passed) fails e
          and e.message == "Only a loan that has been collected can have a result."
        expect not client.send(Server.records.one(number)).may_record
      }
    }

    lab.check_out(loan)
    expect lab.report(bo, loan, :passed) fails e and e.kind is :forbidden
    expect not bo.send(Server.records.one(loan)).may_record
    lab.report(each(ann, lab.keeper), loan, :passed)
    expect bo.send(Server.records.one(loan)).test_result?.outcome == Outcome.passed
  })
}

test "a failure needs a note, and no note has more than 500 characters" {
  play(() => {
    (lab, ann) = (open_lab(), joined("ann"))
    loan = lab.collect(ann, trial("L1", 1, 2))
    for blank in ["", " \n", "\u{a0}"] {
      expect lab.report(ann, loan, :failed, Remark(blank)) fails e
        and e.message == "Say what went wrong."
    }

    tab = ann.open_tab("/bookings/{loan}")
    tab.click("Failed")
    tab.type("Note (needed if it failed)", "é".repeat(501))
    tab.click("Record result")
    expect tab.is_visible("Keep it to 500 characters.") and lab.record(loan).test_result is none
    tab.type("Note (needed if it failed)", "é".repeat(500))
    tab.click("Record result")
    expect lab.record(loan).test_result?.note == "é".repeat(500)
  })
}

test "a result can be recorded long after the return, and the booking stays as it was" {
  play(() => {
    (lab, ann) = (open_lab(), joined("ann"))
    loan = lab.collect(ann, trial("L1", 1, 2))
    lab.check_in(loan, "V1")
    pass_days(25)
    was = lab.record(loan).summary
    tab = ann.open_tab("/bookings/{loan}")
    expect tab.is_visible("No result has been recorded.")
    tab.click("Failed")
    tab.type("Note (needed if it failed)", "VPN drops")
    tab.click("Record result")
    expect tab.texts(css(".test-result")) == ["Failed VPN drops Fri, Mar 26, 2027, by ann"]
    expect lab.record(loan).summary == was

    kill()
    start([])
    lab.report(lab.keeper, loan, :not_tested)
    expect lab.record(loan).history[..2].map(it => "{it.name}: {it.text}")
      == ["kim: Result recorded: Not tested.", "ann: Result recorded: Failed. VPN drops"]
    expect messages(ann)[0] == "Result recorded: Not tested."
  })
}

test "a result isn't replaced from a page that's behind, even if it was changed back" {
  play(() => {
    (lab, ann) = (open_lab(), joined("ann"))
    loan = lab.collect(ann, trial("L1", 1, 2))
    lab.report(ann, loan, :passed)
    late = lab.reporting(loan, :failed, "VPN drops")
    lab.report(ann, loan, :not_tested)
    lab.report(ann, loan, :passed)
    expect lab.keeper.send(late) fails e and e.code == "changed_elsewhere"
  })
}

test "a keeper's open page doesn't record over a result that has just come in" {
  play(() => {
    (lab, ann) = (open_lab(), joined("ann"))
    loan = lab.collect(ann, trial("L1", 1, 2))
    tab = lab.keeper.open_tab("/bookings/{loan}")
    tab.click("Passed")
    lab.report(ann, loan, :failed, "VPN drops")
    wait(each(0s, 10s))
    tab.click("Record result")
    expect lab.record(loan).test_result?.outcome == Outcome.failed
  })
}

test "if a borrower and a keeper record at once, just one of them succeeds" {
  play(() => {
    (lab, ann) = (open_lab(), joined("ann"))
    loan = lab.collect(ann, trial("L1", 1, 2))
    racing = [
      ann.new_call(lab.reporting(loan, :failed, "VPN drops")),
      lab.keeper.new_call(lab.reporting(loan, :passed, "")),
    ]

    simulate(only: [], () => {
      replies = tasks.map_index(2, i => racing[i].send())
      expect replies.count(reply => reply.status() < 300) == 1
      expect replies.count(reply => reply.contains("changed_elsewhere")) == 1
      winner = if replies[0].status() < 300 { "ann" } else { "kim" }
      expect lab.record(loan).test_result?.recorded_by == winner
    })
  })
}

test "a borrower's returned loans are listed until they have a result of any kind" {
  play(() => {
    (lab, ann, bo) = (open_lab(), joined("ann"), joined("bo"))
    (back, _) = (lab.collect(ann, trial("L1", 1, 2)), lab.collect(ann, trial("L2", 1, 2)))
    ann.send(Server.bookings.cancel(lab.seen(book(ann, trial("L1", 15, 15)))))
    lab.check_in(back, "V1")
    expect rows_in(bo.open_tab("/bookings"), "Results to record").is_empty()
    tab = ann.open_tab("/bookings")
    expect rows_in(tab, "Results to record")
      == ["B1001 ann L1 Latitude Mar 1 2027 Upgrade V1 to V2, reversible Returned Record"]

    tab.click("Record B1001")
    tab.click(each("Passed", "Not tested"))
    tab.click("Record result")
    tab.click("Your bookings")
    expect rows_in(tab, "Results to record").is_empty() and rows_in(tab, "Ended").size == 2
  })
}

test "the message about a check-in asks for a result if there's none, and the history doesn't" {
  play(() => {
    (lab, ann) = (open_lab(), joined("ann"))
    (silent, tested) = (lab.collect(ann, trial("L1", 1, 2)), lab.collect(ann, trial("L2", 1, 2)))
    lab.report(ann, tested, :not_tested)
    found = Reading { version: "V1", condition: :working }
    lab.keeper.send(Server.desk.check_in(lab.seen(silent), found, "No charger"))
    lab.check_in(tested, "V1")
    expect messages(ann)[..2] == [
      "Checked in on V1, working.",
      "Checked in on V1, working. No charger. Open the booking to record your result.",
    ]
    expect lab.record(silent).history[0].text == "Checked in on V1, working. No charger"
  })
}

// The booking that each of someone's messages about a failure is for, newest first.
fn told_of_failure(client: TestClient) -> List<Int> {
  inbox_of(client).filter(it => it.text.contains("has failed on")).map(it => it.booking)
}

test "others who are trying a patch hear once when it fails, and have no warning" {
  play(() => {
    (lab, ann, bo, cy) = (open_rollup_lab(), joined("ann"), joined("bo"), joined("cy"))
    (anns, bos) =
      (lab.collect(ann, rollup_trial("L1", 1, 2)), lab.collect(bo, rollup_trial("L2", 1, 2)))
    cys = book(cy, rollup_trial("L1", 8, 9))
    wait(1m)
    since = checkpoint()
    lab.report(ann, anns, :failed, "VPN drops")
    lab.report(ann, anns, :failed, "The VPN drops")
    wait(1m)
    expect told_of_failure(bo) == [bos] and told_of_failure(ann).is_empty()
    text = "Rollup has failed on V1, in booking B1001: VPN drops"
    expect inbox_of(cy).map(it => (it.booking, it.text[..])) == [(cys, text)]
    for name in ["bo", "cy"] {
      mails = since.outgoing_calls("MAIL {name}@example.com")
      expect mails.size == 1 and mails[0].contains(text)
    }

    expect lab.status(cys) is :confirmed and lab.record(cys).summary.warning is none
    lab.report(ann, anns, :passed)
    lab.report(ann, anns, :failed, "It dropped again")
    expect told_of_failure(cy) == [cys, cys]
  })
}

test "a failure is told for each other open booking of that patch and version, but not to its recorder" {
  play(() => {
    (lab, ann, bo) = (open_rollup_lab(), joined("ann"), joined("bo"))
    failing = lab.collect(ann, rollup_trial("L1", 1, 2))
    anns = book(ann, rollup_trial("L1", 8, 8))
    _ = book(lab.keeper, rollup_trial("L1", 15, 15))
    _ = book(bo, rollup_trial("L2", 1, 1))  // It's missed by tomorrow.
    _ = (book(bo, rollup_trial("L3", 8, 8), "V2"), book(bo, trial("L2", 22, 22)))
    bo.send(Server.bookings.cancel(lab.seen(book(bo, rollup_trial("L2", 8, 8)))))
    waiting = book(bo, Plan { ..rollup_trial("L2", 15, 15), is_permanent: true })
    expect lab.status(waiting) is :waiting
    pass_days(1)
    lab.report(lab.keeper, failing, :failed, "VPN drops")
    expect told_of_failure(ann) == [anns] and told_of_failure(bo) == [waiting]
    expect told_of_failure(lab.keeper).is_empty()
  })
}

// The page where someone checks their answers, to try the rollup on March 8 and 9.
fn answers_page(tester: TestClient, tag: Str) -> BrowserTab {
  tab = tester.open_tab("/devices/{tag}/book?from=2027-03-08&to=2027-03-09")
  tab.click("Rollup Installs V3")
  tab.click("Yes, I'll roll it back before returning the device")
  tab.click("Continue")
  expect tab.is_visible("Check your answers")
  tab
}

test "a tester reads of a failure that stands before they confirm, even on a version that's left out" {
  play(() => {
    (lab, ann, bo, cy) = (open_rollup_lab(), joined("ann"), joined("bo"), joined("cy"))
    lab.report(ann, lab.collect(ann, rollup_trial("L1", 1, 2)), :failed, "VPN drops")
    tab = answers_page(bo, "L2")
    expect tab.is_visible("Rollup has failed on V1.") and tab.count(css(".attention")) == 0
    tab.click("Confirm booking")
    record = bo.send(Server.records.one(1002))
    expect record.summary.status is :confirmed and record.summary.warning is none
    expect record.substitutes.is_empty()

    expect not answers_page(cy, "L3").screen().contains("has failed")
    lab.report(cy, lab.collect(cy, rollup_trial("L3", 1, 2), "V2"), :passed)
    expect lab.rollout() == "failed: V1 failed, V2 passed"
    lab.keeper.send(lab.leaving_out("V1", "Being replaced"))
    expect lab.rollout() == "ready: V1 left_out, V2 passed" and lab.machines_passed() == "3 of 3"
    expect lab.patch_page().results.map(it => it.found.note) == ["", "VPN drops"]
    expect bo.send(Server.bookings.quote(rollup_trial("L2", 9, 9), 1002)).has_failed
    expect not bo.send(Server.bookings.quote(trial("L2", 9, 9), 1002)).has_failed

    pass_days(7)
    lab.check_out(1002)
    lab.report(bo, 1002, :passed)
    expect not bo.send(Server.bookings.quote(rollup_trial("L2", 22, 22), none)).has_failed
  })
}
