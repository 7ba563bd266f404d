import tasks
import test_tabs { css }
import server/scenarios { kill, start, wait }
import ./account { joined }
import ./bookings
import ./desk { Reading }
import ./inbox
import ./main { play }
import ./records
import ./test_lab { book, open_lab, pass_days, rows_in, trial }

with scenarios, test_tabs

test "only a collected loan gets a result, and only from its borrower or a keeper" {
  play(() => {
    (lab, ann, bo) = (open_lab(), joined("ann"), joined("bo"))
    (loan, dropped) = (book(ann, trial("L1", 1, 2)), book(ann, trial("L2", 1, 2)))
    ann.send(Server.bookings.cancel(lab.seen(dropped)))
    for number in [loan, dropped] {
      for client in [copy ann, copy lab.keeper] {
        expect lab.report(client, number, :passed) fails e
          and e.message == "Only a loan that has been collected can have a result."
        expect not client.send(Server.records.one(number)).may_record
      }
    }

    lab.check_out(loan)
    expect lab.report(bo, loan, :passed) fails e and e.kind is :forbidden
    expect not bo.send(Server.records.one(loan)).may_record
    lab.report(each(ann, lab.keeper), loan, :passed)
    expect bo.send(Server.records.one(loan)).test_result?.outcome == Outcome.passed
  })
}

test "a failure needs a note, and no note has more than 500 characters" {
  play(() => {
    (lab, ann) = (open_lab(), joined("ann"))
    loan = lab.collect(ann, trial("L1", 1, 2))
    for blank in ["", " \n", "\u{a0}"] {
      expect lab.report(ann, loan, :failed, Remark(blank)) fails e
        and e.message == "Say what went wrong."
    }

    tab = ann.open_tab("/bookings/{loan}")
    tab.click("Failed")
    tab.type("Note (needed if it failed)", "é".repeat(501))
    tab.click("Record result")
    expect tab.is_visible("Keep it to 500 characters.") and lab.record(loan).test_result is none
    tab.type("Note (needed if it failed)", "é".repeat(500))
    tab.click("Record result")
    expect lab.record(loan).test_result?.note == "é".repeat(500)
  })
}

test "a result can be recorded long after the return, and the booking stays as it was" {
  play(() => {
    (lab, ann) = (open_lab(), joined("ann"))
    loan = lab.collect(ann, trial("L1", 1, 2))
    lab.check_in(loan, "V1")
    pass_days(25)
    was = lab.record(loan).summary
    tab = ann.open_tab("/bookings/{loan}")
    expect tab.is_visible("No result has been recorded.")
    tab.click("Failed")
    tab.type("Note (needed if it failed)", "VPN drops")
    tab.click("Record result")
    expect tab.texts(css(".test-result")) == ["Failed VPN drops Fri, Mar 26, 2027, by ann"]
    expect lab.record(loan).summary == was

    kill()
    start([])
    lab.report(lab.keeper, loan, :not_tested)
    expect lab.record(loan).history[..2].map(it => "{it.name}: {it.text}")
      == ["kim: Result recorded: Not tested.", "ann: Result recorded: Failed. VPN drops"]
    expect ann.send(Server.inbox.list())[0].text == "Result recorded: Not tested."
  })
}

test "a result isn't replaced from a page that's behind, even if it was changed back" {
  play(() => {
    (lab, ann) = (open_lab(), joined("ann"))
    loan = lab.collect(ann, trial("L1", 1, 2))
    lab.report(ann, loan, :passed)
    late = lab.reporting(loan, :failed, "VPN drops")
    lab.report(ann, loan, :not_tested)
    lab.report(ann, loan, :passed)
    expect lab.keeper.send(late) fails e and e.code == "changed_elsewhere"
  })
}

test "a keeper's open page doesn't record over a result that has just come in" {
  play(() => {
    (lab, ann) = (open_lab(), joined("ann"))
    loan = lab.collect(ann, trial("L1", 1, 2))
    tab = lab.keeper.open_tab("/bookings/{loan}")
    tab.click("Passed")
    lab.report(ann, loan, :failed, "VPN drops")
    wait(each(0s, 10s))
    tab.click("Record result")
    expect lab.record(loan).test_result?.outcome == Outcome.failed
  })
}

test "if a borrower and a keeper record at once, just one of them succeeds" {
  play(() => {
    (lab, ann) = (open_lab(), joined("ann"))
    loan = lab.collect(ann, trial("L1", 1, 2))
    racing = [
      ann.new_call(lab.reporting(loan, :failed, "VPN drops")),
      lab.keeper.new_call(lab.reporting(loan, :passed, "")),
    ]

    simulate(only: [], () => {
      replies = tasks.map_index(2, i => racing[i].send())
      expect replies.count(reply => reply.status() < 300) == 1
      expect replies.count(reply => reply.contains("changed_elsewhere")) == 1
      winner = if replies[0].status() < 300 { "ann" } else { "kim" }
      expect lab.record(loan).test_result?.recorded_by == winner
    })
  })
}

test "a borrower's returned loans are listed until they have a result of any kind" {
  play(() => {
    (lab, ann, bo) = (open_lab(), joined("ann"), joined("bo"))
    (back, _) = (lab.collect(ann, trial("L1", 1, 2)), lab.collect(ann, trial("L2", 1, 2)))
    ann.send(Server.bookings.cancel(lab.seen(book(ann, trial("L1", 15, 15)))))
    lab.check_in(back, "V1")
    expect rows_in(bo.open_tab("/bookings"), "Results to record").is_empty()
    tab = ann.open_tab("/bookings")
    expect rows_in(tab, "Results to record")
      == ["B1001 ann L1 Latitude Mar 1 2027 Upgrade V1 to V2, reversible Returned Record"]

    tab.click("Record B1001")
    tab.click(each("Passed", "Not tested"))
    tab.click("Record result")
    tab.click("Your bookings")
    expect rows_in(tab, "Results to record").is_empty() and rows_in(tab, "Ended").size == 2
  })
}

test "the message about a check-in asks for a result if there's none, and the history doesn't" {
  play(() => {
    (lab, ann) = (open_lab(), joined("ann"))
    (silent, tested) = (lab.collect(ann, trial("L1", 1, 2)), lab.collect(ann, trial("L2", 1, 2)))
    lab.report(ann, tested, :not_tested)
    found = Reading { version: "V1", condition: :working }
    lab.keeper.send(Server.desk.check_in(lab.seen(silent), found, "No charger"))
    lab.check_in(tested, "V1")
    expect ann.send(Server.inbox.list())[..2].map(it => it.text) == [
      "Checked in on V1, working.",
      "Checked in on V1, working. No charger. Open the booking to record your result.",
    ]
    expect lab.record(silent).history[0].text == "Checked in on V1, working. No charger"
  })
}
