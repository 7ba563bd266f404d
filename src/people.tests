import tasks
import test_tabs { css, open_tab }
import server/rules
import server/saved_state
import server/scenarios { TestClient, anonymous, checkpoint, kill, main_host, start, wait }
import ./account { joined, mailed_code, signed_in }
import ./desk
import ./equipment { Patch }
import ./main { play }
import ./people
import ./plans { Plan }
import ./reset
import ./roles { Role }
import ./state
import ./test_lab { book, for_good, messages, open_lab, pass_days, trial }
import ./records

// Returns someone whom the admin has invited, and their account's id.
pub fn invited(name: Str, role: Role = :tester) -> (TestClient, Text) {
  (admin, since) = (signed_in("admin"), checkpoint())
  admin.send(Server.people.invite(name, "{name}@example.com", role))
  anonymous().send(Server.reset.set_password(mailed_code(name, since), "a-password"))
  (signed_in(name), id_of(admin, name))
}

pub fn id_of(staff: TestClient, name: Str) -> Text {
  everyone = staff.send(Server.people.list())
  copy (everyone.first_where(it => it.email == "{name}@example.com") else panic("not listed")).id
}

test "an admin invites someone as a keeper, demotes them, and disables them"
    with scenarios, test_tabs {
  play(() => {
    (office, since) = (signed_in("admin").open_tab("/account"), checkpoint())
    office.click("People")
    office.type("Their name", "ann")
    office.type("Their email", "ann@example.com")
    office.type("Their role", "keeper")
    office.click("Invite")
    anonymous().send(Server.reset.set_password(mailed_code("ann", since), "a-password"))

    ann = signed_in("ann")
    expect ann.send(Server.people.list()).size == 2
    office.click("Make ann@example.com tester")
    expect ann.send(Server.people.list()) fails e and e.kind is :forbidden
    office.click("Disable ann@example.com")
    expect ann.send(Server.people.list()) fails e and e.kind is :signed_out
  })
}

test "keepers can't give a role, or change their equals or an admin" with scenarios {
  play(() => {
    ((ann, _), _) = (invited("ann", :keeper), invited("bo", :keeper))
    inviting = Server.people.invite("cy", "cy@example.com", :keeper)
    expect ann.send(inviting) fails e and e.kind is :forbidden
    for person in ann.send(Server.people.list()) {
      expect ann.send(Server.people.disable(person.id, Seen.of(0))) fails e and e.kind is :forbidden
      expect ann.send(Server.people.enable(person.id)) fails e and e.kind is :forbidden
    }
  })
}

test "an admin can disable another, even the first, but not themselves" with scenarios {
  play(() => {
    ((ann, ann_id), first) = (invited("ann", :admin), signed_in("admin"))
    ann.send(Server.people.disable(id_of(ann, "admin"), Seen.of(0)))
    expect first.send(Server.people.list()) fails e and e.kind is :signed_out
    expect ann.send(Server.people.disable(ann_id, Seen.of(0))) fails e and e.kind is :forbidden
  })
}

const next_patch = Patch { name: "Next", installs: "V3" }

test "disabling a tester cancels what they haven't collected, once the keeper has confirmed"
    with scenarios, test_tabs {
  play(() => {
    (lab, ann, bo) = (open_lab(), joined("ann"), joined("bo"))
    lab.count_machines([("V1", 5)])
    patch = book(ann, for_good("L1", 8, 9))
    later = book(bo, Plan { ..trial("L1", 15, 16), patch: next_patch }, "V2")
    loan = book(ann, Plan { ..trial("L3", 1, 2), patch: next_patch }, "V2")
    lab.check_out(loan)

    tab = lab.keeper.open_tab("/people")
    tab.click("Disable ann@example.com")
    expect tab.has_text(css("dialog"), "1 booking will be canceled")
    tab.click("Keep the account")
    expect lab.status(patch) is :confirmed and ann.send(Server.account.my_name()) == "ann"

    tab.click("Disable ann@example.com")
    tab.click("Yes, disable it")
    entry = copy lab.record(patch).history[0]
    expect lab.status(patch) is :canceled
    expect (entry.name, entry.text)
      == ("kim", "Canceled because the borrower's account was disabled")
    expect lab.record(later).summary.warning == "L1 is now expected to be on V1, and not V2."
    expect lab.record(later).substitutes.map(it => it.plan)
      == [Plan { ..trial("L3", 15, 16), patch: next_patch }]
    expect messages(bo).size == 1
    _ = book(bo, trial("L1", 8, 8))

    expect lab.status(loan) is :on_loan
    lab.check_in(loan, "V2")
    tab.click("Enable ann@example.com")
    expect signed_in("ann").send(Server.records.mine()).open.is_empty()
  })
}

test "disabling a tester also cancels what's waiting, was missed or lost its place" with scenarios {
  play(() => {
    (lab, (ann, ann_id), bo) = (open_lab(), invited("ann"), joined("bo"))
    (loan, untouched) = (book(bo, trial("L1", 1, 1)), book(bo, trial("L2", 22, 22)))
    own = [trial("L1", 4, 4), trial("L2", 1, 1), for_good("L2", 15, 15)].map(it => book(ann, it))
    lab.check_out(loan)
    pass_days(2)
    lab.check_in(loan, "V1")
    expect own.map(it => lab.status(it).name).join(" ") == "displaced missed waiting"

    lab.keeper.send(Server.people.disable(ann_id, Seen.of(3)))
    expect own.all(it => lab.status(it) is :canceled) and lab.status(untouched) is :confirmed
  })
}

test "a booking that's made while the keeper is deciding isn't canceled unseen"
    with scenarios, test_tabs {
  play(() => {
    (lab, ann) = (open_lab(), joined("ann"))
    tab = lab.keeper.open_tab("/people")
    _ = book(ann, trial("L1", 8, 9))
    wait(5s)
    tab.click("Disable ann@example.com")
    second = book(ann, trial("L2", 8, 9))
    wait(5s)
    tab.click("Yes, disable it")
    expect tab.screen().contains("Their bookings have changed")
    expect ann.send(Server.records.mine()).open.size == 2

    tab.click("Disable ann@example.com")
    expect tab.has_text(css("dialog"), "2 bookings will be canceled")
    tab.click("Yes, disable it")
    expect lab.status(second) is :canceled
  })
}

test "if a tester is disabled as they book or collect, just one of the two happens" with scenarios {
  play(() => {
    (lab, (ann, ann_id)) = (open_lab(), invited("ann"))
    seen = lab.seen(book(ann, trial("L1", 1, 2)))
    rival = each(
      ann.new_call(Server.bookings.book(trial("L2", 1, 2), "V1")),
      lab.keeper.new_call(Server.desk.check_out(seen)),
    )
    racing = [rival, lab.keeper.new_call(Server.people.disable(ann_id, Seen.of(1)))]
    simulate(only: [], () => {
      replies = tasks.map_index(2, i => racing[i].send())
      expect replies.count(reply => reply.status() < 300) == 1
      expect replies.all(reply => reply.status() < 500)
    })
  })
}

// Earlier releases disabled an account like this, and left its bookings alone.
fn disable_as_before(id: Str) {
  kill()
  main_host().run_function(() => {
    with saved_state.Store = database.open_in("data", state.store_options) {
      database.change(rules.no_caller(), (_, tx) => {
        members.disable(edit tx, id, members.allowed_by_app(), database)
      })
    }
  })

  start([])
}

test "an account that an earlier release disabled keeps its bookings, but can't collect them"
    with scenarios {
  play(() => {
    (lab, (ann, ann_id)) = (open_lab(), invited("ann"))
    number = book(ann, trial("L1", 1, 2))
    disable_as_before(ann_id)
    expect lab.status(number) is :due_out
    expect lab.check_out(number) fails e
      and e.message == "That booking can't be collected, since ann's account is disabled."
    lab.keeper.send(Server.bookings.cancel(lab.seen(number)))
    expect lab.status(number) is :canceled
  })
}
