// Sends a history's steps to the server, as the page would.
import calls { Seen }
import server/scenarios { TestClient, kill, start, wait }
import ../share/days { date_of, march }
import ./bookings { Quote }
import ./decisions { Request }
import ./desk { Reading }
import ./equipment { Patch, PatchId }
import ./exclusions
import ./people { id_of }
import ./plain_lab { PlainLab, Step }
import ./plain_patches { all_versions, listed_patches, rows_of, same_patch }
import ./rollout { Row }
import ./test_lab { Lab, pass_days }

// What the page would ask the tester to confirm for this step, if it would ask at all.
pub fn quote_for(people: [TestClient], step: Step) -> Quote? {
  (asking, needs) = match step {
    :book(_, plan, version) => (Server.bookings.quote(plan, none), version)
    :change(_, number, plan, version) => (Server.bookings.quote(plan, number), version)
    else => return none
  }

  quote = people[Int(step.taken_by())].send(asking) catch _ { return none }
  if quote.needs == needs { quote } else { none }
}

// A refusal has to be one that the server meant, and not a broken rule or a panic.
pub fn is_accepted(lab: Lab, people: [TestClient], was: PlainLab, step: Step) -> Bool {
  send_step(lab, people, was, step) catch refusal {
    is_unlisted = step is :leave_out(patch, _) | :put_back(patch, _)
      and not listed_patches(was).any(it => same_patch(it, patch))
    expect if is_unlisted {
      refusal.kind is :not_found
    } else {
      refusal.kind is :invalid | :forbidden
    }

    return false
  }

  true
}

fn send_step(lab: Lab, people: [TestClient], was: PlainLab, step: Step) {
  keeper = lab.keeper
  match step {
    :book(who, plan, needs) => _ = people[Int(who)].send(Server.bookings.book(plan, needs))
    :change(who, number, plan, needs) =>
      people[Int(who)].send(Server.bookings.change(lab.seen(number), plan, needs))
    :cancel(who, number) => people[Int(who)].send(Server.bookings.cancel(lab.seen(number)))
    :set_return(who, number, day) =>
      people[Int(who)].send(Server.bookings.set_return(lab.seen(number), date_of(day)))
    :approve(number) => keeper.send(Server.decisions.approve(any_request(lab, number)))
    :decline(number) => keeper.send(Server.decisions.decline(any_request(lab, number), "No."))
    :check_out(number) => lab.check_out(number)
    :check_in(number, version, condition) =>
      keeper.send(Server.desk.check_in(lab.seen(number), Reading { version, condition }, ""))
    :record(tag, version, condition) => lab.record_state(tag, version, condition)
    :count_machines(in_service) =>
      lab.count_machines(all_versions.map(it => (it[..], in_service.count(other => other == it))))
    :set_restore_days(count) => lab.set_restore_days(count)
    :add_holiday(day) => lab.add_holiday(day - march(0))
    :remove_holiday(day) => lab.remove_holiday(day - march(0))
    :disable_and_enable(who) => {
      id = id_of(keeper, who.name)
      keeper.send(Server.people.disable(id, Seen.of(was.uncollected(who).size)))
      keeper.send(Server.people.enable(id))
    }
    :report(who, number, outcome, note) => lab.report(people[Int(who)], number, outcome, note)
    :leave_out(patch, version) => keeper.send(
      Server.exclusions.leave_out(
        PatchId(lab.model_id, patch),
        any_row(was, patch, version),
        "Retiring",
      )
    )
    :put_back(patch, version) => keeper.send(
      Server.exclusions.put_back(PatchId(lab.model_id, patch), any_row(was, patch, version))
    )
    :next_day => {
      pass_days(1)
      wait(3s)  // for the hourly job to notice
    }
    :restart => {
      kill()
      start([])
    }
  }
}

// If there's nothing to decide, this makes up a request, for the server to refuse.
fn any_request(lab: Lab, number: Int) -> Seen<Request> {
  record = lab.record(number)
  Seen.of(record.request else Request { booking: record.summary.seen, concerns: [] })
}

// The same goes for a version that has no row.
fn any_row(plain: PlainLab, patch: Patch, version: Str) -> Seen<Row> {
  made_up = Row { version, standing: :not_tried, is_needed: false }
  Seen.of(copy rows_of(plain, patch).first_where(it => it.version == version) else made_up)
}
