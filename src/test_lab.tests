// The small lab that scenes are set in.
import calls { Edit, ExportCall, Seen }
import test_tabs { BrowserTab, css }
import server/scenarios { TestClient }
import ../share/days { HolidayName, date_of, march }
import ./booking { Revision }
import ./bookings
import ./coverage { Census }
import ./decisions { Request }
import ./desk { Reading }
import ./devices
import ./equipment {
  Condition, ModelDetails, OfficeCount, Patch, PatchId, RestoreDays, Tag, Version,
}
import ./exclusions
import ./history { Remark }
import ./holidays { Holiday }
import ./inbox { Shown }
import ./inventory
import ./outcome { Outcome }
import ./patches { PatchPage }
import ./people { invited }
import ./plans { Plan }
import ./records { Record, Status }
import ./results
import ./rollout { Row }

pub data Lab { keeper: TestClient, model_id: Text }

pub const latitude = ModelDetails {
  name: "Latitude",
  kind: :laptop,
  software: "Windows",
  restore_days: 2,
}

pub const upgrade = Patch { name: "Upgrade", installs: "V2" }

// Kim keeps three laptops, which take two working days to restore. L1 and L2 are on V1, and L3 is
// on V2.
pub fn open_lab(listed: Patch = upgrade) -> Lab {
  (keeper, _) = invited("kim", :keeper)
  model_id = keeper.send(Server.inventory.add_model(latitude))
  keeper.send(Server.inventory.add_patch(model_id, listed))
  keeper.send(Server.inventory.add_device(model_id, "L1", "V1"))
  keeper.send(Server.inventory.add_device(model_id, "L2", "V1"))
  keeper.send(Server.inventory.add_device(model_id, "L3", "V2"))
  Lab { keeper, model_id }
}

pub const rollup = Patch { name: "Rollup", installs: "V3" }

// Here the model's one patch is the rollup. Five office machines run V1, and three run V2.
pub fn open_rollup_lab() -> Lab {
  lab = open_lab(listed: rollup)
  lab.count_machines([("V1", 5), ("V2", 3)])
  lab
}

pub fn rollup_trial(tag: Tag, first: Int, last: Int) -> Plan {
  Plan { ..trial(tag, first, last), patch: rollup }
}

pub fn Lab.patch_page(self, patch: Patch = rollup) -> PatchPage {
  @keeper.send(Server.patches.one(PatchId(@model_id, patch)))
}

pub fn Lab.row(self, version: Str, patch: Patch = rollup) -> Seen<Row> {
  rows = @patch_page(patch).rows
  Seen.of(copy rows.first_where(it => it.version == version) else panic("there's no such row"))
}

pub fn Lab.leaving_out(
  self,
  version: Str,
  reason: Remark,
  patch: Patch = rollup,
) -> ExportCall<()> {
  Server.exclusions.leave_out(PatchId(@model_id, patch), @row(version, patch), reason)
}

pub fn Lab.putting_back(self, version: Str, patch: Patch = rollup) -> ExportCall<()> {
  Server.exclusions.put_back(PatchId(@model_id, patch), @row(version, patch))
}

// As in "5 of 8".
pub fn Lab.machines_passed(self, patch: Patch = rollup) -> Text {
  covered = @keeper.send(Server.coverage.of_patch(PatchId(@model_id, patch)))
  "{covered.passed} of {covered.needed}"
}

// As in "not_ready: V1 passed, V2 booked".
pub fn Lab.rollout(self, patch: Patch = rollup) -> Text {
  shown = @patch_page(patch)
  "{shown.patch.readiness.name}: {shown.rows.map(it => "{it.version} {it.standing.name}").join(", ")}"
}

pub fn Lab.counting(self, counts: [(Str, Int)]) -> ExportCall<Census> {
  var rows = List<OfficeCount>()
  for id, (version, machines) in counts { rows.push(OfficeCount { id, version, machines }) }
  saved = @keeper.send(Server.coverage.census(@model_id))
  Server.coverage.save_census(@model_id, Edit.of(saved, Census { rows }))
}

pub fn Lab.count_machines(self, counts: [(Str, Int)]) { _ = @keeper.send(@counting(counts)) }

// A plan to try the upgrade on these days of March, and then roll it back.
pub fn trial(tag: Tag, first: Int, last: Int) -> Plan {
  (first_day, last_day) = (date_of(march(first)), date_of(march(last)))
  Plan { tag, first_day, last_day, patch: upgrade, is_permanent: false }
}

// The same, but the upgrade can't be rolled back.
pub fn for_good(tag: Tag, first: Int, last: Int) -> Plan {
  Plan { ..trial(tag, first, last), is_permanent: true }
}

// The text of each row of the table that has this title.
pub fn rows_in(tab: BrowserTab, title: Str) -> List<Text> {
  tab.texts(css("section[aria-label='{title}'] tbody tr"))
}

pub fn book(tester: TestClient, plan: Plan, needs: Version = "V1") -> Int {
  tester.send(Server.bookings.book(plan, needs))
}

pub fn Lab.record(self, number: Int) -> Record { @keeper.send(Server.records.one(number)) }
pub fn Lab.status(self, number: Int) -> Status { @record(number).summary.status }
pub fn Lab.seen(self, number: Int) -> Seen<Revision> { Seen.of(@record(number).summary.seen) }

// The day of March through which each of these bookings is restoring, as its own page says.
pub fn Lab.restored(self, numbers: [Int]) -> List<Int> {
  numbers.map(number => @record(number).summary.span.restored - march(0))
}

pub fn Lab.request(self, number: Int) -> Seen<Request> {
  Seen.of(@record(number).request else panic("there's nothing to approve"))
}

pub fn Lab.check_out(self, number: Int) { @keeper.send(Server.desk.check_out(@seen(number))) }

// Books it and checks it out, and returns its number.
pub fn Lab.collect(self, tester: TestClient, plan: Plan, needs: Version = "V1") -> Int {
  number = book(tester, plan, needs)
  @check_out(number)
  number
}

pub fn Lab.reporting(self, number: Int, outcome: Outcome, note: Remark) -> ExportCall<()> {
  Server.results.record(Seen.of(@record(number).recording), outcome, note)
}

pub fn Lab.report(self, client: TestClient, number: Int, outcome: Outcome, note: Remark = "") {
  client.send(@reporting(number, outcome, note))
}

pub fn Lab.check_in(self, number: Int, version: Version) {
  @keeper.send(Server.desk.check_in(@seen(number), Reading { version, condition: :working }, ""))
}

pub fn Lab.record_state(self, tag: Tag, version: Version, condition: Condition = :working) {
  saved = @keeper.send(Server.devices.one(tag))
  was = Reading { version: saved.version, condition: saved.condition }
  _ = @keeper.send(Server.desk.record_state(tag, Edit.of(was, Reading { version, condition }), ""))
}

pub fn Lab.model(self) -> ModelDetails { @keeper.send(Server.inventory.model(@model_id)).details }

pub fn Lab.set_restore_days(self, restore_days: RestoreDays) {
  saved = @model()
  change = Edit.of(saved, ModelDetails { ..saved, restore_days })
  _ = @keeper.send(Server.inventory.update_model(@model_id, change))
}

// These take a day of March.
pub fn adding_holiday(day: Int, name: HolidayName = "Founders Day") -> ExportCall<()> {
  Server.holidays.add(date_of(march(day)), name)
}

pub fn removing_holiday(day: Int) -> ExportCall<()> {
  Server.holidays.remove(Seen.of(Holiday { day: march(day), name: "Founders Day" }))
}

pub fn Lab.add_holiday(self, day: Int, name: HolidayName = "Founders Day") {
  @keeper.send(adding_holiday(day, name))
}

pub fn Lab.remove_holiday(self, day: Int) { @keeper.send(removing_holiday(day)) }

// These two give someone's messages as the page does, newest first.
pub fn inbox_of(client: TestClient) -> List<Shown> { client.send(Server.inbox.list()) }

pub fn messages(client: TestClient) -> List<Text> { inbox_of(client).map(it => copy it.text) }

pub fn pass_days(count: Int) { scenarios.move_clock(24h * count) }
