// One patch: how it stands on each version, and its results.
import extra/data_table
import ../../share/days { full_text }
import ../../src/account
import ../../src/coverage { PatchCoverage }
import ../../src/equipment { PatchId }
import ../../src/patches { LoanResult }
import ../../src/rollout { Row }
import ./exclusion_form { ExclusionForm }
import ./layout { Shell }
import ./parts { Fact, OutcomeBadge, ReadinessBadge }
import ./words { standing_label, standing_tone }

// A name may be anything, even "..", so it can't be a segment of the path.
view PatchScreen(
  model_id: Text,
  name: Text = "",
  installs: Text = "",
) at "/patches/{model_id}" in Shell {
  live page = await Server.patches.one(PatchId { model_id, name_key: name, installs })
  live is_keeper = await Server.account.is_keeper()
  live patch = @page.patch

  <title>{@patch.name}</title>
  <hgroup><p>"Patch for {@page.model.name}"</p><h1>{@patch.name}</h1></hgroup>
  <dl class="facts">
    <Fact label="Status"><ReadinessBadge readiness={@patch.readiness}/></Fact>
    <Fact label="Installs">"{@page.model.software} {installs}"</Fact>
  </dl>
  if @is_keeper {
    <KeeperVersions patch={@patch.id} rows={@page.rows} key={@patch.id}/>
  } else {
    <VersionTable patch={@patch.id} rows={@page.rows} covered={none}/>
  }
  <ResultTable results={@page.results}/>
}

view KeeperVersions(patch: PatchId, rows: List<Row>) {
  live covered = Server.coverage.of_patch(patch)

  if @covered is some(found) {
    <dl class="figures">
      <Fact label="Office machines on needed versions that have passed">
        "{found.passed.with_commas()} of {found.needed.with_noun("machine", "machines")}"
      </Fact>
    </dl>
    <VersionTable patch={patch} rows={rows} covered={found}/>
  }
}

// Only a keeper has `covered`.
view VersionTable(patch: PatchId, rows: List<Row>, covered: PatchCoverage?) {
  live columns = [
    data_table.column("version", "Version", sortable: false, width: 220),
    data_table.column("standing", "Status", width: 480, cell_class: "wrap", has_data: false),
    data_table.column(
      "machines",
      "Office machines",
      hidden: covered is none,
      width: 160,
      numeric: true,
      has_data: false,
    ),
    data_table.column(
      "rollout",
      "Rollout",
      hidden: covered is none,
      width: 200,
      cell_class: "wrap",
      has_data: false,
    ),
  ]
  live table = data_table.table(rows, it => it.version, @columns)

  <section class="stack" aria-label="Versions">
    <h2>"Versions"</h2>
    <data_table.Table
      table={@table}
      label="Versions"
      empty="The offices run no version that needs this patch."
    >
      view cell(row, field) {
        match field {
          "version" => <div class="lines">
            <b>{row.version}</b>
            if not row.is_needed { <small>"Not needed"</small> }
          </div>
          "machines" => if covered is some(found) {
            machines: Int =
              found.offices.first_where(it => it.version == row.version)?.machines else 0
            "{machines.with_commas()}"
          }
          "rollout" => <ExclusionForm patch={patch} row={row}/>
          else => <StandingCell model_id={patch.model_id} row={row}/>
        }
      }
    </data_table.Table>
    if @table.page_count > 1 { <data_table.Footer table={@table}/> }
  </section>
}

view StandingCell(model_id: Str, row: Row) {
  <div class="row">
    <span class="badge {standing_tone(row.standing)}">{standing_label(row.standing)}</span>
    if row.standing is :not_tried {
      <a href="/?model={model_id}&version={row.version}">"Find a device on {row.version}"</a>
    }
  </div>
  if row.standing is :left_out(keeper, reason) { <p class="remark">"By {keeper}: {reason}"</p> }
}

view ResultTable(results: List<LoanResult>) {
  live columns = [
    data_table.column("number", "Booking", width: 200, cell_class: "wrap", has_data: false),
    data_table.column("version", "Tested on", width: 170, has_data: false),
    data_table.column("found", "Result", width: 500, cell_class: "wrap", has_data: false),
    data_table.column("recorded", "Recorded", width: 220, cell_class: "wrap", has_data: false),
  ]
  live table = data_table.table(results, it => "B{it.number}", @columns)

  <section class="stack" aria-label="Results">
    <h2>"Results"</h2>
    <data_table.Table table={@table} label="Results" empty="No result has been recorded.">
      view cell(loan, field) { <ResultCell loan={loan} field={field}/> }
    </data_table.Table>
    if @table.page_count > 1 { <data_table.Footer table={@table}/> }
  </section>
}

view ResultCell(loan: LoanResult, field: Str) {
  <div class="lines">
    match field {
      "number" => {
        <a href="/bookings/{loan.number}"><b>"B{loan.number}"</b></a>
        <small>{loan.tester}</small>
      }
      "version" => {
        <span>{loan.version}</span>
        <small>{loan.tag}</small>
      }
      "found" => {
        <OutcomeBadge outcome={loan.found.outcome}/>
        if not loan.found.note.is_empty() { <p class="remark">{loan.found.note}</p> }
      }
      else => {
        <span>{full_text(loan.found.day)}</span>
        <small>"by {loan.found.recorded_by}"</small>
      }
    }
  </div>
}
