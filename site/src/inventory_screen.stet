// The keeper's view of how well the lab's devices stand in for the offices' machines.
import extra/data_table
import ../../src/coverage { ModelCoverage, VersionCoverage }
import ../../src/sample
import ./layout { Shell }
import ./parts { Fact, KindIcon }

view InventoryScreen() at "/inventory" in Shell {
  live models = await Server.coverage.all()
  live versions = @models.flat_map(it => copy it.versions)
  live unmatched = @versions.filter(it => it.devices.is_empty()).sum(it => it.machines)

  <title>"Inventory"</title>
  <header class="row">
    <h1>"Inventory"</h1>
    <a class="button end" href="/inventory/holidays">"Holidays"</a>
    <a class="button primary" href="/inventory/new">"Add a model"</a>
  </header>
  if @models.is_empty() {
    <p class="inset">
      "The inventory is empty. Add your first model, or try the service with an invented lab. Its devices and bookings can't be removed afterward."
    </p>
    <p><button on.click={await Server.sample.load()}>"Load the sample lab"</button></p>
    return
  }
  <dl class="figures">
    <Fact label="Working test devices">"{@versions.sum(it => it.devices.size)}"</Fact>
    <Fact label="Office machines">{@versions.sum(it => it.machines).with_commas()}</Fact>
    <Fact label="Office machines with no stand-in">{@unmatched.with_commas()}</Fact>
  </dl>
  for model in @models {
    <section class="stack" aria-label={model.details.name}>
      <h2 class="with-icon">
        <KindIcon kind={model.details.kind}/>
        <a href="/inventory/models/{model.id}">{model.details.name}</a>
      </h2>
      <CoverageTable model={model}/>
    </section>
  }
}

view CoverageTable(model: ModelCoverage) {
  live columns = [
    data_table.column("version", "{model.details.software} version", width: 240),
    data_table.column("machines", "Office machines", width: 190),
    data_table.column("devices", "Stand-ins", width: 380, cell_class: "wrap", has_data: false),
    data_table.column("cover", "Cover", width: 280, has_data: false),
  ]
  live table = data_table.table(model.versions, it => it.version, @columns)

  <data_table.Table
    table={@table}
    label="Versions of {model.details.name}"
    empty="Open this model to add its devices."
  >
    view cell(row, field) {
      match field {
        "devices" => <div class="row">
          for tag in row.devices { <a href="/devices/{tag}">{tag}</a> }
          if row.devices.is_empty() { "None" }
        </div>
        "cover" => <Cover row={row}/>
        else => "{@table.cell_text(row, field)}"
      }
    }
  </data_table.Table>
  if @table.page_count > 1 { <data_table.Footer table={@table}/> }
}

view Cover(row: VersionCoverage) {
  if row.machines == 0 {
    <span class="badge">"Not in service"</span>
  } else if row.devices.is_empty() {
    <span class="badge danger">"No stand-in"</span>
  } else if row.remaining == 0 {
    <span class="badge danger">"None after booked patches"</span>
  } else if row.devices.size == 1 {
    <span class="badge warning">"Last device"</span>
  } else {
    <span class="badge success">"Covered"</span>
  }
}
