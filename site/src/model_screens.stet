// Adding a model, and keeping one up to date.
import editing { Draft }
import router
import extra/data_table
import ../../src/coverage { StandIn }
import ../../src/equipment { ModelDetails }
import ../../src/inventory
import ./layout { Shell }
import ./model_forms { CensusForm, DetailsFields, DetailsForm, NewDeviceForm, Patches }
import ./words { condition_label }

view NewModelScreen() at "/inventory/new" in Shell {
  var draft = Draft<ModelDetails>.blank()

  <title>"Add a model"</title>
  <h1>"Add a model"</h1>
  <form
    class="form"
    edits={edit @draft}
    key={1}
    on.submit={
      id = await Server.inventory.add_model(form)
      router.push("/inventory/models/{id}")
    }
  >
    <DetailsFields details={edit @draft}/>
    <button class="primary">"Add model"</button>
  </form>
}

view ModelScreen(id: Text) at "/inventory/models/{id}" in Shell {
  live model = await Server.inventory.model(id)
  live covered = await Server.coverage.of_model(id)
  live census = await Server.coverage.census(id)

  <title>{@model.details.name}</title>
  <hgroup><p>"Model"</p><h1>{@model.details.name}</h1></hgroup>
  <div class="with-aside">
    <div>
      <section class="stack" aria-label="Test devices">
        <h2>"Test devices"</h2>
        <DeviceTable devices={@covered.devices}/>
        <NewDeviceForm model_id={id}/>
      </section>
      <CensusForm model_id={id} census={@census}/>
      <Patches model_id={id} patches={@model.patches}/>
    </div>
    <aside><section><DetailsForm model_id={id} details={@model.details}/></section></aside>
  </div>
}

view DeviceTable(devices: List<StandIn>) {
  live columns = [
    data_table.column("tag", "Device"),
    data_table.column("version", "Last seen on"),
    data_table.column("condition", "Condition"),
    data_table.column("machines", "Stands in for"),
  ]
  live table = data_table.table(devices, it => it.tag, @columns)

  <data_table.Table table={@table} label="Test devices" empty="There are none yet.">
    view cell(device, field) {
      match field {
        "tag" => <a href="/devices/{device.tag}">{device.tag}</a>
        "condition" => "{condition_label(device.condition)}"
        "machines" => "{device.machines.with_noun("machine", "machines")}"
        else => "{device.version}"
      }
    }
  </data_table.Table>
  if @table.page_count > 1 { <data_table.Footer table={@table}/> }
}
