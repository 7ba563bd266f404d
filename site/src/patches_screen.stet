// Every model's patches, and whether each is ready for the offices.
import extra/data_table
import ../../src/patches { ModelPatches }
import ./layout { Shell }
import ./parts { KindIcon, PatchLink, ReadinessBadge }

view PatchesScreen() at "/patches" in Shell {
  live models = await Server.patches.all()

  <title>"Patches"</title>
  <hgroup>
    <h1>"Patches"</h1>
    <p>"A patch is ready for rollout once it has passed on every version that it needs."</p>
  </hgroup>
  if @models.is_empty() { <p class="inset">"The lab has no devices yet."</p> }
  for model in @models {
    <section class="stack" aria-label={model.details.name}>
      <h2 class="with-icon"><KindIcon kind={model.details.kind}/>{model.details.name}</h2>
      <PatchTable model={model}/>
    </section>
  }
}

view PatchTable(model: ModelPatches) {
  live columns = [
    data_table.column("name", "Patch", width: 560, cell_class: "wrap"),
    data_table.column("id.installs", "Installs", sortable: false, width: 280),
    data_table.column("readiness", "Status", width: 250),
  ]
  live table = data_table.table(model.patches, it => "{it.name}\n{it.id.installs}", @columns)

  <data_table.Table
    table={@table}
    label="Patches for {model.details.name}"
    empty="No patch is listed or booked."
  >
    view cell(patch, field) {
      match field {
        "name" => <PatchLink id={patch.id}>{patch.name}</PatchLink>
        "readiness" => <ReadinessBadge readiness={patch.readiness}/>
        else => "{patch.id.installs}"
      }
    }
  </data_table.Table>
  if @table.page_count > 1 { <data_table.Footer table={@table}/> }
}
