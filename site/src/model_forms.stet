// The forms on a model's screen.
import editing { Draft }
import widgets/toasts
import ../../src/coverage { Census }
import ../../src/equipment { Kind, ModelDetails, Patch }
import ../../src/inventory
import ./parts { Field }

pub view DetailsFields(edit details: Draft<ModelDetails>) {
  <Field label="Make and model" value={edit @details.name} required/>
  <label>
    "Kind"
    <select value={edit @details.kind} required>
      for kind in Kind.all { <option value={kind.name}>{kind.name}</option> }
    </select>
  </label>
  <Field label="Software that's patched" value={edit @details.software} required/>
  <Field label="Working days to restore" type="number" value={edit @details.restore_days} required/>
}

pub view DetailsForm(model_id: Text, details: ModelDetails) {
  var draft = Draft.of(details)

  <form
    class="form"
    edits={edit @draft}
    key={model_id}
    on.submit={
      await Server.inventory.update_model(model_id, form)
      toasts.show("The details are saved.", kind: :success)
    }
  >
    <h2>"Details"</h2>
    <DetailsFields details={edit @draft}/>
    <button>"Save details"</button>
  </form>
}

pub view NewDeviceForm(model_id: Text) {
  <form
    class="field-row"
    on.submit={
      await Server.inventory.add_device(model_id, form)
      form.reset()
    }
  >
    <Field label="Asset tag" name="tag" required/>
    <Field label="Installed version" name="version" required/>
    <button>"Add device"</button>
  </form>
}

pub view CensusForm(model_id: Text, census: Census) {
  var draft = Draft.of(census)

  <form
    edits={edit @draft}
    key={model_id}
    on.submit={
      await Server.coverage.save_census(model_id, form)
      toasts.show("The counts are saved.", kind: :success)
    }
  >
    <h2>"Office machines"</h2>
    <p>"A version is in service while any machine runs it. Testers don't see these numbers."</p>
    for i, row in @draft.rows {
      <div class="field-row">
        <Field label="Version" aria-label="Version {i + 1}" value={edit @draft.rows[i].version}/>
        <Field
          label="Machines"
          aria-label="Machines {i + 1}"
          inputmode="numeric"
          value={edit @draft.rows[i].machines}
        />
        <button
          type="button"
          aria-label="Remove {row.version.text()}"
          on.click={_ = @draft.rows.remove(i)}
        >
          "Remove"
        </button>
      </div>
    }
    <div class="row">
      <button class="primary">"Save counts"</button>
      <button type="button" on.click={@draft.rows.add().id.set(Random.below(1 << 50))}>
        "Add a version"
      </button>
    </div>
  </form>
}

pub view Patches(model_id: Text, patches: List<Patch>) {
  <section class="stack">
    <h2>"Patches offered to testers"</h2>
    <ul class="list patches">
      for patch in patches key patch.name {
        <li>
          <div>{patch.name} <small>"Installs {patch.installs}"</small></div>
          <button
            aria-label="Remove {patch.name}"
            on.click={await Server.inventory.remove_patch(model_id, patch)}
          >
            "Remove"
          </button>
        </li>
      }
    </ul>
    <form
      class="field-row"
      on.submit={
        await Server.inventory.add_patch(model_id, form)
        form.reset()
      }
    >
      <Field label="Patch name" name="name" required/>
      <Field label="Version it installs" name="installs" required/>
      <button>"Add patch"</button>
    </form>
  </section>
}
