// The questions that a tester answers to book a device.
import calls
import time
import ../../src/bookings { Quote }
import ../../src/devices { DevicePage, Month }
import ../../src/equipment { Patch }
import ../../src/plans { Plan }
import ../../src/records { Summary }
import ./calendar_views { MonthCalendar }
import ./parts { Field }

// `changing` is the booking that the answers start from, if they're to replace one.
pub view PlanForm(
  device: DevicePage,
  changing: Summary?,
  from: time.Date?,
  to: time.Date?,
  on.quote: Quote,
) {
  var starts = from
  var month = from?.year_month()
  live loaded = Server.devices.month(device.tag, @month)
  live calendar = calls.keep_previous(@loaded)

  fn ask_for_quote(
    first_day: time.Date,
    last_day: time.Date,
    listed: Text,
    own: Patch?,
    is_permanent: Bool,
  ) {
    patch = own
      else device.patches.first_where(it => it.name == listed)
      else fail calls.invalid("Choose a patch.", field: "listed")
    plan = Plan { tag: device.tag, first_day, last_day, patch, is_permanent }
    await on.quote(await Server.bookings.quote(plan, changing?.number))
  }

  <div class="form-and-calendar">
    // allow(unchecked-edit): this only asks for a quote, and saving that checks the revision.
    <form class="form" on.submit={await ask_for_quote(form)}>
      <div class="pair">
        <Field label="First day" name="first_day" type="date" value={edit @starts} required/>
        <Field label="Return date" name="last_day" type="date" value={to} required/>
      </div>
      <PatchQuestion patches={device.patches} chosen={changing?.plan.patch}/>
      <RollbackQuestion is_permanent={changing?.plan.is_permanent}/>
      <button class="primary">"Continue"</button>
    </form>
    if @calendar.value is some(shown) {
      <MonthCalendar shown={shown} on.turn={@month = value} on.pick={@starts = value}/>
    }
  </div>
}

view PatchQuestion(patches: List<Patch>, chosen: Patch?) {
  live starts_as_own = if chosen is some(patch) {
    not patches.has(patch)
  } else {
    patches.is_empty()
  }

  var is_own = @starts_as_own

  <fieldset name="listed">
    <legend>"Which patch will you test?"</legend>
    for patch in patches key patch.name {
      <label>
        <input
          type="radio"
          name="listed"
          value={patch.name}
          checked={chosen == patch}
          required
          on.change={@is_own = false}
        />
        <span class="lines">{patch.name} <small>" Installs {patch.installs}"</small></span>
      </label>
    }
    <label>
      <input
        type="radio"
        name="listed"
        value=""
        checked={@starts_as_own}
        on.change={@is_own = true}
      />
      "Another patch"
    </label>
    if @is_own {
      <div class="inset stack">
        <Field label="Patch name" name="own.name" value={chosen?.name else ""} required/>
        <Field
          label="Version it installs"
          name="own.installs"
          value={chosen?.installs else ""}
          required
        />
      </div>
    }
  </fieldset>
}

view RollbackQuestion(is_permanent: Bool?) {
  <fieldset name="is_permanent">
    <legend>"Can it be rolled back?"</legend>
    <label>
      <input
        type="radio"
        name="is_permanent"
        value="false"
        checked={is_permanent == false}
        required
      />
      "Yes, I'll roll it back before returning the device"
    </label>
    <label>
      <input type="radio" name="is_permanent" value="true" checked={is_permanent == true}/>
      "No, it's permanent"
    </label>
  </fieldset>
}
