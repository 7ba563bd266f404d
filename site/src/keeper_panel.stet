// What only a keeper sees on a device's screen.
import editing { Draft }
import widgets/toasts
import ../../src/coverage
import ../../src/desk { Reading }
import ../../src/devices { DevicePage }
import ./loan_forms { ConditionOptions }
import ./parts { Fact, Field }

pub view KeeperPanel(device: DevicePage) {
  live stand_in = Server.coverage.of_device(device.tag)

  if @stand_in is some(found) {
    <dl class="figures">
      <Fact label="Office machines it stands in for">{found.machines.with_commas()}</Fact>
    </dl>
  }
  if device.bookings.first_where(it => it.status is :on_loan | :overdue) is some(loan) {
    <p><a href="/bookings/{loan.number}">"Check in {device.tag}"</a></p>
  } else {
    <details>
      <summary>"Record its actual state"</summary>
      <StateForm
        tag={device.tag}
        saved={Reading { version: device.version, condition: device.condition }}
      />
    </details>
  }
}

view StateForm(tag: Text, saved: Reading) {
  var draft = Draft.of(saved)

  <form
    class="form"
    edits={edit @draft}
    key={tag}
    on.submit={
      await Server.desk.record_state(tag, form)
      form.reset()
      toasts.show("The state of {tag} is recorded.", kind: :success)
    }
  >
    <Field label="Version it's really on" value={edit @draft.version} required/>
    <label>"Condition" <select value={edit @draft.condition}><ConditionOptions/></select></label>
    <Field label="Note (optional)" name="note"/>
    <button>"Record state"</button>
  </form>
}
