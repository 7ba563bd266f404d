// The forms for a device that's going out, is out or is coming back.
import calls
import ../../share/versions
import ../../src/bookings
import ../../src/desk
import ../../src/equipment { Condition }
import ../../src/records { Summary }
import ./parts { Field }
import ./words { condition_label }

pub view CheckOutButton(booking: Summary, ...button) {
  live decision = calls.deciding_on(booking.seen)

  <button
    aria-label="Check out {booking.reference}"
    on.click={await Server.desk.check_out(@decision.seen)}
    ...
  >
    "Check out"
  </button>
}

// The version starts blank, so that the keeper reads it from the device.
pub view CheckInForm(booking: Summary) {
  live decision = calls.deciding_on(booking.seen)
  var typed = ""

  <form class="form" on.submit={await Server.desk.check_in(@decision.seen, form)}>
    <h2>"Check in {booking.plan.tag}"</h2>
    <p>"It should be on version " <b>{booking.due_back_on}</b> "."</p>
    <Field
      label="Version it's really on"
      name="version"
      required
      autocomplete="off"
      on.input={@typed = value}
    />
    // This doesn't wait for the focus to move, since the keeper's next step may be to submit.
    if not @typed.is_blank() and versions.tidy(@typed) != booking.due_back_on {
      <p class="inset">
        "That's unexpected. Later borrowers who need another version will be warned."
      </p>
    }
    <label>
      "Condition"
      <select name="condition" value="working"><ConditionOptions/></select>
    </label>
    <Field label="Note (optional)" name="note"/>
    <button class="primary">"Check in"</button>
  </form>
}

pub view ConditionOptions() {
  for condition in Condition.all {
    <option value={condition.name}>{condition_label(condition)}</option>
  }
}

pub view ReturnDateForm(booking: Summary) {
  live decision = calls.deciding_on(booking.seen)

  <form class="form" on.submit={await Server.bookings.set_return(@decision.seen, form)}>
    <h2>"Change the return date"</h2>
    <Field
      label="New return date"
      name="last_day"
      type="date"
      value={booking.plan.last_day}
      required
    />
    <button>"Save return date"</button>
  </form>
}
