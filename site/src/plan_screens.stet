// Making a booking, and changing one. Each asks its questions, and then has the answers checked.
import calls
import router
import time
import widgets/toasts
import ../../share/days { date_of }
import ../../src/bookings { Quote }
import ../../src/devices
import ../../src/records
import ./booking_notices { ApprovalNotice }
import ./booking_screen { PlanFacts }
import ./layout { Shell }
import ./parts { Notice }
import ./plan_form { PlanForm }

view BookScreen(
  tag: Text,
  from: time.Date? = none,
  to: time.Date? = none,
) at "/devices/{tag}/book" in Shell {
  live device = await Server.devices.one(tag)
  var quote: Quote? = none

  <title>"Book {tag}"</title>
  <hgroup><p>{@device.model.name}</p><h1>"Book {tag}"</h1></hgroup>
  <div hidden={@quote is not none}>
    <PlanForm device={@device} changing={none} from={from} to={to} on.quote={@quote = value}/>
  </div>
  if @quote is some(quote) {
    <form
      class="answers"
      on.submit={
        number = await Server.bookings.book(quote.plan, quote.needs)
        toasts.show("Your booking is saved as B{number}.", kind: :success)
        router.push("/bookings/{number}")
      }
    >
      <CheckAnswers quote={quote} on.back={@quote = none}/>
    </form>
  }
}

view ChangeScreen(number: Int) at "/bookings/{number}/change" in Shell {
  live record = await Server.records.one(number)
  live booking = @record.summary
  live device = Server.devices.one(@booking.plan.tag)
  live decision = calls.deciding_on(@booking.seen)
  var quote: Quote? = none

  <title>"Change booking {@booking.reference}"</title>
  <hgroup>
    <p>"{@booking.plan.tag}, {@booking.model}"</p>
    <h1>"Change booking {@booking.reference}"</h1>
  </hgroup>
  if not @record.may_change {
    <p class="inset">"You can't change this booking, since it has ended or isn't yours."</p>
    return
  }
  <div hidden={@quote is not none}>
    if @device is some(device) {
      <PlanForm
        device={device}
        changing={@booking}
        from={date_of(max(@booking.span.first, @record.today))}
        to={date_of(max(@booking.span.last, @record.today))}
        on.quote={@quote = value}
      />
    }
  </div>
  if @quote is some(quote) {
    <form
      class="answers"
      on.submit={
        await Server.bookings.change(@decision.seen, quote.plan, quote.needs)
        router.push("/bookings/{number}")
      }
    >
      <CheckAnswers quote={quote} on.back={@quote = none}/>
    </form>
  }
}

view CheckAnswers(quote: Quote, on.back) {
  <h2 tabindex="-1" autofocus>"Check your answers"</h2>
  <p class="inset">
    "{quote.plan.tag} is expected to be on " <b>{quote.needs}</b> " when you collect it."
  </p>
  if quote.has_failed {
    <p class="inset">
      <b>"{quote.plan.patch.name} has failed on {quote.needs}."</b>
      " You can still try it. Its results are under Patches."
    </p>
  }
  if quote.warning is some(warning) {
    <Notice title="There's a problem with this booking" is_urgent={true}>
      <p><b>{warning}</b></p>
      <p>"You can still book it, or choose other days or another device."</p>
    </Notice>
  }
  if not quote.concerns.is_empty() { <ApprovalNotice concerns={quote.concerns}/> }
  <dl class="facts"><PlanFacts plan={quote.plan} span={quote.span} needs={quote.needs}/></dl>
  <div class="row">
    <button class="primary">
      if quote.concerns.is_empty() { "Confirm booking" } else { "Ask for approval" }
    </button>
    <button type="button" class="link" on.click={on.back()}>"Change your answers"</button>
  </div>
}
