// One booking, and what can be done with it.
import calls
import widgets/dialog
import ../../share/days { full_text }
import ../../src/booking { Span }
import ../../src/bookings
import ../../src/plans { Plan }
import ../../src/records { Summary }
import ./booking_table { StatusBadge }
import ./layout { Shell }
import ./parts { Fact, History }

view BookingScreen(number: Int) at "/bookings/{number}" in Shell {
  live record = await Server.records.one(number)
  live booking = @record.summary

  <title>"Booking {@booking.reference}"</title>
  <hgroup>
    <p>"{@booking.plan.tag}, {@booking.model}"</p>
    <h1>"Booking {@booking.reference}"</h1>
  </hgroup>
  <div class="with-aside">
    <div>
      <dl class="facts">
        <Fact label="Status"><StatusBadge status={@booking.status}/></Fact>
        <Fact label="Borrower">{@booking.tester}</Fact>
        <PlanFacts plan={@booking.plan} span={@booking.span} needs={@booking.needs}/>
      </dl>
      if @record.may_change { <Changes booking={@booking}/> }
    </div>
    <aside><History entries={@record.history}/></aside>
  </div>
}

pub view PlanFacts(plan: Plan, span: Span, needs: Str) {
  <Fact label="Device"><a href="/devices/{plan.tag}">{plan.tag}</a></Fact>
  <Fact label="Collect on">{full_text(span.first)}</Fact>
  <Fact label="Return on">{full_text(span.last)}</Fact>
  <Fact label="Restoring through">{full_text(span.restored)}</Fact>
  <Fact label="Starting version">{needs}</Fact>
  <Fact label="Patch">"{plan.patch.name}, which installs {plan.patch.installs}"</Fact>
  <Fact label="Rollback">
    if plan.is_permanent {
      "None. The device stays on {plan.patch.installs}."
    } else {
      "Roll back to {needs} before returning it."
    }
  </Fact>
}

view Changes(booking: Summary) {
  live decision = calls.deciding_on(booking.seen)

  <div class="row">
    <a class="button" href="/bookings/{booking.number}/change">"Change booking"</a>
    <button
      class="danger"
      on.click={
        if await confirm_cancel(booking.reference) { await Server.bookings.cancel(@decision.seen) }
      }
    >
      "Cancel booking"
    </button>
  </div>
}

fn confirm_cancel(reference: Str) -> Bool {
  await dialog.confirm(
    "Cancel booking {reference}?",
    detail: "Its days will be free for anyone else to book.",
    accept: "Yes, cancel it",
    decline: "Keep it",
    is_destructive: true,
  )
}
