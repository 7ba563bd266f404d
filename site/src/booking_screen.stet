// One booking, and what can be done with it.
import calls
import widgets/dialog
import ../../share/days { full_text }
import ../../src/account
import ../../src/booking { HeldDays }
import ../../src/bookings
import ../../src/plans { Plan }
import ../../src/records { Record, Summary }
import ./booking_notices { ApprovalNotice, DecisionForm, WarningNotice }
import ./booking_table { StatusBadge }
import ./layout { Shell }
import ./loan_forms { CheckInForm, CheckOutButton, ReturnDateForm }
import ./parts { Fact, History, Notice, PatchLink }
import ./result_panel { ResultPanel }

view BookingScreen(number: Int) at "/bookings/{number}" in Shell {
  live record = await Server.records.one(number)
  live is_keeper = await Server.account.is_keeper()
  live booking = @record.summary
  live is_out = @booking.status is :on_loan | :overdue

  <title>"Booking {@booking.reference}"</title>
  <hgroup>
    <p>"{@booking.plan.tag}, {@booking.model}"</p>
    <h1>"Booking {@booking.reference}"</h1>
  </hgroup>
  <div class="with-aside">
    <div>
      <Notices record={@record} is_keeper={@is_keeper}/>
      if @is_keeper and @is_out { <CheckInForm booking={@booking} key={number}/> }
      <dl class="facts">
        <Fact label="Status"><StatusBadge booking={@booking}/></Fact>
        <Fact label="Borrower">{@booking.tester}</Fact>
        <PlanFacts plan={@booking.plan} span={@booking.span} needs={@booking.needs}/>
      </dl>
      if @is_out or @booking.status is :returned { <ResultPanel record={@record}/> }
      if @record.may_change {
        if @is_out {
          <ReturnDateForm booking={@booking}/>
        } else {
          <Changes booking={@booking} is_keeper={@is_keeper}/>
        }
      }
    </div>
    <aside><History entries={@record.history}/></aside>
  </div>
}

view Notices(record: Record, is_keeper: Bool) {
  if record.summary.status is :overdue {
    <Notice title="This loan is overdue" is_urgent={true}>
      <p>"Its borrower can't book anything else until it's returned or extended."</p>
    </Notice>
  }
  if record.summary.warning is some(warning) { <WarningNotice record={record} warning={warning}/> }
  if record.request is some(request) {
    <ApprovalNotice concerns={request.concerns}>
      for other in record.stranded key other.id {
        <p class="stranded">
          <PatchLink id={other.id}>{other.name}</PatchLink>
          " still needs a pass on {record.summary.needs}. It installs {other.id.installs}."
        </p>
      }
      if is_keeper { <DecisionForm request={request}/> }
    </ApprovalNotice>
  }
}

pub view PlanFacts(plan: Plan, span: HeldDays, needs: Str) {
  <Fact label="Device"><a href="/devices/{plan.tag}">{plan.tag}</a></Fact>
  <Fact label="Collect on">{full_text(span.first)}</Fact>
  <Fact label="Return on">{full_text(span.last)}</Fact>
  <Fact label="Restoring through">{full_text(span.restored)}</Fact>
  <Fact label="Starting version">{needs}</Fact>
  <Fact label="Patch">"{plan.patch.name}, which installs {plan.patch.installs}"</Fact>
  <Fact label="Rollback">
    if plan.is_permanent {
      "None. The device stays on {plan.patch.installs}."
    } else {
      "Roll back to {needs} before returning it."
    }
  </Fact>
}

view Changes(booking: Summary, is_keeper: Bool) {
  live decision = calls.deciding_on(booking.seen)

  <div class="row">
    if is_keeper and booking.status is :due_out {
      <CheckOutButton booking={booking} class="primary"/>
    }
    <a class="button" href="/bookings/{booking.number}/change">"Change booking"</a>
    <button
      class="danger"
      on.click={
        if await confirm_cancel(booking.reference) { await Server.bookings.cancel(@decision.seen) }
      }
    >
      "Cancel booking"
    </button>
  </div>
}

fn confirm_cancel(reference: Str) -> Bool {
  await dialog.confirm(
    "Cancel booking {reference}?",
    detail: "Its days will be free for anyone else to book.",
    accept: "Yes, cancel it",
    decline: "Keep it",
    is_destructive: true,
  )
}
