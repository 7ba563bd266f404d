// The keeper's list for the day.
import ../../share/days { full_text, short_text }
import ../../src/agenda
import ./booking_table { BookingTable }
import ./layout { Shell }
import ./parts { Fact }

view DeskScreen() at "/desk" in Shell {
  live work = await Server.agenda.for_today()

  <title>"Lab desk"</title>
  <hgroup><p>{full_text(@work.today)}</p><h1>"Lab desk"</h1></hgroup>
  <dl class="figures">
    <Fact label="To approve">"{@work.to_approve.size}"</Fact>
    <Fact label="To check out">"{@work.to_check_out.size}"</Fact>
    <Fact label="Due back today">"{@work.on_loan.count(it => it.span.last == @work.today)}"</Fact>
    <Fact label="Overdue">"{@work.on_loan.count(it => it.status is :overdue)}"</Fact>
  </dl>
  <BookingTable
    bookings={@work.to_approve}
    title="Patches to approve"
    empty="No patch is waiting."
    chore={:review}
  />
  <BookingTable
    bookings={@work.to_check_out}
    title="Going out"
    empty="Nobody is due to collect."
    chore={:check_out}
  />
  <BookingTable
    bookings={@work.on_loan}
    title="Out on loan"
    empty="Every device is in the lab."
    chore={:check_in}
  />
  <BookingTable
    bookings={@work.with_problems}
    title="Bookings with a problem"
    empty="There are none."
    chore={:resolve}
  />
  <BookingTable
    bookings={@work.restoring}
    title="Being restored"
    empty="There's nothing to restore."
    chore={:restore}
  />
}
