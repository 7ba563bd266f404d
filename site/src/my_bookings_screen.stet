// A tester's own bookings.
import ../../src/records
import ./booking_notices { ProblemsNotice }
import ./booking_table { BookingTable }
import ./layout { Shell }

view MyBookingsScreen() at "/bookings" in Shell {
  live own = await Server.records.mine()

  <title>"Your bookings"</title>
  <ProblemsNotice own={@own.open}/>
  <h1>"Your bookings"</h1>
  <BookingTable bookings={@own.open} title="Current and upcoming" empty="You have nothing booked."/>
  <p><a class="button primary" href="/">"Book a device"</a></p>
  <BookingTable
    bookings={@own.to_record}
    title="Results to record"
    empty="There are none."
    chore={:record}
  />
  <BookingTable bookings={@own.ended} title="Ended" empty="None of your bookings has ended yet."/>
}
