// One device, with its calendar, its bookings and its history.
import router
import time
import ../../src/account
import ../../src/devices { DevicePage }
import ./booking_table { BookingTable }
import ./calendar_views { MonthCalendar }
import ./keeper_panel { KeeperPanel }
import ./layout { Shell }
import ./parts { Fact, History }
import ./words { condition_label, use_label }

view DeviceScreen(tag: Text, edit month: time.YearMonth? = none) at "/devices/{tag}" in Shell {
  live device = await Server.devices.one(tag)
  live shown = await Server.devices.month(tag, @month)
  live is_keeper = await Server.account.is_keeper()

  <title>"{tag}, {@device.model.name}"</title>
  <header class="row">
    <hgroup><p>{@device.model.name}</p><h1>{tag}</h1></hgroup>
    if @device.condition is :working {
      <a class="button primary end" href="/devices/{tag}/book">"Book this device"</a>
    }
  </header>
  <div class="with-aside">
    <div>
      <MonthCalendar
        shown={@shown}
        on.turn={@month = value}
        on.pick={router.push("/devices/{tag}/book?from={value}")}
      />
    </div>
    <aside>
      <About device={@device}/>
      if @is_keeper { <KeeperPanel device={@device}/> }
    </aside>
  </div>
  <BookingTable bookings={@device.bookings} title="Bookings" empty="Nobody has it booked."/>
  <History entries={@device.history}/>
}

view About(device: DevicePage) {
  <section>
    <h2>"About this {device.model.kind.name}"</h2>
    <dl class="facts">
      <Fact label="Software">{device.model.software}</Fact>
      <Fact label="Last seen on">{device.version}</Fact>
      <Fact label="Condition">{condition_label(device.condition)}</Fact>
      <Fact label="Today">{use_label(device.today.use)}</Fact>
      <Fact label="Restored in">
        {device.model.restore_days.with_noun("working day", "working days")}
      </Fact>
    </dl>
  </section>
}
