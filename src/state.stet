// What the server saves. Rows are held in memory, and each change is synced to a log on disk before
// the reply is sent.
part rules

import tzdata
import server/members
import server/saved_state
import server/store
import ../share/days { Day }
import ./booking { Booking }
import ./equipment { Device, Model }
import ./roles { Role }

// A form shows the message that follows each `where`.
pub type UserName = Text
  where not it.is_blank() and it.char_count() <= 100, "Enter a name of up to 100 characters."

pub type State {
  // By user id. Show these to others, and not email addresses.
  pub names: store.Table<Text, UserName> = store.Table(),
  pub models: store.Table<Text, Model> = store.Table(),                                   // by id
  pub devices: store.Table<Text, Device, store.InMemory, DeviceIndexes> = store.Table(),  // by tag
  pub bookings: store.Table<Int, Booking, store.InMemory, BookingIndexes> = store.Table(),
  pub time_zone: Text = "UTC",
}

pub State is store.Tables

pub data DeviceIndexes { model: store.Index<Text> }

pub DeviceIndexes is store.Indexes<Text, Device> {
  fn add_keys(edit self, _tag: Text, device: Device) { @model.add(device.model_id) }
}

pub data BookingIndexes { device: store.Index<Text>, tester: store.Index<Text> }

pub BookingIndexes is store.Indexes<Int, Booking> {
  fn add_keys(edit self, _number: Int, booking: Booking) {
    @device.add(booking.tag)
    @tester.add(booking.tester_id)
  }
}

pub fn State.sorted_models(self) -> List<Model> {
  @models.all().values().sorted_by(model => (Int(model.details.kind), model.details.name[..]))
}

pub fn State.day_at(self, moment: Moment) -> Day {
  zone = tzdata.load(@time_zone) else panic("the zone was checked as the server started")
  zone.to_local(moment).date.day_number()
}

pub const database = saved_state.Database<State>.new()

// Users sign in with an email address that they've shown is theirs. Their session is in a cookie.
pub const store_options: saved_state.Options = saved_state.Options {
  members: members.Options {
    token_transport: :cookie,
    names: :confirmed_emails,
    // So that an admin who leaves can be removed by another. Any admin can then demote or disable
    // the rest, so say that in your README.
    top_role: Role.admin.rank(),
  },
}
