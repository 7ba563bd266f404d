// What the server saves, and the rules that it follows. Rows are held in memory, and each change is
// synced to a log on disk before the reply is sent.
import tzdata
import server/members
import server/saved_state
import server/store
import ../share/days { Day }
import ./equipment { Device, Model }
import ./roles { Role }

// A form shows the message that follows each `where`.
pub type UserName = Text
  where not it.is_blank() and it.char_count() <= 100, "Enter a name of up to 100 characters."

pub type State {
  // By user id. Show these to others, and not email addresses.
  pub names: store.Table<Text, UserName> = store.Table(),
  pub models: store.Table<Text, Model> = store.Table(),                                   // by id
  pub devices: store.Table<Text, Device, store.InMemory, DeviceIndexes> = store.Table(),  // by tag
  pub time_zone: Text = "UTC",
}

pub State is store.Tables

pub data DeviceIndexes { model: store.Index<Text> }

pub DeviceIndexes is store.Indexes<Text, Device> {
  fn add_keys(edit self, _tag: Text, device: Device) { @model.add(device.model_id) }
}

pub fn State.sorted_models(self) -> List<Model> {
  @models.all().values().sorted_by(model => (Int(model.details.kind), model.details.name[..]))
}

pub fn State.day_at(self, moment: Moment) -> Day {
  zone = tzdata.load(@time_zone) else panic("the zone was checked as the server started")
  zone.to_local(moment).date.day_number()
}

pub const database = saved_state.Database<State>.new()

// Users sign in with an email address that they've shown is theirs. Their session is in a cookie.
pub const store_options: saved_state.Options = saved_state.Options {
  members: members.Options {
    token_transport: :cookie,
    names: :confirmed_emails,
    // So that an admin who leaves can be removed by another. Any admin can then demote or disable
    // the rest, so say that in your README.
    top_role: Role.admin.rank(),
  },
}

pub State is saved_state.Stored {
  keeps_members = true
  keeps_jobs = true
  staff_role = Role.keeper.rank()  // The lowest rank for an export that takes `Staff`.

  // This runs after every change, whichever mutation, job or sign-up made it. If a rule is broken,
  // nothing is saved.
  fn rules(before: State, after: State, edit tx: saved_state.Tx) {
    State { names, models, devices, time_zone: _ } = after
    is_keeper = tx.role >= Role.keeper.rank()

    only_own_name = names.all_changes(before.names, (member_id, _, _) => member_id == tx.user_id)
    tx.guard_rule("only a keeper can set someone else's name", is_keeper or only_own_name)

    same_inventory = models.all_changes(before.models, (_, _, _) => false)
      and devices.all_changes(before.devices, (_, _, _) => false)
    kept_inventory =
      tx.keeps_rule("only a keeper changes the inventory", is_keeper or same_inventory)
    proved require kept_inventory
  }
}
