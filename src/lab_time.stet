// The lab's time zone, which decides when each day begins.
import settings
import tzdata
import server/config
import server/rules
import ./state { database }

// The zone is saved with the data, since the store's rules need to know what day it is.
pub fn save_zone_setting() {
  name: Text = "{settings.text("TIME_ZONE") else "UTC"}"
  if tzdata.load(name) is none {
    fail config.invalid("TIME_ZONE", "set it to a zone's name, such as America/Chicago")
  }

  database.change(rules.no_caller(), (db, _) => db.time_zone = name)
}
