// Finding a device.
import server/backend { User }
import ./access
import ./state { State }

pub data Listing { key tag: Text, version: Text }

export query search(user: User, db: State) -> List<Listing> {
  access.devices(db, user).map(device => Listing { tag: device.tag, version: device.version })
}
