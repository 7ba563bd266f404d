// Who may see and do what. Queries and mutations get their rows from these functions, and don't
// test the user themselves. An export that's only for keepers takes `Staff` in place of `User`.
import server/backend { User }
import ./equipment { Device }
import ./state { State }

// Everyone who is signed in sees the whole catalog.
pub fn devices(db: State, _user: User) -> List<Device> { db.devices.all().values() }
