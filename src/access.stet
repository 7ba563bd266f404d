// Who may see and do what. Queries and mutations get their rows from these functions, and don't
// test the user themselves. An export that's only for keepers takes `Staff` in place of `User`.
import calls
import server/backend { User }
import ./equipment { Device, Model }
import ./state { State }

// Everyone who is signed in sees the whole catalog.
pub fn devices(db: State, _user: User) -> List<Device> { db.devices.all().values() }

pub fn model(db: State, id: Str) -> Model {
  db.models.get(id) else fail calls.not_found("There's no such model.")
}
