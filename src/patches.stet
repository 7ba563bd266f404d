// The patches as the page shows them. Everyone who is signed in may read any of them.
import calls
import fields
import extra/text_order
import server/backend { Now, User }
import ../share/days { Day }
import ./access
import ./account { name_of }
import ./booking { Booking }
import ./equipment { Model, ModelDetails, PatchId, tidy_name }
import ./results { ShownResult }
import ./rollout { Readiness, Row }
import ./state { State }

// Each of a model's patches, with its name as it's spelled on the model's list, or else in its
// first booking.
fn names(db: State, model: Model) -> Map<PatchId, Text> {
  tags = db.devices.all_with_key(it => it.model, model.id).keys()
  bookings = tags.flat_map(tag => db.bookings.all_with_key(it => it.device, tag).values())
  booked = bookings.filter(it => not it.was_called_off()).sorted_by(it => it.number)
  var found = Map<PatchId, Text>()
  for patch in model.patches + booked.map(it => copy it.patch) {
    id = PatchId(model.id, patch)
    if not found.has(id) { found[id] = tidy_name(patch.name) }
  }

  found
}

pub data Listed { id: PatchId, name: Text, readiness: Readiness }

pub Listed is fields.Fields

fn listed(db: State, id: PatchId, name: Str, today: Day) -> Listed {
  Listed { id, name, readiness: rollout.readiness(db, id, today) }
}

fn all_of(db: State, model: Model, today: Day) -> List<Listed> {
  patches = names(db, model).map((id, name) => listed(db, id, name, today))
  patches.sorted_by(it => (text_order.sort_key(it.name), text_order.sort_key(it.id.installs)))
}

// These two refuse a patch that isn't listed.
fn name_for(db: State, id: PatchId) -> Text {
  names(db, access.model(db, id.model_id)).get(id)
    else fail calls.not_found("There's no such patch.")
}

pub fn rows_for(db: State, id: PatchId, today: Day) -> List<Row> {
  _ = name_for(db, id)
  rollout.rows(db, id, today)
}

// If this booking uses the last device on a version, the other patches that still need a pass on
// it.
pub fn stranded_by(db: State, booking: Booking, today: Day) -> List<Listed> {
  if not db.fleet(booking.tag, today).concerns(booking).has(:uses_last(booking.needs)) { return [] }
  own = db.patch_of(booking)
  all_of(db, db.model_of(db.device_of(booking)), today).filter(other => {
    other.id != own
      and rollout.rows(db, other.id, today)
        .any(it => it.version == booking.needs and it.is_needed and it.standing is not :passed)
  })
}

pub data ModelPatches { key id: Text, details: ModelDetails, patches: List<Listed> }

export query all(_: User, db: State, now: Now) -> List<ModelPatches> {
  today = db.day_at(now)
  db.sorted_models().map(model => {
    ModelPatches { id: model.id, details: model.details, patches: all_of(db, model, today) }
  })
}

pub data LoanResult { key number: Int, tester: Text, tag: Text, version: Text, found: ShownResult }

pub LoanResult is fields.Fields

// The results come newest first.
pub data PatchPage {
  patch: Listed,
  model: ModelDetails,
  rows: List<Row>,
  results: List<LoanResult>,
}

export query one(_: User, db: State, now: Now, id: PatchId) -> PatchPage {
  today = db.day_at(now)
  recorded = rollout.trials(db, id).filter_map(it => some((copy it.booking, copy try it.recorded)))
  PatchPage {
    patch: listed(db, id, name_for(db, id), today),
    model: access.model(db, id.model_id).details,
    rows: rollout.rows(db, id, today),
    results: recorded.sorted_by(it => (-it.1.day, -it.1.entry)).map(((loan, saved)) => LoanResult {
      number: loan.number,
      tester: name_of(db, loan.tester_id),
      tag: loan.tag,
      version: loan.needs,
      found: results.shown(db, saved),
    }),
  }
}
