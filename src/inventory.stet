// How keepers maintain the lab's models, their patches and their devices.
import calls { Edit }
import unicode
import server/backend { Staff, Tx }
import ./access
import ./equipment { Device, Model, ModelDetails, Patch, Tag, Version, tidy_version }
import ./history
import ./inbox
import ./short_periods
import ./state { State }

pub data ModelPage { details: ModelDetails, patches: List<Patch> }

export query model(_: Staff, db: State, id: Text) -> ModelPage {
  saved = access.model(db, id)
  ModelPage { details: saved.details, patches: saved.patches }
}

export mutation add_model(_: Staff, edit db: State, edit tx: Tx, details: ModelDetails) -> Text {
  id = tx.new_id()
  save_model(edit db, Model { id, details })
  id
}

export mutation update_model(
  _: Staff,
  edit db: State,
  edit tx: Tx,
  id: Text,
  change: Edit<ModelDetails>,
) -> ModelDetails {
  saved = access.model(db, id)
  details = change.over(saved.details)
  tags = db.devices.all_with_key(it => it.model, id).keys()
  if details.restore_days != saved.details.restore_days {
    periods = short_periods.on_devices(db, tags, db.day_at(tx.now))
    short_periods.keep_freed_days(edit db, tx, periods)
  }

  save_model(edit db, Model { ..saved, details })

  // The time for restoring decides whose days an overdue loan or a short restore period reaches.
  for tag in tags { inbox.send_warnings(edit db, edit tx, tag) }

  details
}

fn save_model(edit db: State, take edited: Model) {
  others = db.models.all().values().filter(other => other.id != edited.id)
  if others.any(other => is_same_name(other.details.name, edited.details.name)) {
    fail calls.invalid("There's already a model with that name.", field: "name")
  }

  db.models.put(edited.id, edited)
}

fn is_same_name(a: Str, b: Str) -> Bool { unicode.name_key(a) == unicode.name_key(b) }

export mutation add_patch(_: Staff, edit db: State, id: Text, patch: Patch) {
  var saved = access.model(db, id)
  if saved.patches.any(other => is_same_name(other.name, patch.name)) {
    fail calls.invalid("There's already a patch with that name.", field: "name")
  }

  saved.patches.push(Patch { name: patch.name, installs: tidy_version(patch.installs) })
  db.models.put(id, saved)
}

// Each booking has its own copy of its patch, so none is affected.
export mutation remove_patch(_: Staff, edit db: State, id: Text, patch: Patch) {
  var saved = access.model(db, id)
  saved.patches.retain(other => other != patch)
  db.models.put(id, saved)
}

export mutation add_device(
  _: Staff,
  edit db: State,
  edit tx: Tx,
  model_id: Text,
  tag: Tag,
  version: Version,
) {
  device = Device {
    tag: tag.upper_ascii(),
    model_id: access.model(db, model_id).id,
    added_on: db.day_at(tx.now),
    version: tidy_version(version),
  }

  if db.devices.has(device.tag) {
    fail calls.invalid("Another device already has that tag.", field: "tag")
  }

  db.devices.insert(device.tag, device)
  history.note(edit db, tx, device.tag, "Added to the library on {device.version}")
}
