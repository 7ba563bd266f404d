// How many office machines run each version, and which of the lab's devices stand in for them.
import calls { Edit }
import fields
import server/backend { Now, Staff }
import ../share/days { Day }
import ./access
import ./equipment {
  Condition, Device, MachineCount, Model, ModelDetails, OfficeCount, PatchId, Version, tidy_version,
}
import ./patches
import ./schedule { Schedule, versions_of }
import ./state { State }

// `devices` are the working ones that are on this version now, and `remaining` is how many will be
// once every confirmed patch has been applied.
pub data VersionCoverage { key version: Text, machines: Int, devices: List<Text>, remaining: Int }

pub VersionCoverage is fields.Fields

pub data StandIn { key tag: Text, version: Text, condition: Condition, machines: Int }

pub StandIn is fields.Fields

pub data ModelCoverage {
  key id: Text,
  details: ModelDetails,
  versions: List<VersionCoverage>,
  devices: List<StandIn>,
}

export query all(staff: Staff, db: State, now: Now) -> List<ModelCoverage> {
  db.sorted_models().map(model => model_coverage(db, staff, model, db.day_at(now)))
}

export query of_model(staff: Staff, db: State, now: Now, id: Text) -> ModelCoverage {
  model_coverage(db, staff, access.model(db, id), db.day_at(now))
}

export query of_device(staff: Staff, db: State, tag: Text) -> StandIn {
  device = access.device(db, tag)
  stand_in(device, access.office_counts(db, staff, device.model_id))
}

fn model_coverage(db: State, staff: Staff, model: Model, today: Day) -> ModelCoverage {
  (offices, schedules) = (access.office_counts(db, staff, model.id), db.schedules(model.id, today))
  in_lab = versions_of(schedules)
  versions = in_lab + offices.map(it => Text(it.version)).filter(it => not in_lab.has(it))
  ModelCoverage {
    id: model.id,
    details: model.details,
    versions: versions.sorted().map(it => version_coverage(it, offices, schedules)),
    devices: schedules.map(it => stand_in(it.device, offices)),
  }
}

fn version_coverage(
  version: Str,
  offices: [OfficeCount],
  schedules: [Schedule],
) -> VersionCoverage {
  working = schedules.filter(it => it.device.condition is :working)
  VersionCoverage {
    version,
    machines: machines_on(offices, version),
    devices: working.filter(it => it.device.version == version).map(it => Text(it.device.tag)),
    remaining: working.count(it => it.version_on(Int.max_value()) == version),
  }
}

// A device that isn't working stands in for nothing.
fn stand_in(device: Device, offices: [OfficeCount]) -> StandIn {
  machines = if device.condition is :working { machines_on(offices, device.version) } else { 0 }
  StandIn { tag: device.tag, version: device.version, condition: device.condition, machines }
}

fn machines_on(offices: [OfficeCount], version: Str) -> Int {
  offices.first_where(it => it.version == version)?.machines else 0
}

// `needed` is how many machines run a version that the patch needs, and `passed` is how many of
// those run one that says Passed.
pub data PatchCoverage { offices: List<OfficeCount>, passed: Int, needed: Int }

export query of_patch(staff: Staff, db: State, now: Now, id: PatchId) -> PatchCoverage {
  needed = patches.rows_for(db, id, db.day_at(now)).filter(it => it.is_needed)
  offices = access.office_counts(db, staff, id.model_id)
  PatchCoverage {
    offices,
    passed: needed.filter(it => it.standing is :passed).sum(it => machines_on(offices, it.version)),
    needed: needed.sum(it => machines_on(offices, it.version)),
  }
}

pub data Census { rows: List<OfficeCount> }

export query census(staff: Staff, db: State, id: Text) -> Census {
  Census { rows: access.office_counts(db, staff, access.model(db, id).id) }
}

export mutation save_census(
  staff: Staff,
  edit db: State,
  id: Text,
  change: Edit<Census>,
) -> Census {
  typed = change.over(census(staff, db, id))
  var rows = List<OfficeCount>()
  for i, row in typed.rows {
    version = tidy_version(row.version)
    if rows.any(it => it.version == version or it.id == row.id) {
      fail calls.invalid("{version} is listed twice.", field: "rows[{i}].version")
    }

    rows.push(OfficeCount { ..row, version })
  }

  db.set_office_counts(id, rows)
  Census { rows }
}
