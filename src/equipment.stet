// What the lab owns. A form shows the message that follows each `where`.
import unicode
import ../share/days { Day }
import ../share/versions

pub type Name = Text
  where not it.is_blank() and it.char_count() <= 80, "Enter a name of up to 80 characters."

pub type Tag = Text
  where 1 <= it.size <= 16 and it.bytes.all(c => c is 'A'..='Z' | 'a'..='z' | '0'..='9' | '-'),
    "Enter an asset tag of up to 16 letters, digits and hyphens, such as LT-101."

pub type Version = Text
  where not it.is_blank() and it.size <= 24 and it.bytes.all(c => c is ' '..='~'),
    "Enter a version of up to 24 plain characters, such as 23H2 or 5.7.1."

// Versions are compared as text, so each one that's typed goes through this.
pub fn tidy_version(typed: Version) -> Version { versions.tidy(typed) }

pub type Kind = laptop | printer | router
pub type RestoreDays = Int where 1 <= it <= 5, "Enter from 1 to 5 working days."

// `software` is what the model's versions are of, such as "Windows 11".
pub data ModelDetails { name: Name, kind: Kind, software: Name, restore_days: RestoreDays }

pub data Patch { name: Name, installs: Version }

// Two patches are the same just when these are.
pub data PatchId { model_id: Text, name_key: Text, installs: Text }

pub fn PatchId.new(model_id: Str, patch: Patch) -> PatchId {
  PatchId { model_id, name_key: patch.name_key(), installs: patch.installs }
}

// The key of a row about this patch on one version.
pub fn PatchId.on(self, version: Str) -> (Text, Text, Text, Text) {
  (@model_id, @name_key, @installs, version)
}

pub fn Patch.name_key(self) -> Text { unicode.name_key(tidy_name(@name)) }

// Without stray spaces.
pub fn tidy_name(typed: Str) -> Text { unicode.words(typed).join(" ") }

// `patches` are offered to testers, who may also name one of their own.
pub data Model { key id: Text, details: ModelDetails, patches: List<Patch> = [] }

pub type MachineCount = Int where 0 <= it <= 1_000_000, "Enter a number from 0 to 1,000,000."

// How many of the county's machines of one model run a version. `id` tells a form's rows apart.
pub data OfficeCount { key id: Int, version: Version, machines: MachineCount }

pub type Condition = working | in_repair | retired

// A device was on `version` until the day before `replaced_on`.
pub data PastVersion { version: Version, replaced_on: Day }

pub data Device {
  key tag: Tag,
  model_id: Text,
  added_on: Day,
  version: Version,  // the one that a keeper last saw on it
  condition: Condition = :working,
  past_versions: List<PastVersion> = [],  // oldest first
}

expect tidy_version(" 24h2   sp1 ") == "24H2 SP1"
