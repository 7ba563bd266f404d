// An invented lab, to try the app with. Its days are counted from the day that it's loaded.
import ./booking { Stage }
import ./equipment { Kind }
import ./outcome { Outcome }

pub data SampleModel {
  name: Text,
  kind: Kind,
  software: Text,
  restore_days: Int,
  devices: List<(Text, Text)>,  // each one's tag, and its version before any loan
  patches: List<(Text, Text)>,  // each one's name, and the version that it installs
  offices: List<(Text, Int)>,   // each version, and how many machines run it
}

pub const models: List<SampleModel> = [
  SampleModel {
    name: "Dell Latitude 5440",
    kind: :laptop,
    software: "Windows 11",
    restore_days: 2,
    devices: [
      ("LT-101", "23H2"), ("LT-102", "23H2"), ("LT-103", "23H2"), ("LT-104", "22H2"),
      ("LT-105", "23H2"),
    ],
    patches: [
      ("Monthly security rollup", "23H2.1"),
      ("Feature update 24H2", "24H2"),
      ("Feature update 25H2", "25H2"),
    ],
    offices: [("22H2", 38), ("23H2", 412), ("24H2", 96)],
  },
  SampleModel {
    name: "Panasonic Toughbook 55",
    kind: :laptop,
    software: "Patrol image",
    restore_days: 3,
    devices: [("LT-201", "8.2"), ("LT-202", "8.2")],
    patches: [("Dispatch client update", "8.3"), ("Disk encryption upgrade", "9.0")],
    offices: [("7.9", 11), ("8.2", 74)],
  },
  SampleModel {
    name: "HP LaserJet M611",
    kind: :printer,
    software: "Firmware",
    restore_days: 1,
    devices: [("PR-301", "5.6"), ("PR-302", "5.6"), ("PR-303", "5.7")],
    patches: [("Badge release fix", "5.7"), ("Secure boot update", "5.8")],
    offices: [("5.6", 58), ("5.7", 23)],
  },
  SampleModel {
    name: "Cisco ISR 1111",
    kind: :router,
    software: "IOS XE",
    restore_days: 1,
    devices: [("RT-401", "17.6.5"), ("RT-402", "17.9.4"), ("RT-403", "17.9.4")],
    patches: [("VPN security fix", "17.9.5"), ("Bootloader upgrade", "17.12.2")],
    offices: [("17.6.5", 9), ("17.9.4", 27)],
  },
]

// `found` is the version that the device came back on, if that was a surprise.
pub data SampleLoan {
  tester: Text,
  tag: Text,
  days: (Int, Int),
  versions: (Text, Text),  // the one that it needs, and the one that it installs
  stage: Stage,
  is_permanent: Bool,
  found: Text?,
}

fn loan(
  tester: Str,
  tag: Str,
  days: (Int, Int),
  versions: (Text, Text),
  stage: Stage,
  is_permanent: Bool = false,
  found: Text? = none,
) -> SampleLoan {
  SampleLoan { tester, tag, days, versions, stage, is_permanent, found }
}

// Each device's loans are in order, and leave room for a weekend to fall in any restore period.
pub const loans: List<SampleLoan> = [
  loan("Priya Raman", "LT-101", (-30, -27), ("23H2", "23H2.1"), :returned),
  loan("Marcus Webb", "LT-105", (-24, -20), ("23H2", "24H2"), :returned, is_permanent: true),
  loan("Elena Ortiz", "PR-301", (-18, -17), ("5.6", "5.7"), :returned),
  loan("Tom Lindqvist", "RT-402", (-14, -11), ("17.9.4", "17.9.5"), :returned),
  loan("Marcus Webb", "LT-201", (-9, -3), ("8.2", "8.3"), :on_loan),
  loan("Dana Okafor", "LT-102", (-5, -1), ("23H2", "23H2.1"), :returned, found: "23H2.1"),
  loan("Priya Raman", "LT-101", (-2, 2), ("23H2", "23H2.1"), :on_loan),
  loan("Elena Ortiz", "PR-301", (-2, 0), ("5.6", "5.7"), :on_loan),
  loan("Tom Lindqvist", "RT-402", (0, 3), ("17.9.4", "17.9.5"), :confirmed),
  loan("Dana Okafor", "LT-201", (3, 6), ("8.2", "9.0"), :confirmed),
  loan("Marcus Webb", "PR-302", (4, 5), ("5.6", "5.8"), :waiting, is_permanent: true),
  loan("Tom Lindqvist", "RT-401", (5, 7), ("17.6.5", "17.12.2"), :waiting, is_permanent: true),
  loan("Elena Ortiz", "LT-102", (7, 9), ("23H2", "24H2"), :confirmed),
  loan("Marcus Webb", "LT-101", (9, 11), ("23H2", "24H2"), :confirmed, is_permanent: true),
  loan("Priya Raman", "PR-302", (10, 11), ("5.6", "5.7"), :confirmed),
  loan("Dana Okafor", "LT-101", (21, 24), ("24H2", "25H2"), :confirmed),
]

// The loans above are numbered from 1001. These are oldest first.
pub data SampleResult { number: Int, outcome: Outcome, note: Text = "" }

pub const results: List<SampleResult> = [
  SampleResult { number: 1001, outcome: :passed },
  SampleResult { number: 1002, outcome: :passed },
  SampleResult { number: 1003, outcome: :passed, note: "Every badge released its jobs." },
  SampleResult { number: 1006, outcome: :failed, note: "The VPN drops, and the rollback stalled." },
]
