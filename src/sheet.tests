import overrides {
  Assumed, Authority, Entry, Fault, FaultRow, OnDevice, Refused, Shift, Label, Overdue, Override,
  Patrol, PatrolRow, Permission, Protection, Shortfall, Signature, Terms,
}
import ./reading { answers, first_cells, lines_under, rows_under }

fn at(elapsed: Duration) -> Moment { Moment.epoch() + elapsed }

fn empty_report() -> Report {
  Report {
    at: at(20h),
    shift: none,
    overrides: [],
    assumed: [],
    faults: [],
    patrols: [],
    groups: [],
    next_overrides: [],
    refused: [],
  }
}

fn override_row(device: Label, overdue: [Overdue]) -> OverrideRow {
  override = Override {
    since: at(7h),
    until: at(if overdue.has(:expired) { 20h } else { 21h }),
    reason: "service",
    signature: Signature { by: "Ann", authority: Authority { role: "operator", up_to: 12h } },
  }

  OverrideRow { device, override, needs: "supervisor", overdue: copy overdue }
}

fn permitted(needs: Label, latest_expiry: Moment? = none) -> Permission {
  :permitted(Terms { needs, latest_expiry })
}

test "any one reason puts an override under OVERDUE FOR REVIEW, and it's still listed as out" {
  shown = sheet(Report {
    ..empty_report(),
    overrides: [
      override_row("G1", [:expired]),
      override_row("G2", []),
      override_row("G3", [:escalated]),
      override_row("G4", [:missed_at_handover]),
      override_row("G5", [:escalated, :missed_at_handover]),
    ],
  })

  expect rows_under(shown, "OVERDUE FOR REVIEW") == [
    "G1 | 13h00m | supervisor | expired and not removed",
    "G3 | 13h00m | supervisor | outgrew its signature",
    "G4 | 13h00m | supervisor | missed at handover",
    "G5 | 13h00m | supervisor | outgrew its signature, missed at handover",
  ]

  expect rows_under(shown, "OVERRIDES") == [
    "G1 | 13h00m | 1970-01-01 20:00Z (EXPIRED) | Ann (operator) | service",
    "G2 | 13h00m | 1970-01-01 21:00Z | Ann (operator) | service",
    "G3 | 13h00m | 1970-01-01 21:00Z | Ann (operator) | service",
    "G4 | 13h00m | 1970-01-01 21:00Z | Ann (operator) | service",
    "G5 | 13h00m | 1970-01-01 21:00Z | Ann (operator) | service",
  ]
}

test "ONE MORE OVERRIDE names the role that each device needs, with or without a patrol" {
  next_overrides: List<NextOverride> = [
    NextOverride { device: "G1", permission: permitted("operator") },
    NextOverride { device: "G2", permission: permitted("supervisor") },
    NextOverride { device: "G3", permission: permitted("OIM", at(22h)) },
    NextOverride { device: "G4", permission: permitted("OIM", at(23h)) },
    NextOverride { device: "G5", permission: permitted("operator") },
  ]

  expect lines_under(sheet(Report { ..empty_report(), next_overrides }), "ONE MORE OVERRIDE") == [
    "  Yes, by operator",
    "    G1, G5",
    "  Yes, by supervisor",
    "    G2",
    "  Yes, by OIM, under patrol and to 1970-01-01 22:00Z at the latest",
    "    G3",
    "  Yes, by OIM, under patrol and to 1970-01-01 23:00Z at the latest",
    "    G4",
  ]
}

test "ONE MORE OVERRIDE lists every device once, however many share an answer" {
  short = Shortfall { group: "gas", working: 1, minimum: 2 }
  var report = empty_report(), expected = Map<Text, Text>()
  for n in 0..each(0..=25) {
    report.next_overrides.push(NextOverride { device: "F{n}", permission: permitted("OIM") })
    report.next_overrides.push(NextOverride {
      device: "G{n}",
      permission: :refused(:below_minimum(short)),
    })

    expected["F{n}"] = "Yes, by OIM"
    expected["G{n}"] = "No: gas would have 1 working, needs 2, and has no valid cover"
  }

  expect answers(sheet(report)) == expected
}

test "a name with a comma doesn't read as leave for another device" {
  short = Shortfall { group: "gas", working: 0, minimum: 1 }
  next_overrides: List<NextOverride> = [
    NextOverride { device: "Intake, north", permission: permitted("OIM") },
    NextOverride { device: "G1", permission: permitted("OIM") },
    NextOverride { device: "Intake", permission: :refused(:below_minimum(short)) },
  ]

  expect lines_under(sheet(Report { ..empty_report(), next_overrides }), "ONE MORE OVERRIDE") == [
    "  Yes, by OIM",
    `    "Intake, north", G1`,
    "  No: gas would have 0 working, needs 1, and has no valid cover",
    "    Intake",
  ]
}

type NamePart = word | comma | quote | spaces | other(Label)

test "whatever the devices are named, each is read back with its own answer" (
  drawn: List<(List<NamePart>, Bool)>,
) {
  var report = empty_report(), expected = Map<Text, Text>()
  for (parts, is_junior) in drawn {
    name = parts
      .map(part => match part {
        :word => "G1"
        :comma => ","
        :quote => `"`
        :spaces => "  "
        :other(text) => "{text}"
      })
      .join("")

    device = Label.of(name) else continue
    if expected.has(device) { continue }
    needs: Label = if is_junior { "operator" } else { "OIM" }
    report.next_overrides.push(NextOverride { device, permission: permitted(needs) })
    expected[device] = "Yes, by {needs}"
  }

  expect answers(sheet(report)) == expected
}

test "a late patrol is marked, beside one that's in time" {
  pat = Patrol { group: "gas", by: "Pat", until: at(22h), last_round: at(18h) }
  sam = Patrol { group: "fire", by: "Sam", until: at(23h), last_round: at(19h) }
  patrols: List<PatrolRow> = [
    PatrolRow { patrol: pat, is_round_late: true },
    PatrolRow { patrol: sam, is_round_late: false },
  ]

  expect rows_under(sheet(Report { ..empty_report(), patrols }), "PATROLS") == [
    "gas | Pat | 1970-01-01 22:00Z | 1970-01-01 18:00Z (LATE, so not cover)",
    "fire | Sam | 1970-01-01 23:00Z | 1970-01-01 19:00Z",
  ]
}

test "a patrol that's in doubt is marked as that, unless it's late" {
  (is_round_late, mark) = each((false, "IN DOUBT"), (true, "LATE"))
  patrol = Patrol {
    group: "gas",
    by: "Pat",
    until: at(22h),
    last_round: at(18h),
    is_in_doubt: true,
  }

  shown = sheet(Report { ..empty_report(), patrols: [PatrolRow { patrol, is_round_late }] })
  expect rows_under(shown, "PATROLS")
    == ["gas | Pat | 1970-01-01 22:00Z | 1970-01-01 18:00Z ({mark}, so not cover)"]
}

fn group_row(name: Label, working: Size, protection: Protection) -> GroupRow {
  GroupRow { name, area: "deck", devices: 4, working, minimum: 3, protection }
}

test "every unprotected group is listed at the top, and no other" {
  rows: List<GroupRow> = [
    group_row("gas", 2, :unprotected),
    group_row("fire", 2, :patrolled),
    group_row("intake", 3, :enough_devices),
    group_row("smoke", 0, :unprotected),
  ]

  expect rows_under(sheet(Report { ..empty_report(), groups: rows }), "UNPROTECTED GROUPS")
    == ["gas | deck | 2 of 4 | 3 | UNPROTECTED", "smoke | deck | 0 of 4 | 3 | UNPROTECTED"]
}

test "no table is cut short" {
  var report = empty_report()
  names: List<Label> = List.filled_by(600, n => "N{n}")
  assumed = Assumed { since: at(1h), asked_by: "Ann", reason: "service" }
  for name in names {
    patrol = Patrol { group: name, by: "Pat", until: at(22h), last_round: at(19h) }
    entry = Entry { at: at(1h), by: "Ann", event: :remove(OnDevice { device: name }) }
    report.overrides.push(override_row(name, [:escalated]))
    report.assumed.push(AssumedRow { device: name, assumed })
    report.faults.push(FaultRow { device: name, fault: Fault { since: at(1h), reason: "drift" } })
    report.patrols.push(PatrolRow { patrol, is_round_late: false })
    report.groups.push(group_row(name, 2, :unprotected))
    report.refused.push(Refused { entry, refusal: :not_overridden })
  }

  shown = sheet(report)
  for title in [
    "UNPROTECTED GROUPS",
    "OVERDUE FOR REVIEW",
    "OVERRIDES",
    "REFUSED AND NOT REMOVED",
    "FAULTS",
    "PATROLS",
    "ALL GROUPS",
  ] {
    expect first_cells(shown, title) == names.map(name => "{name}")
  }

  expect rows_under(shown, "REFUSED ENTRIES")
    == names.map(name => "1970-01-01 01:00Z | Ann | remove {name} | it isn't overridden")
}

test "the heading gives the time of the sheet, and that of the last handover" {
  shift = Shift { since: at(18h), from: "Ann", lead: "Ben" }
  expect sheet(Report { ..empty_report(), shift }).lines()[..2] == [
    "SAFETY OVERRIDE REGISTER at 1970-01-01 20:00Z",
    "Ben took over from Ann at 1970-01-01 18:00Z.",
  ]
}

test "Restore quotes a name that would read as two" {
  row = ShortGroup {
    unprotected_from: none,
    name: "gas",
    area: "deck",
    is_patrol_enough: true,
    to_restore: 2,
    out: ["Intake, north", "G1", `6" line`],
  }

  outlook = Outlook {
    now: at(0h),
    end: at(1h),
    short_groups: [row],
    next_rounds: [],
    falling_due: [],
  }

  expect rows_under(outlook_sheet(outlook), "SHORT GROUPS")
    == [`- | gas | deck | yes | 2 of "Intake, north", G1, "6"" line"`]
}
