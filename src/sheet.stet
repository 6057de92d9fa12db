// Lays out the sheets that are read at a handover, with the most urgent things first.
import overrides {
  AssumedRow, FallingDue, GroupRow, NextOverride, Outlook, OverrideRow, PatrolRow, Report,
  ShortGroup,
}
import unicode
import ./wording { age, moment, moment_or_now, remark }

const devices_per_line = 8

pub fn sheet(report: Report) -> Text {
  now = report.at
  unprotected = report.groups.filter(row => row.protection == :unprotected)
  overdue = report.overrides.filter(row => not row.overdue.is_empty())
  [
    heading(report),
    groups("UNPROTECTED GROUPS", unprotected),
    section(
      "OVERDUE FOR REVIEW",
      ["Device", "Age", "Needs", "Why"],
      overdue.map(row => overdue_cells(row, now)),
    ),
    section(
      "OVERRIDES",
      ["Device", "Age", "Expires", "Signed by", "Reason"],
      report.overrides.map(row => override_cells(row, now)),
    ),
    section(
      "REFUSED AND NOT REMOVED",
      ["Device", "Age", "Asked by", "Reason"],
      report.assumed.map(row => assumed_cells(row, now)),
    ),
    section("FAULTS", ["Device", "Since", "Reason"], report.faults.map(row => [
      row.device,
      moment(row.fault.since),
      remark(row.fault.reason),
    ])),
    section("PATROLS", ["Group", "By", "Until", "Last round"], report.patrols.map(row => [
      row.patrol.group,
      row.patrol.by,
      moment(row.patrol.until),
      last_round(row),
    ])),
    groups("ALL GROUPS", report.groups),
    next_overrides(report.next_overrides),
    section("REFUSED ENTRIES", ["At", "By", "Entry", "Why"], report.refused.map(refused => [
      moment(refused.entry.at),
      refused.entry.by,
      wording.event(refused.entry.event),
      wording.refusal(refused.refusal),
    ])),
  ].join("\n")
}

fn heading(report: Report) -> Text {
  title = "SAFETY OVERRIDE REGISTER at {moment(report.at)}\n"
  shift = report.shift else return title + "No handover has been logged.\n"
  title + "{shift.lead} took over from {shift.from} at {moment(shift.since)}.\n"
}

fn section(title: Str, take columns: List<Text>, take rows: List<List<Text>>) -> Text {
  if rows.is_empty() { return "{title}: none\n" }
  alignments = columns.map(_ => unicode.Align.left)
  rows.insert(0, columns)
  var text = "{title}\n"
  for line in unicode.format_table(rows, alignments).lines() { text.add("  {line}\n") }
  text
}

fn groups(title: Str, rows: [GroupRow]) -> Text {
  section(title, ["Group", "Area", "Working", "Minimum", "State"], rows.map(row => [
    row.name,
    row.area,
    "{row.working} of {row.devices}",
    "{row.minimum}",
    wording.protection(row.protection),
  ]))
}

fn overdue_cells(row: OverrideRow, now: Moment) -> List<Text> {
  why = row.overdue.map(reason => wording.overdue(reason)).join(", ")
  [row.device, age(row.override.age(now)), row.needs, why]
}

fn override_cells(row: OverrideRow, now: Moment) -> List<Text> {
  override = row.override
  [
    row.device,
    age(override.age(now)),
    moment(override.until) + if override.has_expired(now) { " (EXPIRED)" } else { "" },
    "{override.signature.by} ({override.signature.authority.role})",
    remark(override.reason),
  ]
}

fn assumed_cells(row: AssumedRow, now: Moment) -> List<Text> {
  [row.device, age(now - row.assumed.since), row.assumed.asked_by, remark(row.assumed.reason)]
}

fn last_round(row: PatrolRow) -> Text {
  time = moment(row.patrol.last_round)
  if row.is_round_late { return "{time} (LATE, so not cover)" }
  if row.patrol.is_in_doubt { "{time} (IN DOUBT, so not cover)" } else { time }
}

// Devices with the same answer are listed together, since a platform has thousands.
fn next_overrides(answers: [NextOverride]) -> Text {
  if answers.is_empty() { return "ONE MORE OVERRIDE: none\n" }
  var text = "ONE MORE OVERRIDE\n"
  for answer, alike in answers.group_by(next => wording.permission(next.permission)) {
    text.add("  {answer}\n")
    for line in alike.chunks(devices_per_line) {
      text.add("    {line.map(next => wording.listed(next.device)).join(", ")}\n")
    }
  }

  text
}

pub fn outlook_sheet(outlook: Outlook) -> Text {
  now = outlook.now
  [
    "LOOK AHEAD from {moment(now)} to {moment(outlook.end)}\n"
      + "Assumes that nothing is removed or repaired, and that rounds are kept.\n",
    section(
      "SHORT GROUPS",
      ["Unprotected from", "Group", "Area", "Patrol is enough", "Restore"],
      outlook.short_groups.map(row => short_group_cells(row, now)),
    ),
    section("NEXT ROUNDS", ["Due", "Group", "By"], outlook.next_rounds.map(row => [
      moment_or_now(row.due, now),
      row.group,
      row.by,
    ])),
    section(
      "FALLING DUE",
      ["From", "Device", "Why", "Needs", "Extension"],
      outlook.falling_due.map(row => falling_due_cells(row, now)),
    ),
  ].join("\n")
}

fn short_group_cells(row: ShortGroup, now: Moment) -> List<Text> {
  [
    if row.unprotected_from is some(from) { moment_or_now(from, now) } else { "-" },
    row.name,
    row.area,
    if row.is_patrol_enough { "yes" } else { "no" },
    "{row.to_restore} of {row.out.map(device => wording.listed(device)).join(", ")}",
  ]
}

fn falling_due_cells(row: FallingDue, now: Moment) -> List<Text> {
  [
    moment_or_now(row.from, now),
    row.device,
    wording.falling_due(row.why),
    row.needs,
    if row.extension is some(answer) { wording.extendable(answer) } else { "-" },
  ]
}
