import ./entries { Entry, Shortfall }
import ./fixtures {
  after, after_on, after_trying, at, fault, handover, override, patrol, remove, review,
  twice_patrolled_platform,
}

fn report_after(entries: [Entry], elapsed: Duration) -> Report {
  report(after(entries), at(elapsed))
}

fn Report.permission_for(self, device: Str) -> Permission? {
  @next_overrides.first_where(next => next.device == device)?.permission
}

test "overrides and faults are listed oldest first" {
  entries = [fault(0h, "G4"), override(1h, "G1", 8h), override(2h, "F1", 8h), fault(3h, "F1")]
  shown = report_after(entries + [remove(4h, "G1"), override(5h, "G1", 8h)], 6h)
  expect shown.overrides.map(row => row.device) == ["G1", "F1"]
  expect shown.faults.map(row => row.device) == ["G4", "F1"]
}

test "refused overrides are listed oldest first, and then by name" {
  entries = [override(1h, "G4", 0h), override(2h, "G1", 0h), override(2h, "F1", 0h)]
  register = after_trying(entries + [remove(3h, "G4"), override(4h, "G4", 0h)])
  expect report(register, at(5h)).assumed.map(row => row.device) == ["G4", "F1", "G1"]
}

test "an override is overdue for each reason that applies" {
  applied = [override(0h, "G1", 8h)]
  expect report_after(applied, 7h).overrides[0].overdue == []
  expect report_after(applied, 8h).overrides[0].overdue == [:expired]
  expect report_after(applied + [review(9h, "G1", "manager")], 900h).overrides[0].overdue
    == [:expired]

  row = report_after(applied + [handover(12h, [])], 900h).overrides[0]
  expect row.overdue == [:expired, :escalated, :missed_at_handover] and row.needs == "manager"
}

test "a group is shown as unprotected as soon as its patrol lapses" {
  entries = [fault(0h, "G1"), patrol(0h, 8h), override(0h, "G2", 8h)]
  expect report_after(entries, 1h).groups.map(row => row.protection)
    == [:patrolled, :enough_devices, :enough_devices]
  expect not report_after(entries, 1h).patrols[0].is_round_late
  expect report_after(entries, 2h).groups[0].protection == :unprotected
  expect report_after(entries, 2h).patrols[0].is_round_late
  expect report_after(entries, 8h).patrols == []
  expect report_after(entries + [fault(0h, "G3")], 1h).groups[0].protection == :unprotected
}

test "each patrol is late or in time by its own rounds, and its own group's terms" {
  register = after_on(twice_patrolled_platform(), [
    patrol(0h, 8h),
    patrol(0h, 8h, group_name: "intake"),
    patrol(1h, 8h, "Sam"),
  ])

  expect report(register, at(2h)).patrols.map(row => row.is_round_late) == [true, false, false]
}

test "a device that needs two patrols can be overridden until the first of them ends" {
  (gas_ends, intake_ends) = each((6h, 8h), (8h, 6h))
  register = after_on(twice_patrolled_platform(), [
    fault(0h, "G1"),
    fault(0h, "G4"),
    patrol(0h, gas_ends),
    patrol(0h, intake_ends, group_name: "intake"),
  ])

  expect report(register, at(1h)).permission_for("G3")
    == :permitted(Terms { needs: "operator", latest_expiry: at(6h) })
}

test "one more override is judged for each device" {
  shown = report_after(
    [
      override(0h, "F1", 11h),
      remove(11h, "F1"),
      override(12h, "G1", 20h),
      fault(12h, "G4"),
      patrol(12h, 18h),
    ],
    13h,
  )

  expect shown.permission_for("G1") is none
  expect shown.permission_for("G2")
    == :permitted(Terms { needs: "operator", latest_expiry: at(18h) })
  expect shown.permission_for("G3")
    == :refused(:below_minimum(Shortfall { group: "intake", working: 0, minimum: 1 }))
  expect shown.permission_for("F1")
    == :permitted(Terms { needs: "supervisor", latest_expiry: none })
}

test "a report can't be from before the last entry" {
  expect report_after([fault(2h, "G1")], 1h) fails :out_of_order
}

test "a name is said to be working exactly when the report has it, and not as out" (drawn: Text) {
  register = after_trying([override(0h, "G1", 1h), fault(0h, "F1"), override(0h, "F2", 1h)])
  shown = report(register, at(2h))
  name = each(drawn, "G1", "G2", "F1", "F2") + each("", drawn)
  expect register.is_working(name)
    == (shown.permission_for(name) is not none
      and not shown.assumed.any(row => row.device == name)
      and not shown.faults.any(row => row.device == name))
}
