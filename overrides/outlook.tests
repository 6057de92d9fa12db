import ./entries { Booking, Entry, Shortfall }
import ./fixtures {
  after_on, after_trying, at, end_patrol, fault, handover, override, patrol, round,
  twice_patrolled_platform,
}

fn ahead_after(entries: [Entry], elapsed: Duration, length: Length) -> Outlook {
  ahead(after_trying(entries), at(elapsed), length)
}

// The gas group is one device short, which a patrol can make up for.
fn short_of_gas(entries: [Entry], elapsed: Duration, length: Length) -> Outlook {
  ahead_after([fault(0h, "G1"), fault(0h, "G2")] + entries, elapsed, length)
}

test "a group that has its minimum isn't listed, and nor are its rounds" {
  outlook = ahead_after([fault(0h, "G1"), patrol(0h, 2h)], 1h, 12h)
  expect outlook.now == at(1h) and outlook.end == at(13h)
  expect outlook.short_groups == [] and outlook.next_rounds == []
  expect not outlook.has_unprotected_group()
}

test "a short group is unprotected from when its last cover ends, if that's in the period" {
  booked = [patrol(0h, 4h), patrol(0h, 8h, "Sam")]
  (length, from) = each<(Duration, Moment?)>((7h - 1us, none), (7h, at(8h)), (12h, at(8h)))
  outlook = short_of_gas(booked, 1h, length)
  expect outlook.short_groups.map(row => row.unprotected_from) == [from]
  expect outlook.has_unprotected_group() == (from is not none)
}

test "a patrol that's late or in doubt never counts, however long it's booked" {
  lapsed = each<List<Entry>>([patrol(0h, 8h)], [patrol(2h, 8h), end_patrol(2h, "Kim")])
  expect short_of_gas(lapsed, 2h, 12h).short_groups[0].unprotected_from == at(2h)

  outlook = short_of_gas(lapsed + [patrol(2h, 4h, "Sam")], 2h, 12h)
  expect outlook.short_groups[0].unprotected_from == at(4h)
  expect outlook.next_rounds == [NextRound { due: at(3h), group: "gas", by: "Sam" }]
}

test "a patrol is no help to a group that's too short for one, or accepts none" {
  faults = [fault(0h, "G3"), fault(0h, "F1"), fault(0h, "F2")]
  outlook = short_of_gas(faults + [patrol(0h, 8h)], 1h, 2h)
  expect outlook.short_groups.map(row => (row.name, row.is_patrol_enough, row.to_restore))
    == [("gas", false, 2), ("fire", false, 1)]
  expect outlook.short_groups.all(row => row.unprotected_from == at(1h))
  expect outlook.next_rounds == []
}

test "each device that's out is listed once, in its group's order, even past its expiry" {
  out = [override(0h, "G3", 1h), fault(0h, "G3"), override(0h, "G1", 1h)]
  expect ahead_after(out, 2h, 1h).short_groups == [
    ShortGroup {
      unprotected_from: at(2h),
      name: "gas",
      area: "deck",
      is_patrol_enough: true,
      to_restore: 1,
      out: ["G1", "G3"],
    },
  ]
}

test "short groups are in time order, then in the rules' order, and those that last are last" {
  (gas_ends, intake_ends, order) = each(
    (6h, 4h, ["fire", "intake", "gas"]),
    (4h, 4h, ["fire", "gas", "intake"]),
    (9h, 8h, ["fire", "intake", "gas"]),
    (10h, 9h, ["fire", "gas", "intake"]),
  )

  faults = ["F1", "F2", "G1", "G3", "G4"].map(device => fault(0h, device))
  booked = [patrol(0h, intake_ends, group_name: "intake"), patrol(0h, gas_ends)]
  outlook = ahead(after_on(twice_patrolled_platform(), faults + booked), at(1h), 7h)
  expect outlook.short_groups.map(row => "{row.name}").join(" ") == order.join(" ")
}

test "a round is listed if it's due in the period, and before its booking ends" {
  (until, length, count) = each((8h, 30m, 1), (8h, 30m - 1us, 0), (1h + 1us, 8h, 1), (1h, 8h, 0))
  expect short_of_gas([patrol(0h, until)], 30m, length).next_rounds.size == count
}

test "rounds are in time order, and then in the patrols' order" {
  booked = [patrol(0h, 8h, "Zoe"), patrol(0h, 8h, "Sam"), patrol(0h, 8h), round(10m, "Zoe")]
  expect short_of_gas(booked, 1h, 8h).next_rounds.map(row => (row.due, row.by))
    == [(at(1h), "Sam"), (at(1h), "Pat"), (at(70m), "Zoe")]
}

fn Outlook.due(self) -> List<(Moment, Label, Overdue)> {
  @falling_due.map(row => (row.from, row.device, row.why))
}

test "an override falls due at its expiry and at its signer's limit, up to the period's end" {
  signed = [override(0h, "G1", 8h)]
  expect ahead_after(signed, 1h, 7h - 1us).due() == []
  expect ahead_after(signed, 1h, each(7h, 11h - 1us)).due() == [(at(8h), "G1", :expired)]
  expect ahead_after(signed, 1h, 11h).due()
    == [(at(8h), "G1", :expired), (at(12h), "G1", :escalated)]
}

test "all that's already overdue is tied at now, in the order of the overrides and the reasons" {
  entries = [override(0h, "G1", 13h), override(1h, "F1", 2h), handover(3h, ["F1"])]
  expect ahead_after(entries, 14h, 1h).due() == [
    (at(14h), "G1", :expired),
    (at(14h), "G1", :escalated),
    (at(14h), "G1", :missed_at_handover),
    (at(14h), "F1", :expired),
    (at(14h), "F1", :escalated),
  ]
}

test "the role that's named is for the override's age at the period's end" {
  (length, role) = each((11h - 1us, "operator"), (11h, "supervisor"), (71h, "manager"))
  rows = ahead_after([override(0h, "G1", 2h)], 1h, length).falling_due
  expect rows != [] and rows.all(row => row.needs == role)
}

test "a refused override never falls due, and the top role's never escalates, however far ahead" {
  entries = [override(0h, "F1", 2h, "manager"), override(0h, "F2", 2h), handover(1h, ["F1"])]
  expect ahead_after(entries, 1h, Duration.from_seconds(Int.max_value())).due()
    == [(at(2h), "F1", :expired)]
}

// G1 expires at 4h. With G2 faulty, its group needs cover.
fn extension_with(entries: [Entry], elapsed: Duration) -> Extendable? {
  outlook = ahead_after([override(0h, "G1", 4h)] + entries, elapsed, 12h)
  expect outlook.falling_due[1].why == :escalated and outlook.falling_due[1].extension is none
  outlook.falling_due[0].extension
}

test "an override can be extended freely, or as far as its cover, if that's past its expiry" {
  faulty = fault(0h, "G2")
  expect extension_with([patrol(0h, 2h)], each(1h, 5h)) == :permitted(none)
  expect extension_with([faulty, patrol(0h, 4h + 1us)], 1h) == :permitted(at(4h + 1us))
  expect extension_with([faulty, patrol(5h, 6h)], 5h) == :permitted(at(6h))
  expect extension_with([faulty, patrol(0h, 4h)], 1h)
    == :refused(:cover_ends_first(Booking { group: "gas", until: at(4h) }))
  expect extension_with([faulty, patrol(0h, 8h)], 2h)
    == :refused(:below_minimum(Shortfall { group: "gas", working: 1, minimum: 2 }))
}

test "a look ahead can't start before the last entry" {
  expect ahead_after([fault(2h, "G1")], 1h, 12h) fails :out_of_order
}
