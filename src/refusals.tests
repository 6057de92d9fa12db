// Refused entries, and the devices that they take out until a removal is logged.
import server/scenarios
import ./deck
import ./main { printed, refused, run_on }

test "an override that's still on stays on the sheet when its group's minimum is raised"
    with scenarios {
  lines = [deck.override("08:00", "Ann", "G1", "12:00")]
  expected = """
    SAFETY OVERRIDE REGISTER at 2026-03-01 13:00Z
    No handover has been logged.

    UNPROTECTED GROUPS
      Group  Area           Working  Minimum  State
      gas    Wellhead deck  2 of 3   3        UNPROTECTED

    OVERDUE FOR REVIEW: none

    OVERRIDES: none

    REFUSED AND NOT REMOVED
      Device  Age    Asked by  Reason
      G1      5h00m  Ann       service

    FAULTS: none

    PATROLS: none

    ALL GROUPS
      Group  Area           Working  Minimum  State
      gas    Wellhead deck  2 of 3   3        UNPROTECTED
      flame  Wellhead deck  2 of 2   2        protected
      smoke  Galley         2 of 2   2        protected

    ONE MORE OVERRIDE
      No: gas would have 2 working, needs 3, and has no valid cover
        G1
      No: gas would have 1 working, needs 3, and has no valid cover
        G2, G3
      No: flame would have 1 working, needs 2, and has no valid cover
        F1, F2
      No: smoke would have 1 working, needs 2, and has no valid cover
        S1, S2

    REFUSED ENTRIES
      At                 By   Entry        Why
      2026-03-01 08:00Z  Ann  override G1  gas would have 2 working, needs 3, and has no valid cover
    """

  expect run_on(deck.rules(gas_minimum: 3), lines, "show rules -", at: "13:00") == printed(expected)
}

test "an override that an earlier fault makes refused is out until it's removed" with scenarios {
  lines = [
    deck.fault("07:50", "Ann", "G2"),
    deck.override("08:00", "Ann", "G1", "12:00"),
    deck.repair("08:30", "Ann", "G2"),
  ]

  asking = "check rules - G3 --for 1h --role operator"
  expect run_on(deck.rules(), lines, asking, at: "09:00")
    == refused("gas would have 1 working, needs 2, and has no valid cover")
  expect run_on(deck.rules(), lines + [deck.remove("08:45", "Ann", "G1")], asking, at: "09:00")
    == printed("Permitted: G3 can be overridden until 2026-03-01 10:00Z.")
}

test "a refused override's age lasts through refusals, a removal and a grant" with scenarios {
  lines = [
    deck.override("01:00", "Ann", "F1", "04:00"),
    deck.override("01:30", "Ann", "S2", "04:00"),
    deck.review("02:00", "Ann", "S2", "OIM"),
    deck.remove("06:00", "Ann", "F1"),
    deck.handover("06:00", "Ann", "Ben", ["S2"]),
    deck.override("07:00", "Ben", "S2", "09:00", reason: "fryer cleaning"),
    deck.patrol("12:50", "Pat", "flame", "18:00"),
    deck.override("13:00", "Ben", "F1", "16:00"),
    deck.override("13:10", "Olga", "F1", "16:00", "OIM"),
    deck.override("13:20", "Ben", "F1", "17:00"),
  ]

  expected = """
    SAFETY OVERRIDE REGISTER at 2026-03-01 13:30Z
    Ben took over from Ann at 2026-03-01 06:00Z.

    UNPROTECTED GROUPS
      Group  Area    Working  Minimum  State
      smoke  Galley  1 of 2   2        UNPROTECTED

    OVERDUE FOR REVIEW: none

    OVERRIDES
      Device  Age     Expires            Signed by   Reason
      F1      12h30m  2026-03-01 16:00Z  Olga (OIM)  service

    REFUSED AND NOT REMOVED
      Device  Age     Asked by  Reason
      S2      12h00m  Ben       fryer cleaning

    FAULTS: none

    PATROLS
      Group  By   Until              Last round
      flame  Pat  2026-03-01 18:00Z  2026-03-01 12:50Z

    ALL GROUPS
      Group  Area           Working  Minimum  State
      gas    Wellhead deck  3 of 3   2        protected
      flame  Wellhead deck  1 of 2   2        covered by patrol
      smoke  Galley         1 of 2   2        UNPROTECTED

    ONE MORE OVERRIDE
      Yes, by operator
        G1, G2, G3
      No: flame would have 0 working, and needs 1 even with a patrol
        F2
      No: smoke would have 0 working, and needs 1 even with a patrol
        S1
      No: smoke would have 1 working, needs 2, and has no valid cover
        S2

    REFUSED ENTRIES
      At                 By   Entry        Why
      2026-03-01 01:00Z  Ann  override F1  flame would have 1 working, needs 2, and has no valid cover
      2026-03-01 01:30Z  Ann  override S2  smoke would have 1 working, needs 2, and has no valid cover
      2026-03-01 02:00Z  Ann  review S2    it isn't overridden
      2026-03-01 07:00Z  Ben  override S2  smoke would have 1 working, needs 2, and has no valid cover
      2026-03-01 13:00Z  Ben  override F1  at its age it needs OIM
      2026-03-01 13:20Z  Ben  override F1  it's already overridden
    """

  expect run_on(deck.rules(), lines, "show rules -", at: "13:30") == printed(expected)
}

test "a second request for a device needs no remove, and one would clear the first's override"
    with scenarios {
  lines = [
    deck.override("12:00", "Ann", "SD-401", "20:00"),
    deck.override("12:10", "Ben", "SD-401", "20:00"),
  ]

  asking = "check rules log SD-402 --for 8h --role operator"
  expect run_on(deck.quarters_rules, lines, asking, at: "12:30")
    == refused("smoke would have 0 working, needs 1, and has no valid cover")

  removed = lines[..] + [deck.remove("12:20", each("Ann", "Ben"), "SD-401")]
  expect run_on(deck.quarters_rules, removed, asking, at: "12:30")
    == printed("Permitted: SD-402 can be overridden until 2026-03-01 20:30Z.")
}

test "a device that's being extended isn't working, though its override was never logged"
    with scenarios {
  lines = [deck.extend("12:00", "Ann", "SD-402", "20:00")]
  asking = "check rules log SD-401 --for 8h --role operator"
  expect run_on(deck.quarters_rules, lines, asking, at: "12:30")
    == refused("smoke would have 0 working, needs 1, and has no valid cover")
}

test "an extension or a review of no override takes its device out, and a handover's list doesn't"
    with scenarios {
  lines = [
    deck.override("06:00", "Ann", "SD-401", "14:00"),
    deck.override("07:00", "Ben", "SD-401", "15:00"),
    deck.remove("07:01", "Ben", "SD-401"),
    deck.review("09:00", "Sigrid", "GD-104", "supervisor"),
    deck.extend("10:00", "Ben", "GD-104", "20:00"),
    deck.extend("11:00", "Ben", "GD-101", "20:00"),
    deck.remove("11:05", "Ben", "GD-101"),
    deck.extend("13:30", "Ann", "SD-401", "18:00"),
    deck.handover("18:00", "Ann", "Ben", ["GD-102"]),
  ]

  expected = """
    SAFETY OVERRIDE REGISTER at 2026-03-01 18:00Z
    Ben took over from Ann at 2026-03-01 18:00Z.

    UNPROTECTED GROUPS: none

    OVERDUE FOR REVIEW: none

    OVERRIDES: none

    REFUSED AND NOT REMOVED
      Device  Age     Asked by  Reason
      SD-401  12h00m  Ann       (none given)
      GD-104  9h00m   Sigrid    (none given)

    FAULTS: none

    PATROLS: none

    ALL GROUPS
      Group   Area             Working  Minimum  State
      gas     Wellhead deck    2 of 3   2        protected
      intake  Living quarters  1 of 2   1        protected
      smoke   Galley           1 of 2   1        protected

    ONE MORE OVERRIDE
      No: gas would have 1 working, needs 2, and has no valid cover
        GD-101, GD-102
      Yes, by operator
        GD-104
      No: intake would have 0 working, needs 1, and has no valid cover
        GD-201
      Yes, by supervisor
        SD-401
      No: smoke would have 0 working, needs 1, and has no valid cover
        SD-402

    REFUSED ENTRIES
      At                 By      Entry            Why
      2026-03-01 07:00Z  Ben     override SD-401  it's already overridden
      2026-03-01 09:00Z  Sigrid  review GD-104    it isn't overridden
      2026-03-01 10:00Z  Ben     extend GD-104    it isn't overridden
      2026-03-01 11:00Z  Ben     extend GD-101    it isn't overridden
      2026-03-01 13:30Z  Ann     extend SD-401    it isn't overridden
    """

  expect run_on(deck.quarters_rules, lines, "show rules log", at: "18:00") == printed(expected)
}

test "entries that don't fit are listed with their reasons, and change nothing" with scenarios {
  lines = [
    deck.override("08:00", "Ann", "GD-101", "12:00"),
    deck.extend("09:00", "Ann", "GD-101", "12:00"),
    deck.repair("09:10", "Ann", "GD-102"),
    deck.patrol("09:20", "Pat", "smoke", "12:00"),
    deck.patrol("09:30", "Pat", "gas", "09:30"),
    deck.remove("09:40", "Ben", "SD-402"),
  ]

  expected = """
    SAFETY OVERRIDE REGISTER at 2026-03-01 10:00Z
    No handover has been logged.

    UNPROTECTED GROUPS: none

    OVERDUE FOR REVIEW: none

    OVERRIDES
      Device  Age    Expires            Signed by       Reason
      GD-101  2h00m  2026-03-01 12:00Z  Ann (operator)  service

    REFUSED AND NOT REMOVED: none

    FAULTS: none

    PATROLS: none

    ALL GROUPS
      Group   Area             Working  Minimum  State
      gas     Wellhead deck    2 of 3   2        protected
      intake  Living quarters  2 of 2   1        protected
      smoke   Galley           2 of 2   1        protected

    ONE MORE OVERRIDE
      No: gas would have 1 working, needs 2, and has no valid cover
        GD-102, GD-104
      Yes, by operator
        GD-201, SD-401, SD-402

    REFUSED ENTRIES
      At                 By   Entry          Why
      2026-03-01 09:00Z  Ann  extend GD-101  that's no later than it already expires
      2026-03-01 09:10Z  Ann  repair GD-102  it has no fault
      2026-03-01 09:20Z  Pat  patrol smoke   that group doesn't accept patrols
      2026-03-01 09:30Z  Pat  patrol gas     it would already have ended
      2026-03-01 09:40Z  Ben  remove SD-402  it isn't overridden
    """

  expect run_on(deck.quarters_rules, lines, "show rules log", at: "10:00") == printed(expected)
}
