// Passing a patrol on to a relief, and each way that a pass is refused.
import server/scenarios
import ./deck
import ./main { printed, run_on }
import ./reading { rows_under }

// F1 is overridden under Pat's patrol, whose next round is due at 18:05.
fn before_shift_change() -> List<Text> {
  [
    deck.patrol("16:10", "Pat", "flame", "22:00"),
    deck.override("16:15", "Ann", "F1", "22:00"),
    deck.round("17:05", "Pat", "flame"),
  ]
}

test "passing a patrol on doesn't put its next round off" with scenarios {
  lines = before_shift_change() + [deck.pass_patrol("18:00", "Pat", "flame", "Kim")]
  expected = """
    LOOK AHEAD from 2026-03-01 18:00Z to 2026-03-02 00:00Z
    Assumes that nothing is removed or repaired, and that rounds are kept.

    SHORT GROUPS
      Unprotected from   Group  Area           Patrol is enough  Restore
      2026-03-01 22:00Z  flame  Wellhead deck  yes               1 of F1

    NEXT ROUNDS
      Due                Group  By
      2026-03-01 18:05Z  flame  Kim

    FALLING DUE
      From               Device  Why      Needs     Extension
      2026-03-01 22:00Z  F1      expires  operator  No: the cover for flame ends first, at 2026-03-01 22:00Z
    """

  expect run_on(deck.supervised_rules(), lines, "ahead rules - --for 6h", at: "18:00")
    == printed(expected, exit_code: 1)
}

test "a patrol that's passed on is the relief's to walk, and keeps its place" with scenarios {
  lines = before_shift_change() + [
    deck.patrol("17:30", "Pat", "gas", "20:00"),
    deck.pass_patrol("18:00", "Pat", "flame", "Kim"),
    deck.round("18:04", "Kim", "flame"),
    deck.round("18:06", "Pat", "flame"),
  ]

  expected = """
    SAFETY OVERRIDE REGISTER at 2026-03-01 18:10Z
    No handover has been logged.

    UNPROTECTED GROUPS: none

    OVERDUE FOR REVIEW: none

    OVERRIDES
      Device  Age    Expires            Signed by       Reason
      F1      1h55m  2026-03-01 22:00Z  Ann (operator)  service

    REFUSED AND NOT REMOVED: none

    FAULTS: none

    PATROLS
      Group  By   Until              Last round
      flame  Kim  2026-03-01 22:00Z  2026-03-01 18:04Z
      gas    Pat  2026-03-01 20:00Z  2026-03-01 17:30Z

    ALL GROUPS
      Group  Area           Working  Minimum  State
      gas    Wellhead deck  3 of 3   2        protected
      flame  Wellhead deck  1 of 2   2        covered by patrol
      smoke  Galley         2 of 2   2        protected

    ONE MORE OVERRIDE
      Yes, by operator
        G1, G2, G3
      No: flame would have 0 working, and needs 1 even with a patrol
        F2
      No: smoke would have 1 working, needs 2, and has no valid cover
        S1, S2

    REFUSED ENTRIES
      At                 By   Entry        Why
      2026-03-01 18:06Z  Pat  round flame  they have no patrol booked there
    """

  expect run_on(deck.rules(), lines, "show rules -", at: "18:10") == printed(expected)
}

test "a patrol can go to someone whose booking has run out, and be passed on again" with scenarios {
  lines = [
    deck.patrol("16:00", "Kim", "flame", "18:00"),
    deck.patrol("17:30", "Pat", "flame", "22:00"),
    deck.pass_patrol("18:00", "Pat", "flame", "Kim"),
    deck.pass_patrol("18:10", "Kim", "flame", "Lee"),
  ]

  expect run_on(deck.rules(), lines, "check rules - F1 --for 3h --role operator", at: "18:30")
    == printed("Permitted: F1 can be overridden until 2026-03-01 21:30Z.")
}

test "a patrol that's late or in doubt is still so after it's passed on" with scenarios {
  lines = before_shift_change() + [
    deck.patrol("17:40", "Pat", "gas", "20:00"),
    deck.end_patrol("17:50", "Sigrid", "gas"),
    deck.pass_patrol("18:10", "Pat", "flame", "Kim"),
    deck.pass_patrol("18:10", "Pat", "gas", "Kim"),
  ]

  expected = """
    SAFETY OVERRIDE REGISTER at 2026-03-01 18:15Z
    No handover has been logged.

    UNPROTECTED GROUPS
      Group  Area           Working  Minimum  State
      flame  Wellhead deck  1 of 2   2        UNPROTECTED

    OVERDUE FOR REVIEW: none

    OVERRIDES
      Device  Age    Expires            Signed by       Reason
      F1      2h00m  2026-03-01 22:00Z  Ann (operator)  service

    REFUSED AND NOT REMOVED: none

    FAULTS: none

    PATROLS
      Group  By   Until              Last round
      flame  Kim  2026-03-01 22:00Z  2026-03-01 17:05Z (LATE, so not cover)
      gas    Kim  2026-03-01 20:00Z  2026-03-01 17:40Z (IN DOUBT, so not cover)

    ALL GROUPS
      Group  Area           Working  Minimum  State
      gas    Wellhead deck  3 of 3   2        protected
      flame  Wellhead deck  1 of 2   2        UNPROTECTED
      smoke  Galley         2 of 2   2        protected

    ONE MORE OVERRIDE
      Yes, by operator
        G1, G2, G3
      No: flame would have 0 working, and needs 1 even with a patrol
        F2
      No: smoke would have 1 working, needs 2, and has no valid cover
        S1, S2

    REFUSED ENTRIES
      At                 By      Entry           Why
      2026-03-01 17:50Z  Sigrid  end_patrol gas  they have no patrol booked there
    """

  expect run_on(deck.rules(), lines, "show rules -", at: "18:15") == printed(expected)
}

test "a pass by someone with no patrol there puts the group's in doubt" with scenarios {
  lines = before_shift_change() + [
    deck.patrol("17:30", "Pat", "gas", "20:00"),
    deck.pass_patrol("18:00", "pat", "flame", "Kim"),
  ]

  expected = """
    SAFETY OVERRIDE REGISTER at 2026-03-01 18:00Z
    No handover has been logged.

    UNPROTECTED GROUPS
      Group  Area           Working  Minimum  State
      flame  Wellhead deck  1 of 2   2        UNPROTECTED

    OVERDUE FOR REVIEW: none

    OVERRIDES
      Device  Age    Expires            Signed by       Reason
      F1      1h45m  2026-03-01 22:00Z  Ann (operator)  service

    REFUSED AND NOT REMOVED: none

    FAULTS: none

    PATROLS
      Group  By   Until              Last round
      flame  Pat  2026-03-01 22:00Z  2026-03-01 17:05Z (IN DOUBT, so not cover)
      gas    Pat  2026-03-01 20:00Z  2026-03-01 17:30Z

    ALL GROUPS
      Group  Area           Working  Minimum  State
      gas    Wellhead deck  3 of 3   2        protected
      flame  Wellhead deck  1 of 2   2        UNPROTECTED
      smoke  Galley         2 of 2   2        protected

    ONE MORE OVERRIDE
      Yes, by operator
        G1, G2, G3
      No: flame would have 0 working, and needs 1 even with a patrol
        F2
      No: smoke would have 1 working, needs 2, and has no valid cover
        S1, S2

    REFUSED ENTRIES
      At                 By   Entry              Why
      2026-03-01 18:00Z  pat  pass_patrol flame  they have no patrol booked there
    """

  expect run_on(deck.rules(), lines, "show rules -", at: "18:00") == printed(expected)
}

test "a pass to someone who already patrols the group is refused" with scenarios {
  lines = before_shift_change() + [
    deck.patrol("17:30", "Kim", "flame", "20:00"),
    deck.pass_patrol("17:55", "Pat", "flame", "Kim"),
    deck.round("18:00", "Kim", "flame"),
  ]

  expected = """
    SAFETY OVERRIDE REGISTER at 2026-03-01 18:00Z
    No handover has been logged.

    UNPROTECTED GROUPS: none

    OVERDUE FOR REVIEW: none

    OVERRIDES
      Device  Age    Expires            Signed by       Reason
      F1      1h45m  2026-03-01 22:00Z  Ann (operator)  service

    REFUSED AND NOT REMOVED: none

    FAULTS: none

    PATROLS
      Group  By   Until              Last round
      flame  Pat  2026-03-01 22:00Z  2026-03-01 17:05Z (IN DOUBT, so not cover)
      flame  Kim  2026-03-01 20:00Z  2026-03-01 18:00Z

    ALL GROUPS
      Group  Area           Working  Minimum  State
      gas    Wellhead deck  3 of 3   2        protected
      flame  Wellhead deck  1 of 2   2        covered by patrol
      smoke  Galley         2 of 2   2        protected

    ONE MORE OVERRIDE
      Yes, by operator
        G1, G2, G3
      No: flame would have 0 working, and needs 1 even with a patrol
        F2
      No: smoke would have 1 working, needs 2, and has no valid cover
        S1, S2

    REFUSED ENTRIES
      At                 By   Entry              Why
      2026-03-01 17:55Z  Pat  pass_patrol flame  Kim already patrols that group
    """

  expect run_on(deck.rules(), lines, "show rules -", at: "18:00") == printed(expected)
}

test "a pass to someone who's booked in another area is refused" with scenarios {
  lines = before_shift_change() + [
    deck.patrol("17:30", "Pat", "gas", "20:00"),
    deck.patrol("17:30", "Kim", "smoke", "20:00"),
    deck.pass_patrol("18:00", "Pat", "flame", "Kim"),
  ]

  shown = run_on(deck.rules(), lines, "show rules -", at: "18:00").stdout
  expect rows_under(shown, "REFUSED ENTRIES")
    == ["2026-03-01 18:00Z | Pat | pass_patrol flame | Kim is patrolling Galley"]
  expect rows_under(shown, "PATROLS") == [
    "flame | Pat | 2026-03-01 22:00Z | 2026-03-01 17:05Z (IN DOUBT, so not cover)",
    "gas | Pat | 2026-03-01 20:00Z | 2026-03-01 17:30Z",
    "smoke | Kim | 2026-03-01 20:00Z | 2026-03-01 17:30Z",
  ]
}

test "a pass to nobody, or of an unknown group, stops the replay" with scenarios {
  bad = each(
    deck.pass_patrol("18:00", "Pat", "flame", "Kim").replace(`,"to":"Kim"`, ""),
    deck.pass_patrol("18:00", "Pat", "flames", "Kim"),
  )

  outcome = run_on(deck.rules(), before_shift_change() + [bad], "show rules -", at: "18:00")
  expect outcome.exit_code == 2 and outcome.stdout == "" and outcome.stderr.contains("line 4")
}

test "a relief who's refused for being in another area is still cover there" with scenarios {
  galley = `["SD-401", "SD-402"], "minimum": 1`
  site =
    deck.quarters_rules.replace(galley, galley + `, "patrol": {"minimum": 0, "round_every": "60m"}`)
  lines = [
    deck.patrol("17:30", "Pat", "gas", "22:00"),
    deck.patrol("17:30", "Kim", "smoke", "20:00"),
    deck.pass_patrol("18:00", "Pat", "gas", "Kim"),
  ]

  expected = """
    SAFETY OVERRIDE REGISTER at 2026-03-01 18:00Z
    No handover has been logged.

    UNPROTECTED GROUPS: none

    OVERDUE FOR REVIEW: none

    OVERRIDES: none

    REFUSED AND NOT REMOVED: none

    FAULTS: none

    PATROLS
      Group  By   Until              Last round
      gas    Pat  2026-03-01 22:00Z  2026-03-01 17:30Z (IN DOUBT, so not cover)
      smoke  Kim  2026-03-01 20:00Z  2026-03-01 17:30Z

    ALL GROUPS
      Group   Area             Working  Minimum  State
      gas     Wellhead deck    3 of 3   2        protected
      intake  Living quarters  2 of 2   1        protected
      smoke   Galley           2 of 2   1        protected

    ONE MORE OVERRIDE
      Yes, by operator
        GD-101, GD-102, GD-104, GD-201, SD-401, SD-402

    REFUSED ENTRIES
      At                 By   Entry            Why
      2026-03-01 18:00Z  Pat  pass_patrol gas  Kim is patrolling Galley
    """

  expect run_on(site, lines, "show rules log", at: "18:00") == printed(expected)
}
