// When a patrol isn't cover because it's late or in doubt, and bookings in a second area.
import server/scenarios { run_command }
import ./deck
import ./main { printed, refused, run_on, with_example }

test "a patrol whose round is late leaves its group unprotected" with scenarios {
  with_example(() => {
    shown = run_command("show rules log --at 2027-01-06T07:00:00Z").stdout
    expect shown.contains("2 of 4   3        UNPROTECTED")
    expect shown.contains("05:45Z (LATE, so not cover)")
  })
}

// Sigrid, who has no patrol, logs the end of one on the group that Pat and Kim are walking.
fn doubtful_patrols() -> List<Text> {
  [
    deck.patrol("08:30", "Pat", "flame", "18:00"),
    deck.patrol("08:30", "Kim", "flame", "11:00"),
    deck.patrol("08:30", "Pat", "gas", "18:00"),
    deck.end_patrol("08:40", "Sigrid", "flame"),
  ]
}

test "a patrol that someone else has logged as ended isn't cover" with scenarios {
  asking = "check rules - F1 --for 8h --role operator"
  expect run_on(deck.rules(), doubtful_patrols(), asking, at: "09:00")
    == refused("flame would have 1 working, needs 2, and has no valid cover")
}

test "each patrol of that group is shown as in doubt until its own next round" with scenarios {
  lines = doubtful_patrols() + [deck.round("08:50", "Kim", "flame")]
  expected = """
    SAFETY OVERRIDE REGISTER at 2026-03-01 09:00Z
    No handover has been logged.

    UNPROTECTED GROUPS: none

    OVERDUE FOR REVIEW: none

    OVERRIDES: none

    REFUSED AND NOT REMOVED: none

    FAULTS: none

    PATROLS
      Group  By   Until              Last round
      flame  Pat  2026-03-01 18:00Z  2026-03-01 08:30Z (IN DOUBT, so not cover)
      flame  Kim  2026-03-01 11:00Z  2026-03-01 08:50Z
      gas    Pat  2026-03-01 18:00Z  2026-03-01 08:30Z

    ALL GROUPS
      Group  Area           Working  Minimum  State
      gas    Wellhead deck  3 of 3   2        protected
      flame  Wellhead deck  2 of 2   2        protected
      smoke  Galley         2 of 2   2        protected

    ONE MORE OVERRIDE
      Yes, by operator
        G1, G2, G3
      Yes, by operator, under patrol and to 2026-03-01 11:00Z at the latest
        F1, F2
      No: smoke would have 1 working, needs 2, and has no valid cover
        S1, S2

    REFUSED ENTRIES
      At                 By      Entry             Why
      2026-03-01 08:40Z  Sigrid  end_patrol flame  they have no patrol booked there
    """

  expect run_on(deck.rules(), lines, "show rules -", at: "09:00") == printed(expected)
}

test "a person can't book a second area until their patrols of the first are over" with scenarios {
  lines = [
    deck.patrol("08:00", "Pat", "gas", "12:00"),
    deck.patrol("08:00", "Kim", "gas", "10:00"),
    deck.patrol("08:05", "Pat", "flame", "12:00"),
    deck.end_patrol("09:40", "Pat", "flame"),
    deck.patrol("09:45", "Pat", "smoke", "14:00"),
    deck.patrol("10:00", "Kim", "smoke", "13:00"),
  ]

  expected = """
    SAFETY OVERRIDE REGISTER at 2026-03-01 10:15Z
    No handover has been logged.

    UNPROTECTED GROUPS: none

    OVERDUE FOR REVIEW: none

    OVERRIDES: none

    REFUSED AND NOT REMOVED: none

    FAULTS: none

    PATROLS
      Group  By   Until              Last round
      gas    Pat  2026-03-01 12:00Z  2026-03-01 08:00Z (LATE, so not cover)
      smoke  Kim  2026-03-01 13:00Z  2026-03-01 10:00Z

    ALL GROUPS
      Group  Area           Working  Minimum  State
      gas    Wellhead deck  3 of 3   2        protected
      flame  Wellhead deck  2 of 2   2        protected
      smoke  Galley         2 of 2   2        protected

    ONE MORE OVERRIDE
      Yes, by operator
        G1, G2, G3
      No: flame would have 1 working, needs 2, and has no valid cover
        F1, F2
      Yes, by operator, under patrol and to 2026-03-01 13:00Z at the latest
        S1, S2

    REFUSED ENTRIES
      At                 By   Entry         Why
      2026-03-01 09:45Z  Pat  patrol smoke  they're patrolling Wellhead deck
    """

  expect run_on(deck.rules(), lines, "show rules -", at: "10:15") == printed(expected)
}

test "a refused second area leaves each of that person's patrols in doubt until its own round"
    with scenarios {
  lines = [
    deck.patrol("08:00", "Pat", "gas", "12:00"),
    deck.patrol("08:00", "Pat", "flame", "12:00"),
    deck.patrol("08:00", "Kim", "gas", "11:00"),
    deck.override("08:05", "Ann", "F1", "12:00"),
    deck.patrol("08:10", "Pat", "smoke", "12:00"),
    deck.round("08:20", "Pat", "gas"),
  ]

  expected = """
    SAFETY OVERRIDE REGISTER at 2026-03-01 08:30Z
    No handover has been logged.

    UNPROTECTED GROUPS
      Group  Area           Working  Minimum  State
      flame  Wellhead deck  1 of 2   2        UNPROTECTED

    OVERDUE FOR REVIEW: none

    OVERRIDES
      Device  Age    Expires            Signed by       Reason
      F1      0h25m  2026-03-01 12:00Z  Ann (operator)  service

    REFUSED AND NOT REMOVED: none

    FAULTS: none

    PATROLS
      Group  By   Until              Last round
      gas    Pat  2026-03-01 12:00Z  2026-03-01 08:20Z
      flame  Pat  2026-03-01 12:00Z  2026-03-01 08:00Z (IN DOUBT, so not cover)
      gas    Kim  2026-03-01 11:00Z  2026-03-01 08:00Z

    ALL GROUPS
      Group  Area           Working  Minimum  State
      gas    Wellhead deck  3 of 3   2        protected
      flame  Wellhead deck  1 of 2   2        UNPROTECTED
      smoke  Galley         2 of 2   2        protected

    ONE MORE OVERRIDE
      Yes, by operator
        G1, G2, G3
      No: flame would have 0 working, and needs 1 even with a patrol
        F2
      No: smoke would have 1 working, needs 2, and has no valid cover
        S1, S2

    REFUSED ENTRIES
      At                 By   Entry         Why
      2026-03-01 08:10Z  Pat  patrol smoke  they're patrolling Wellhead deck
    """

  expect run_on(deck.rules(), lines, "show rules -", at: "08:30") == printed(expected)
}
