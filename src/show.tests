// What `show` prints. sheet.tests has the details of its layout.
import server/scenarios { CommandResult, run_command }
import ./deck
import ./main { example_log, example_register, printed, run_on, with_example }

test "the example's register" with scenarios {
  with_example(() => {
    expected = CommandResult { stdout: example_register }
    expect run_command("show rules log --at 2027-01-06T06:00:00Z") == expected
    expect run_command("show rules - --at 2027-01-06T07:00:00+01:00", input: example_log)
      == expected
  })
}

test "a register from before the log began is empty" with scenarios {
  with_example(() => {
    shown = run_command("show rules log --at 2027-01-01T00:00:00Z").stdout
    expect shown.contains("No handover has been logged.") and shown.contains("\nOVERRIDES: none\n")
  })
}

test "each overdue override says why, and a review doesn't cure an expiry" with scenarios {
  lines = [
    deck.override("05:00", "Ann", "SD-401", "09:00"),
    deck.override("05:30", "Ann", "GD-201", "17:00"),
    deck.override("06:00", "Ann", "GD-101", "23:00"),
    deck.review("17:45", "Sigrid", "GD-201", "supervisor"),
    deck.handover("18:00", "Ann", "Ben", ["GD-201", "GD-101"]),
  ]

  expected = """
    SAFETY OVERRIDE REGISTER at 2026-03-01 18:00Z
    Ben took over from Ann at 2026-03-01 18:00Z.

    UNPROTECTED GROUPS: none

    OVERDUE FOR REVIEW
      Device  Age     Needs       Why
      SD-401  13h00m  supervisor  expired and not removed, outgrew its signature, missed at handover
      GD-201  12h30m  supervisor  expired and not removed
      GD-101  12h00m  supervisor  outgrew its signature

    OVERRIDES
      Device  Age     Expires                      Signed by            Reason
      SD-401  13h00m  2026-03-01 09:00Z (EXPIRED)  Ann (operator)       service
      GD-201  12h30m  2026-03-01 17:00Z (EXPIRED)  Sigrid (supervisor)  service
      GD-101  12h00m  2026-03-01 23:00Z            Ann (operator)       service

    REFUSED AND NOT REMOVED: none

    FAULTS: none

    PATROLS: none

    ALL GROUPS
      Group   Area             Working  Minimum  State
      gas     Wellhead deck    2 of 3   2        protected
      intake  Living quarters  1 of 2   1        protected
      smoke   Galley           1 of 2   1        protected

    ONE MORE OVERRIDE
      No: gas would have 1 working, needs 2, and has no valid cover
        GD-102, GD-104
      No: smoke would have 0 working, needs 1, and has no valid cover
        SD-402

    REFUSED ENTRIES: none
    """

  expect run_on(deck.quarters_rules, lines, "show rules log", at: "18:00") == printed(expected)
}
