// What `ahead` prints, and its exit code.
import server/scenarios { CommandResult, run_command }
import ./deck
import ./main { complaint, example_log, later_entries, printed, run_on, with_example }
import ./wording

test "ahead has nothing to say of a quiet shift" with scenarios {
  lines = [
    deck.override("05:00", "Ann", "G1", "18:01", "supervisor"),
    deck.patrol("05:30", "Pat", "gas", "09:00"),
  ]

  expected = """
    LOOK AHEAD from 2026-03-01 06:00Z to 2026-03-01 18:00Z
    Assumes that nothing is removed or repaired, and that rounds are kept.

    SHORT GROUPS: none

    NEXT ROUNDS: none

    FALLING DUE: none
    """

  expect run_on(deck.supervised_rules(), lines, "ahead rules - --for 12h", at: "06:00")
    == printed(expected)
}

test "ahead shows the cover that ends and the overrides that fall due in the night" with scenarios {
  lines = [
    deck.override("08:00", "Ann", "G1", "06:00+1"),
    deck.patrol("16:00", "Pat", "flame", "04:00+1"),
    deck.override("16:00", "Ann", "F1", "04:00+1"),
    deck.patrol("17:00", "Kim", "smoke", "23:00"),
    deck.override("17:00", "Ann", "S1", "19:00"),
    deck.patrol("17:45", "Pat", "flame", "18:15"),
    deck.round("17:50", "Kim", "smoke"),
    deck.handover("18:00", "Ann", "Ben", ["G1", "F1", "S1"]),
  ]

  expected = """
    LOOK AHEAD from 2026-03-01 18:00Z to 2026-03-02 06:00Z
    Assumes that nothing is removed or repaired, and that rounds are kept.

    SHORT GROUPS
      Unprotected from   Group  Area           Patrol is enough  Restore
      2026-03-01 18:15Z  flame  Wellhead deck  yes               1 of F1
      2026-03-01 23:00Z  smoke  Galley         yes               1 of S1

    NEXT ROUNDS
      Due                Group  By
      2026-03-01 18:50Z  smoke  Kim

    FALLING DUE
      From               Device  Why                     Needs       Extension
      2026-03-01 19:00Z  S1      expires                 supervisor  Yes, to 2026-03-01 23:00Z at the latest
      2026-03-01 20:00Z  G1      outgrows its signature  supervisor  -
      2026-03-02 04:00Z  F1      expires                 supervisor  No: the cover for flame ends first, at 2026-03-01 18:15Z
      2026-03-02 04:00Z  F1      outgrows its signature  supervisor  -
      2026-03-02 05:00Z  S1      outgrows its signature  supervisor  -
      2026-03-02 06:00Z  G1      expires                 supervisor  Yes
    """

  expect run_on(deck.supervised_rules(), lines, "ahead rules - --for 12h", at: "18:00")
    == printed(expected, exit_code: 1)
}

test "ahead includes both ends of its period" with scenarios {
  lines = [
    deck.patrol("06:00", "Pat", "flame", "18:00"),
    deck.override("06:00", "Ann", "F2", "18:00"),
  ]

  expected = """
    LOOK AHEAD from 2026-03-01 07:00Z to 2026-03-01 18:00Z
    Assumes that nothing is removed or repaired, and that rounds are kept.

    SHORT GROUPS
      Unprotected from   Group  Area           Patrol is enough  Restore
      2026-03-01 18:00Z  flame  Wellhead deck  yes               1 of F2

    NEXT ROUNDS
      Due  Group  By
      now  flame  Pat

    FALLING DUE
      From               Device  Why                     Needs       Extension
      2026-03-01 18:00Z  F2      expires                 supervisor  No: the cover for flame ends first, at 2026-03-01 18:00Z
      2026-03-01 18:00Z  F2      outgrows its signature  supervisor  -
    """

  expect run_on(deck.supervised_rules(), lines, "ahead rules - --for 11h", at: "07:00")
    == printed(expected, exit_code: 1)
}

test "ahead shows what's already overdue as due now" with scenarios {
  lines = [
    deck.override("01:00", "Ann", "G3", "05:00"),
    deck.remove("04:00", "Ann", "G3"),
    deck.override("09:00", "Ann", "G3", "12:00"),
    deck.handover("14:00", "Ann", "Ben", []),
  ]

  expected = """
    LOOK AHEAD from 2026-03-01 14:00Z to 2026-03-02 02:00Z
    Assumes that nothing is removed or repaired, and that rounds are kept.

    SHORT GROUPS: none

    NEXT ROUNDS: none

    FALLING DUE
      From  Device  Why                     Needs  Extension
      now   G3      expires                 OIM    Yes
      now   G3      outgrows its signature  OIM    -
      now   G3      missed at handover      OIM    -
    """

  expect run_on(deck.supervised_rules(), lines, "ahead rules - --for 12h", at: "14:00")
    == printed(expected)
}

test "ahead counts no patrol that's late, in doubt or not enough" with scenarios {
  lines = [
    deck.patrol("06:00", "Lee", "smoke", "20:00"),
    deck.override("06:00", "Ann", "S2", "12:00"),
    deck.fault("06:30", "Ann", "S2"),
    deck.patrol("07:30", "Pat", "flame", "20:00"),
    deck.fault("07:35", "Ann", "F2"),
    deck.override("07:40", "Ann", "F1", "09:00"),
    deck.patrol("07:40", "Kim", "gas", "20:00"),
    deck.fault("07:45", "Ann", "G3"),
    deck.fault("07:45", "Ann", "G1"),
    deck.end_patrol("07:50", "Sigrid", "gas"),
  ]

  expected = """
    LOOK AHEAD from 2026-03-01 08:00Z to 2026-03-01 12:00Z
    Assumes that nothing is removed or repaired, and that rounds are kept.

    SHORT GROUPS
      Unprotected from  Group  Area           Patrol is enough  Restore
      now               gas    Wellhead deck  yes               1 of G1, G3
      now               flame  Wellhead deck  no                2 of F1, F2
      now               smoke  Galley         yes               1 of S2

    NEXT ROUNDS: none

    FALLING DUE
      From               Device  Why      Needs     Extension
      2026-03-01 12:00Z  S2      expires  operator  No: smoke would have 1 working, needs 2, and has no valid cover
    """

  expect run_on(deck.supervised_rules(), lines, "ahead rules - --for 4h", at: "08:00")
    == printed(expected, exit_code: 1)
}

test "ahead exits with 0 if cover outlasts the period, and ignores later entries" with scenarios {
  lines = [
    deck.patrol("07:00", "Pat", "flame", "16:00"),
    deck.patrol("07:10", "Kim", "flame", "10:00"),
    deck.patrol("07:20", "Lee", "flame", "08:20"),
    deck.override("07:30", "Ann", "F1", "11:00"),
    deck.round("07:40", "Pat", "flame"),
    deck.end_patrol("08:30", "Pat", "flame"),
  ]

  expected = """
    LOOK AHEAD from 2026-03-01 08:00Z to 2026-03-01 14:00Z
    Assumes that nothing is removed or repaired, and that rounds are kept.

    SHORT GROUPS
      Unprotected from  Group  Area           Patrol is enough  Restore
      -                 flame  Wellhead deck  yes               1 of F1

    NEXT ROUNDS
      Due                Group  By
      2026-03-01 08:10Z  flame  Kim
      2026-03-01 08:40Z  flame  Pat

    FALLING DUE
      From               Device  Why      Needs     Extension
      2026-03-01 11:00Z  F1      expires  operator  Yes, to 2026-03-01 16:00Z at the latest
    """

  expect run_on(deck.supervised_rules(), lines, "ahead rules - --for 6h", at: "08:00")
    == CommandResult { ..printed(expected), stderr: later_entries("2026-03-01 08:30Z", "-") }
}

test "ahead needs a length that's more than zero" with scenarios {
  with_example(() => {
    outcome = run_command("ahead rules log " + each("--for 0h", "--for=-1h", "--for soon", ""))
    expect outcome.exit_code == 2 and outcome.stdout == "" and outcome.stderr.contains("--for")
  })
}

test "ahead starts from now without --at, and takes bad input as check does" with scenarios {
  with_example(() => {
    outcome = run_command("ahead rules log --for 12h")
    expect outcome.stdout.starts_with("LOOK AHEAD from {wording.moment(Clock.now())} to ")
    expect outcome.exit_code == 1

    soon = Clock.now() + 1h
    expect run_command("ahead rules - --for 12h", input: deck.fault("{soon}", "Ben", "SD-401"))
      == complaint("-: its last entry is in the future, at {wording.moment(soon)}")
    expect run_command("ahead rules - --for 12h", input: example_log.replace("FD-302", "FD-320"))
      == complaint("-: line 7: no group has a device named FD-320")
  })
}

test "a senior's override falls due after a junior's extension, and not after a review"
    with scenarios {
  lines = [
    deck.override("06:00", "Olga", "GD-101", "22:00", "OIM"),
    deck.override("06:00", "Olga", "SD-401", "22:00", "OIM"),
    deck.review("07:00", "Ann", "GD-101", "operator"),
    deck.extend("07:00", "Ann", "SD-401", "23:00"),
  ]

  expected = """
    LOOK AHEAD from 2026-03-01 08:00Z to 2026-03-01 20:00Z
    Assumes that nothing is removed or repaired, and that rounds are kept.

    SHORT GROUPS: none

    NEXT ROUNDS: none

    FALLING DUE
      From               Device  Why                     Needs       Extension
      2026-03-01 18:00Z  SD-401  outgrows its signature  supervisor  -
    """

  expect run_on(deck.quarters_rules, lines, "ahead rules log --for 12h", at: "08:00")
    == printed(expected)
}
