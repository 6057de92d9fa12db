// What `show` prints. sheet.tests has the details of its layout.
import server/scenarios { CommandResult, run_command }
import ./main { example_log, example_register, with_example }

test "the example's register" with scenarios {
  with_example(() => {
    expected = CommandResult { stdout: example_register }
    expect run_command("show rules log --at 2027-01-06T06:00:00Z") == expected
    expect run_command("show rules - --at 2027-01-06T07:00:00+01:00", input: example_log)
      == expected
  })
}

test "a register from before the log began is empty" with scenarios {
  with_example(() => {
    shown = run_command("show rules log --at 2027-01-01T00:00:00Z").stdout
    expect shown.contains("No handover has been logged.") and shown.contains("\nOVERRIDES: none\n")
  })
}
