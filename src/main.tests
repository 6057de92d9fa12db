// These tests run the real main on a simulated machine.
import server/scenarios { CommandResult, run_command }

const rules: Str = embed "../example/rules.json"
const log: Str = embed "../example/log.jsonl"
const register: Str = embed "../example/register.txt"

fn with_tool(scene: fn()) {
  scenarios.run(main, autostart: false, files: [("rules", rules), ("log", log)], scene)
}

fn complaint(message: Str) -> CommandResult {
  CommandResult { exit_code: 2, stderr: "override-register: {message}\n" }
}

fn fault_line(at: Moment) -> Text {
  `{"at":"` + time.format(at) + `","by":"Ben","event":"fault","device":"SD-401","reason":"dust"}`
}

test "the example's register" with scenarios {
  with_tool(() => {
    expected = CommandResult { stdout: register }
    expect run_command("show rules log --at 2027-01-06T06:00:00Z") == expected
    expect run_command("show rules - --at 2027-01-06T07:00:00+01:00", input: log) == expected
  })
}

test "a register from before the log began is empty" with scenarios {
  with_tool(() => {
    shown = run_command("show rules log --at 2027-01-01T00:00:00Z").stdout
    expect shown.contains("No handover has been logged.") and shown.contains("\nOVERRIDES: none\n")
  })
}

test "a patrol whose round is late leaves its group unprotected" with scenarios {
  with_tool(() => {
    shown = run_command("show rules log --at 2027-01-06T07:00:00Z").stdout
    expect shown.contains("2 of 4   3        UNPROTECTED")
    expect shown.contains("05:45Z (LATE, so not cover)")
  })
}

test "without --at it answers for now, and won't skip an entry from the future" with scenarios {
  with_tool(() => {
    expect run_command("show rules -", input: fault_line(Clock.now() - 1h)).stdout.contains("dust")
    expect run_command("show rules -", input: fault_line(Clock.now() + 1h))
      == complaint("-: it has entries in the future, so choose a time with --at")
  })
}

test "bad input gives no register" with scenarios {
  with_tool(() => {
    expect run_command("show rules gone") == complaint(`"gone": no such file or folder`)
    expect run_command("show rules -", input: log.replace("FD-302", "FD-320"))
      == complaint("-: line 7: no group has a device named FD-320")

    scenarios.write_file("rules", rules.replace(`"minimum": 3`, `"minimum": 5`))
    expect run_command("show rules log")
      == complaint("rules: the minimum of wellhead-gas is more than its number of devices")
  })
}

fn ask(arguments: Str) -> CommandResult {
  run_command("check rules log {arguments} --at 2027-01-06T06:00:00Z")
}

fn refused(reason: Str) -> CommandResult {
  CommandResult { exit_code: 1, stdout: "Refused: {reason}.\n" }
}

test "check permits an override that the rules allow" with scenarios {
  with_tool(() => {
    expect ask("GD-103 --for 4h --role operator") == CommandResult {
      stdout: "Permitted: GD-103 can be overridden until 2027-01-06 10:00Z.\n"
        + "This assumes that the log's 2 refused overrides were never applied.\n",
    }

    expect run_command(
      "check rules - SD-401 --for 90m --role OIM --at 2027-01-06T06:00:00Z",
      input: "",
    ) == CommandResult { stdout: "Permitted: SD-401 can be overridden until 2027-01-06 07:30Z.\n" }
  })
}

test "check says why it refuses" with scenarios {
  with_tool(() => {
    expect ask("GD-103 --for 5h --role OIM")
      == refused("the cover for wellhead-gas ends first, at 2027-01-06 10:00Z")
    expect ask("FD-303 --for 1h --role OIM")
      == refused("turbine-flame would have 0 working, needs 2, and has no valid cover")
    expect ask("FD-301 --for 1h --role OIM") == refused("it's already overridden")
    expect run_command("check rules log GD-101 --for 1h --role operator --at 2027-01-05T20:00:00Z")
      == refused("at its age it needs supervisor")
  })
}

test "check gives no answer to a question that makes no sense" with scenarios {
  with_tool(() => {
    expect ask("GD-999 --for 1h --role OIM") == complaint("no group has a device named GD-999")
    expect ask("GD-103 --for 1h --role cook") == complaint("there's no role named cook")
    expect ask("GD-103 --for 0s --role OIM").exit_code == 2
    expect ask("GD-103 --role OIM").exit_code == 2
  })
}
