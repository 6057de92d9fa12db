// These tests run the real main on a simulated machine.
import server/scenarios { CommandResult, run_command }
import ./deck
import ./reading { answers, first_cells, rows_under }

const example_rules: Str = embed "../example/rules.json"
pub const example_log: Str = embed "../example/log.jsonl"
pub const example_register: Str = embed "../example/register.txt"

// Plays the scene on a machine that has the files "rules" and "log".
pub fn with_files(rules: Str, log: Str, scene: fn()) {
  scenarios.run(main, autostart: false, files: [("rules", rules), ("log", log)], scene)
}

pub fn with_example(scene: fn()) { with_files(example_rules, example_log, scene) }

// Runs one command. The lines are its input if it names "-", and else they're the file "log".
pub fn run_on(rules: Str, lines: [Text], command: Str, at: Str? = none) -> CommandResult {
  arguments = if at is some(clock) { "{command} --at {deck.at(clock)}" } else { "{command}" }
  source = lines.join("")
  (log, input) = if command.words().has("-") { ("", source[..]) } else { (source[..], "") }
  var outcome = CommandResult {}
  with_files(rules, log, () => outcome = run_command(arguments, input))
  outcome
}

pub fn printed(text: Str, exit_code: u8 = 0) -> CommandResult {
  CommandResult { exit_code, stdout: "{text}\n" }
}

pub fn refused(reason: Str) -> CommandResult { printed("Refused: {reason}.", exit_code: 1) }

pub fn complaint(message: Str) -> CommandResult {
  CommandResult { exit_code: 2, stderr: "override-register: {message}\n" }
}

pub fn later_entries(last: Str, source: Str = "log") -> Text {
  "override-register: {source}: later entries aren't counted, the last at {last}\n"
}

test "without --at it answers for now, and won't skip an entry from the future" with scenarios {
  with_example(() => {
    for ago in [1h, 0s] {
      fault = deck.fault("{Clock.now() - ago}", "Ben", "SD-401", "dust")
      expect run_command("show rules -", input: fault).stdout.contains("dust")
    }

    soon = Clock.now() + each(1s, 1h)
    expect run_command("show rules -", input: deck.fault("{soon}", "Ben", "SD-401"))
      == complaint("-: its last entry is in the future, at {wording.moment(soon)}")
  })
}

test "without --at, time runs on after the log's last entry" with scenarios {
  with_example(() => {
    shown = run_command("show rules log").stdout
    expect shown.starts_with("SAFETY OVERRIDE REGISTER at {wording.moment(Clock.now())}\n")
    expect first_cells(shown, "OVERDUE FOR REVIEW") == ["GD-101", "FD-301", "GD-102"]
    expect run_command("check rules log GD-103 --for 1h --role OIM")
      == refused("wellhead-gas would have 1 working, needs 3, and has no valid cover")
  })
}

test "bad input gives no register" with scenarios {
  with_example(() => {
    expect run_command("show rules gone") == complaint(`"gone": no such file or folder`)
    expect run_command("show rules -", input: example_log.replace("FD-302", "FD-320"))
      == complaint("-: line 7: no group has a device named FD-320")

    scenarios.write_file("rules", example_rules.replace(`"minimum": 3`, `"minimum": 5`))
    expect run_command("show rules log")
      == complaint("rules: the minimum of wellhead-gas is more than its number of devices")
  })
}

test "an entry from the future is bad input, with no advice to leave it out" with scenarios {
  lines = [
    deck.override("12:00", "Ann", "GD-101", "20:00"),
    deck.fault("2999-01-01T12:32:00Z", "Ann", "SD-402"),
  ]

  expect run_on(deck.quarters_rules, lines, "check rules log SD-401 --for 8h --role operator")
    == complaint("log: its last entry is in the future, at 2999-01-01 12:32Z")
}

test "check says so when --at leaves a fault out" with scenarios {
  lines = [deck.fault("12:32", "Ann", "SD-402"), deck.fault("12:40", "Ann", "GD-101")]
  asking = "check rules log SD-401 --for 8h --role operator"
  expect run_on(deck.quarters_rules, lines, asking, at: "12:30") == CommandResult {
    stdout: "Permitted: SD-401 can be overridden until 2026-03-01 20:30Z.\n",
    stderr: later_entries("2026-03-01 12:40Z"),
  }
}

pub const commands: List<Str> = [
  "show rules log",
  "check rules log SD-401 --for 8h --role operator",
  "ahead rules log --for 12h",
]

// How many steps an entry is from the time that's answered for.
type Steps = Int where -2 <= it <= 2

test "any command says when it leaves an entry out, and only then" (
  first: (Steps, Bool),
  rest: List<(Steps, Bool)>,
  has_at: Bool,
) with scenarios {
  set_time_limit(120s)
  command = commands[each(0..commands.size)]
  with_files(example_rules, "", () => {
    // Without --at, the clock runs on while the command starts.
    (now, step) = (Clock.now(), if has_at { each(1us, 1h) } else { 1h })
    var source = "", last = now
    for (steps, is_refused) in (rest + [first]).sorted() {
      last = now + step * steps
      source.add(
        if is_refused {
          deck.remove("{last}", "Ben", "SD-402")  // Nothing is overridden.
        } else {
          deck.fault("{last}", "Ben", "SD-401")
        }
      )
    }

    scenarios.write_file("log", source)
    outcome = run_command(if has_at { "{command} --at {now}" } else { command })
    if last > now and not has_at {
      expect outcome == complaint("log: its last entry is in the future, at {wording.moment(last)}")
    } else {
      expect outcome.exit_code <= 1 and outcome.stdout != ""
      expect outcome.stderr == if last > now { later_entries(wording.moment(last)) } else { "" }
    }
  })
}

test "a log with no entries is bad input" with scenarios {
  command = commands[each(0..commands.size)] + each("", " --at {deck.at("12:30")}")
  blank: Text = each("", "\n", " \r\n\t\n", "\u{feff}", "\u{feff}\n\n")
  expect run_on(deck.quarters_rules, [blank], command) == complaint("log: it has no entries")
}

test "an empty pipe isn't taken for a platform with nothing out" with scenarios {
  with_example(() => {
    asking = "check rules - FD-303 --for 8h --role operator --at 2027-01-06T06:00:00Z"
    expect run_command(asking, input: "") == complaint("-: it has no entries")
  })
}

test "a first line with only a byte-order mark doesn't stop a good log" with scenarios {
  site = deck.quarters_rules.replace(`"SD-401", "SD-402"`, `"SD-1-12", "SD-11-2"`)
  lines: List<Text> = ["\u{feff}\n", deck.override("12:00", "Ann", "SD-1-12", "20:00")]
  expect run_on(site, lines, "check rules log SD-11-2 --for 8h --role operator", at: "12:30")
    == refused("smoke would have 0 working, needs 1, and has no valid cover")
}

test "rules that spell a shared device without its dash are refused" with scenarios {
  name = each("GD104", "GD\u{ad}104", "GD 104", "GD_104")
  site = deck.quarters_rules.replace(`"GD-104", "GD-201"`, "\"{name}\", \"GD-201\"")
  lines = [deck.override("12:00", "Ann", "GD-104", "20:00")]
  expect run_on(site, lines, "check rules log GD-201 --for 8h --role operator", at: "12:30")
    == complaint("rules: {name} in intake looks like the device GD-104, but isn't spelled the same")
}
