// The time that's answered for, with or without --at, and entries that come after it.
import server/scenarios { CommandResult, run_command }
import ./deck
import ./main {
  commands, complaint, example_rules, later_entries, refused, run_on, with_example, with_files,
}
import ./reading { first_cells }
import ./wording

test "without --at it answers for now, and won't skip an entry from the future" with scenarios {
  with_example(() => {
    for ago in [1h, 0s] {
      fault = deck.fault("{Clock.now() - ago}", "Ben", "SD-401", "dust")
      expect run_command("show rules -", input: fault).stdout.contains("dust")
    }

    soon = Clock.now() + each(1s, 1h)
    expect run_command("show rules -", input: deck.fault("{soon}", "Ben", "SD-401"))
      == complaint("-: its last entry is in the future, at {wording.moment(soon)}")
  })
}

test "without --at, time runs on after the log's last entry" with scenarios {
  with_example(() => {
    shown = run_command("show rules log").stdout
    expect shown.starts_with("SAFETY OVERRIDE REGISTER at {wording.moment(Clock.now())}\n")
    expect first_cells(shown, "OVERDUE FOR REVIEW") == ["GD-101", "FD-301", "GD-102"]
    expect run_command("check rules log GD-103 --for 1h --role OIM")
      == refused("wellhead-gas would have 1 working, needs 3, and has no valid cover")
  })
}

test "an entry from the future is bad input, with no advice to leave it out" with scenarios {
  lines = [
    deck.override("12:00", "Ann", "GD-101", "20:00"),
    deck.fault("2999-01-01T12:32:00Z", "Ann", "SD-402"),
  ]

  expect run_on(deck.quarters_rules, lines, "check rules log SD-401 --for 8h --role operator")
    == complaint("log: its last entry is in the future, at 2999-01-01 12:32Z")
}

test "check says so when --at leaves a fault out" with scenarios {
  lines = [deck.fault("12:32", "Ann", "SD-402"), deck.fault("12:40", "Ann", "GD-101")]
  asking = "check rules log SD-401 --for 8h --role operator"
  expect run_on(deck.quarters_rules, lines, asking, at: "12:30") == CommandResult {
    stdout: "Permitted: SD-401 can be overridden until 2026-03-01 20:30Z.\n",
    stderr: later_entries("2026-03-01 12:40Z"),
  }
}

// How many steps an entry is from the time that's answered for.
type Steps = Int where -2 <= it <= 2

test "any command says when it leaves an entry out, and only then" (
  first: (Steps, Bool),
  rest: List<(Steps, Bool)>,
  has_at: Bool,
) with scenarios {
  set_time_limit(120s)
  command = commands[each(0..commands.size)]
  with_files(example_rules, "", () => {
    // Without --at, the clock runs on while the command starts.
    (now, step) = (Clock.now(), if has_at { each(1us, 1h) } else { 1h })
    var source = "", last = now
    for (steps, is_refused) in (rest + [first]).sorted() {
      last = now + step * steps
      source.add(
        if is_refused {
          deck.remove("{last}", "Ben", "SD-402")  // Nothing is overridden.
        } else {
          deck.fault("{last}", "Ben", "SD-401")
        }
      )
    }

    scenarios.write_file("log", source)
    outcome = run_command(if has_at { "{command} --at {now}" } else { command })
    if last > now and not has_at {
      expect outcome == complaint("log: its last entry is in the future, at {wording.moment(last)}")
    } else {
      expect outcome.exit_code <= 1 and outcome.stdout != ""
      expect outcome.stderr == if last > now { later_entries(wording.moment(last)) } else { "" }
    }
  })
}
