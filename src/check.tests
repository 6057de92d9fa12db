// What `check` answers, and that it does what the sheet said it would.
import overrides
import random
import server/scenarios { CommandResult, run_command }
import ./deck
import ./main {
  complaint, example_log, later_entries, printed, refused, run_on, with_example, with_files,
}
import ./reading { answers, first_cells, rows_under }
import ./wording

fn ask(arguments: Str) -> CommandResult {
  run_command("check rules log {arguments} --at 2027-01-06T06:00:00Z")
}

test "check permits an override that the rules allow" with scenarios {
  with_example(() => {
    expect ask("GD-103 --for 4h --role operator")
      == printed("Permitted: GD-103 can be overridden until 2027-01-06 10:00Z.")

    expect run_command(
      "check rules - SD-401 --for 90m --role OIM --at 2027-01-06T06:00:00Z",
      input: deck.handover("06:00", "Ann", "Ben", []),
    ) == CommandResult { stdout: "Permitted: SD-401 can be overridden until 2027-01-06 07:30Z.\n" }
  })
}

test "check adds nothing to its answer about the log's refusals" with scenarios {
  with_example(() => {
    stray = deck.remove("2027-01-05T07:00:00Z", "Ann", "SD-401")
    asked = run_command(
      "check rules - SD-401 --for 1h --role OIM --at 2027-01-05T22:00:00Z",
      input: stray + example_log,
    )
    expect asked == CommandResult {
      ..printed("Permitted: SD-401 can be overridden until 2027-01-05 23:00Z."),
      stderr: later_entries("2027-01-06 06:00Z", "-"),
    }
  })
}

test "check says why it refuses" with scenarios {
  with_example(() => {
    expect ask("GD-103 --for 5h --role OIM")
      == refused("the cover for wellhead-gas ends first, at 2027-01-06 10:00Z")
    expect ask("FD-303 --for 1h --role OIM")
      == refused("turbine-flame would have 0 working, needs 2, and has no valid cover")
    expect ask("FD-301 --for 1h --role OIM") == refused("it's already overridden")
    expect run_command("check rules log GD-101 --for 1h --role operator --at 2027-01-05T20:00:00Z")
      == CommandResult {
        ..refused("at its age it needs supervisor"),
        stderr: later_entries("2027-01-06 06:00Z"),
      }
  })
}

test "check gives no answer to a question that makes no sense" with scenarios {
  with_example(() => {
    expect ask("GD-999 --for 1h --role OIM") == complaint("no group has a device named GD-999")
    expect ask("GD-103 --for 1h --role cook") == complaint("there's no role named cook")
    expect ask("GD-103 --for 0s --role OIM").exit_code == 2
    expect ask("GD-103 --role OIM").exit_code == 2
  })
}

test "check refuses even the top role an override that would outlast its cover" with scenarios {
  lines = [
    deck.override("08:00", "Ann", "GD-101", "20:00"),
    deck.patrol("11:30", "Pat", "gas", "15:00"),
  ]

  asking = "check rules log GD-102 --for 4h --role OIM"
  expect run_on(deck.quarters_rules, lines, asking, at: "12:00")
    == refused("the cover for gas ends first, at 2026-03-01 15:00Z")
}

test "check keeps a removed override's age to the very end of the window" with scenarios {
  lines = [deck.override("00:00", "Ann", "SD-401", "08:00"), deck.remove("06:00", "Ann", "SD-401")]

  asking = "check rules log SD-401 --for 1h --role operator"
  expect run_on(deck.quarters_rules, lines, asking, at: "14:00")
    == refused("at its age it needs supervisor")
  expect run_on(deck.quarters_rules, lines, asking, at: "14:01")
    == printed("Permitted: SD-401 can be overridden until 2026-03-01 15:01Z.")
}

// Two groups share D3 and both accept patrols. The smoke group's devices fill more than a line.
const busy_rules = """
  \{
    "reapply_window": "4h",
    "authorities": [
      \{"role": "operator", "up_to": "2h"}, \{"role": "supervisor", "up_to": "6h"}, \{"role": "OIM"}
    ],
    "groups": [
      \{"name": "gas", "area": "deck", "devices": ["D1", "D2", "D3"], "minimum": 2,
        "patrol": \{"minimum": 1, "round_every": "2h"}},
      \{"name": "intake", "area": "deck", "devices": ["D3", "D4"], "minimum": 1,
        "patrol": \{"minimum": 0, "round_every": "4h"}},
      \{"name": "smoke", "area": "galley", "minimum": 9,
        "devices": ["D5", "D6", "D7", "D8", "D9", "D10", "D11", "D12", "D13", "D14"]}
    ]
  }
  """

const roles: List<Str> = ["operator", "supervisor", "OIM"]

fn any_line(edit rng: random.Rng, now: Moment) -> Text {
  at = "{now}"
  by = if rng.below(4) == 0 { "Ben" } else { "Ann" }
  device = "D{1 + rng.below(5)}"
  role = roles[rng.below(3)]
  group = ["gas", "intake"][rng.below(2)]
  until = "{now + 1h * (1 + rng.below(6))}"
  match rng.below(17) {
    0..=3 => deck.override(at, by, device, until, role)
    4 => deck.extend(at, by, device, until, role)
    5 => deck.review(at, by, device, role)
    6..=8 => deck.remove(at, by, device)
    9 => deck.fault(at, by, device)
    10 => deck.repair(at, by, device)
    11 | 12 => deck.patrol(at, by, group, until)
    13 => deck.round(at, by, group)
    14 => deck.end_patrol(at, by, group)
    15 => deck.pass_patrol(at, by, group, "Ben")
    else => deck.handover(at, by, "Ben", ["D1", "D3"])
  }
}

// Says whether a reader would take the sheet's answer as leave for that role and that expiry.
fn gives_leave(answer: Str, rank: Int, until: Moment) -> Bool {
  terms = answer.strip_prefix("Yes, by ") else return false
  (needs, patrolled) = terms.cut_text(", under patrol and to ")
  is_in_time = if patrolled is some(latest) {
    wording.moment(until)[..] <= latest.trim_suffix(" at the latest")
  } else {
    true
  }

  is_in_time and roles[..rank + 1].has(needs)
}

test "on any log, the sheet at a time ignores what came later, and check keeps its word" (seed: u32)
    with scenarios {
  set_time_limit(120s)
  var rng = random.new(seed), now = Moment.epoch(), whole = "", so_far = ""
  cut = now + 30m * (8 + rng.below(32))
  for _ in 0..50 {
    now += 30m * rng.below(3)
    line = any_line(edit rng, now)
    whole.add(line)
    if now <= cut { so_far.add(line) }
  }

  with_files(busy_rules, whole, () => {
    shown = run_command("show rules log --at {cut}").stdout
    expect run_command("show rules - --at {cut}", input: so_far) == CommandResult { stdout: shown }

    report = overrides.report(overrides.replay(overrides.read_site(busy_rules), so_far), cut)
    overridden = first_cells(shown, "OVERRIDES")
    expect overridden == report.overrides.map(row => "{row.device}")
    expect first_cells(shown, "REFUSED AND NOT REMOVED")
      == report.assumed.map(row => "{row.device}")
    expect first_cells(shown, "FAULTS") == report.faults.map(row => "{row.device}")
    expect first_cells(shown, "OVERDUE FOR REVIEW")
      == report.overrides.filter(row => row.overdue != []).map(row => "{row.device}")
    expect rows_under(shown, "PATROLS").map(row => row.contains("LATE"))
      == report.patrols.map(row => row.is_round_late)
    expect rows_under(shown, "PATROLS").map(row => row.contains("so not cover"))
      == report.patrols.map(row => row.is_round_late or row.patrol.is_in_doubt)
    expect rows_under(shown, "REFUSED ENTRIES").size == report.refused.size

    offered = answers(shown)
    expect offered.size + overridden.size == 14
    for number in 1..=6 {
      (device, rank, length) = ("D{number}", rng.below(3), 30m * (1 + rng.below(8)))
      asked = run_command("check rules log {device} --for {length} --role {roles[rank]} --at {cut}")
      has_leave = offered.get(device) is some(answer) and gives_leave(answer, rank, cut + length)
      expect asked.exit_code == if has_leave { 0 } else { 1 }
    }
  })
}
