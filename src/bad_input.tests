// Which rules and logs get no answer.
import server/scenarios { run_command }
import ./deck
import ./main { commands, complaint, example_log, example_rules, refused, run_on, with_example }

test "bad input gives no register" with scenarios {
  with_example(() => {
    expect run_command("show rules gone") == complaint(`"gone": no such file or folder`)
    expect run_command("show rules -", input: example_log.replace("FD-302", "FD-320"))
      == complaint("-: line 7: no group has a device named FD-320")

    scenarios.write_file("rules", example_rules.replace(`"minimum": 3`, `"minimum": 5`))
    expect run_command("show rules log")
      == complaint("rules: the minimum of wellhead-gas is more than its number of devices")
  })
}

test "rules that spell a shared device without its dash are refused" with scenarios {
  name = each("GD104", "GD\u{ad}104", "GD 104", "GD_104")
  site = deck.quarters_rules.replace(`"GD-104", "GD-201"`, "\"{name}\", \"GD-201\"")
  lines = [deck.override("12:00", "Ann", "GD-104", "20:00")]
  expect run_on(site, lines, "check rules log GD-201 --for 8h --role operator", at: "12:30")
    == complaint("rules: {name} in intake looks like the device GD-104, but isn't spelled the same")
}

test "a log with no entries is bad input" with scenarios {
  command = commands[each(0..commands.size)] + each("", " --at {deck.at("12:30")}")
  blank: Text = each("", "\n", " \r\n\t\n", "\u{feff}", "\u{feff}\n\n")
  expect run_on(deck.quarters_rules, [blank], command) == complaint("log: it has no entries")
}

test "an empty pipe isn't taken for a platform with nothing out" with scenarios {
  with_example(() => {
    asking = "check rules - FD-303 --for 8h --role operator --at 2027-01-06T06:00:00Z"
    expect run_command(asking, input: "") == complaint("-: it has no entries")
  })
}

test "a first line with only a byte-order mark doesn't stop a good log" with scenarios {
  site = deck.quarters_rules.replace(`"SD-401", "SD-402"`, `"SD-1-12", "SD-11-2"`)
  lines: List<Text> = ["\u{feff}\n", deck.override("12:00", "Ann", "SD-1-12", "20:00")]
  expect run_on(site, lines, "check rules log SD-11-2 --for 8h --role operator", at: "12:30")
    == refused("smoke would have 0 working, needs 1, and has no valid cover")
}

test "a line that's out of order is bad input, even after --at" with scenarios {
  lines = [
    deck.handover("06:00", "Ann", "Ben", []),
    deck.fault("12:10", "Ann", "GD-101"),
    deck.fault("12:09", "Ann", "SD-402"),
  ]

  expect run_on(deck.quarters_rules, lines, "show rules log", at: "07:00")
    == complaint("log: line 3: that time is before the entry that was logged last")
}
