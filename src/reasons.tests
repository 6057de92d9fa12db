// How the reason for an override or a fault is printed.
import json
import server/scenarios { CommandResult }
import ./deck
import ./main { printed, run_on }

test "a reason that's blank or has a line break still gives a sheet" with scenarios {
  lines = [
    deck.override("08:00", "Ann", "G1", "12:00", reason: `new head\tPTW 4471`),
    deck.fault("08:10", "Ann", "F1", `no signal\nwater in the box`),
    deck.fault("08:20", "Ann", "S1", ""),
    deck.fault("08:30", "Ann", "S2", ` \n`),
  ]

  expected = """
    SAFETY OVERRIDE REGISTER at 2026-03-01 09:00Z
    No handover has been logged.

    UNPROTECTED GROUPS
      Group  Area           Working  Minimum  State
      flame  Wellhead deck  1 of 2   2        UNPROTECTED
      smoke  Galley         0 of 2   2        UNPROTECTED

    OVERDUE FOR REVIEW: none

    OVERRIDES
      Device  Age    Expires            Signed by       Reason
      G1      1h00m  2026-03-01 12:00Z  Ann (operator)  new head PTW 4471

    REFUSED AND NOT REMOVED: none

    FAULTS
      Device  Since              Reason
      F1      2026-03-01 08:10Z  no signal water in the box
      S1      2026-03-01 08:20Z  (none given)
      S2      2026-03-01 08:30Z  (none given)

    PATROLS: none

    ALL GROUPS
      Group  Area           Working  Minimum  State
      gas    Wellhead deck  2 of 3   2        protected
      flame  Wellhead deck  1 of 2   2        UNPROTECTED
      smoke  Galley         0 of 2   2        UNPROTECTED

    ONE MORE OVERRIDE
      No: gas would have 1 working, needs 2, and has no valid cover
        G2, G3
      No: flame would have 1 working, needs 2, and has no valid cover
        F1
      No: flame would have 0 working, and needs 1 even with a patrol
        F2
      No: smoke would have 0 working, and needs 1 even with a patrol
        S1, S2

    REFUSED ENTRIES: none
    """

  expect run_on(deck.rules(), lines, "show rules -", at: "09:00") == printed(expected)
}

// A reason is drawn in parts, so that the test knows how each should be printed.
type ReasonPart = word | space | tab | line_break | escape | separator | direction_mark

table typed(part: ReasonPart) -> Str {
  :word           => "Bjørn"
  :space          => " "
  :tab            => "\t"
  :line_break     => "\n"
  :escape         => "\u{1b}"
  :separator      => "\u{2028}"
  :direction_mark => "\u{202e}"
}

test "a reason changes nothing on the sheet but its own cell" (parts: List<ReasonPart>)
    with scenarios {
  set_time_limit(120s)
  quoted = json.encode(parts.map(part => "{typed(part)}").join(""))
  reason = quoted.trim_prefix(`"`).trim_suffix(`"`)
  cell = if parts.has(:word) {
    parts.map(part => if part == :word { "Bjørn" } else { " " }).join("")
  } else {
    "(none given)"
  }

  plain = sheet_with_reason("REASON").stdout
  expect plain.count("REASON") == 3
  expect sheet_with_reason(reason) == CommandResult { stdout: plain.replace("REASON", cell) }
}

// The reason is given for a granted override, a refused one and a fault.
fn sheet_with_reason(reason: Str) -> CommandResult {
  lines = [
    deck.override("08:00", "Ann", "G1", "12:00", reason: reason),
    deck.override("08:00", "Ann", "F1", "12:00", reason: reason),
    deck.fault("08:00", "Ann", "S1", reason),
  ]

  run_on(deck.rules(), lines, "show rules -", at: "09:00")
}
