import ./fixtures {
  after, at, end_patrol, extend, fault, handover, override, pass_patrol, patrol, platform, remove,
  repair, review, round,
}
import ./overrides { replay }

fn line(clock: Str, fields: Str, by: Str = "Ann") -> Text {
  `{"at":"1970-01-01T` + clock + `:00Z","by":"` + by + `",` + fields + "}\n"
}

fn fault_line(clock: Str, device: Str) -> Text {
  line(clock, `"event":"fault","reason":"drift","device":"` + device + `"`)
}

fn every_kind() -> Text {
  [
    line(
      "01:00",
      `"event":"override","device":"G1","until":"1970-01-01T09:00:00+01:00","role":"operator","reason":"service"`,
    ),
    line(
      "02:00",
      `"event":"extend","device":"G1","until":"1970-01-01T09:00:00Z","role":"operator"`,
    ),
    line("03:00", `"event":"review","device":"G1","role":"manager"`),
    fault_line("04:00", "F1"),
    line("05:00", `"event":"patrol","group":"gas","until":"1970-01-01T20:00:00Z"`, "Pat"),
    line("06:00", `"event":"round","group":"gas"`, "Pat"),
    line("07:00", `"event":"handover","to":"Ben","acknowledged":["G1"]`),
    line("08:00", `"event":"pass_patrol","group":"gas","to":"Kim"`, "Pat"),
    line("09:00", `"event":"end_patrol","group":"gas"`, "Kim"),
    line("10:00", `"event":"repair","device":"F1"`),
    line("11:00", `"event":"remove","device":"G1"`),
  ].join("")
}

fn complaint(log: Str, as_of: Moment? = none) -> Text {
  site = platform()
  _ = replay(site, log, as_of) catch e { return e.text() }
  "it was read"
}

test "every kind of entry is read, and the log can be stopped at any of them" {
  entries: List<Entry> = [
    override(1h, "G1", 8h),
    extend(2h, "G1", 9h),
    review(3h, "G1", "manager"),
    fault(4h, "F1"),
    patrol(5h, 20h),
    round(6h),
    handover(7h, ["G1"]),
    pass_patrol(8h),
    end_patrol(9h, "Kim"),
    repair(10h, "F1"),
    remove(11h, "G1"),
  ]

  expect replay(platform(), every_kind()) == after(entries)
  hours = each(0..=11)
  expect replay(platform(), every_kind(), at(1h * hours)) == after(entries[..hours])
  expect read_log(platform(), every_kind(), at(1h * hours)).last_logged == at(11h)
}

// The test above pins the names of the fields, and this one that no value is lost or swapped.
test "any entry is read as it was written" (entry: Entry) {
  written = json.encode(Line { at: entry.at, by: entry.by, event: format.Flat(entry.event) })
  expect read_entry(written) == entry
}

test "a cut takes every entry of that very time, and no later refusal" {
  log = fault_line("01:00", "F1")
    + fault_line("01:00", "F2")
    + line("01:01", `"event":"remove","device":"G1"`)
  expect replay(platform(), log, at(1h)) == after([fault(1h, "F1"), fault(1h, "F2")])
  expect replay(platform(), log, at(1h - 1us)) == after([])
}

test "blank lines and Windows line endings are accepted" {
  log = "\n" + every_kind().replace("\n", "\r\n\r\n")
  expect replay(platform(), log) == replay(platform(), every_kind())
}

type Padding = space | tab | line_end | windows_line_end

fn blank_lines(padding: [Padding]) -> Text {
  padding
    .map(part => match part {
      :space => " "
      :tab => "\t"
      :line_end => "\n"
      :windows_line_end => "\r\n"
    })
    .join("")
}

test "a byte-order mark and blank lines add no entry, and each line keeps its number" (
  before: List<Padding>,
  after_entry: List<Padding>,
) {
  (start, end) = (each("", "\u{feff}") + blank_lines(before), blank_lines(after_entry))
  expect read_log(platform(), start + end) == Replayed { register: after([]), last_logged: none }
  expect read_log(platform(), start + fault_line("01:00", "F1") + end)
    == Replayed { register: after([fault(1h, "F1")]), last_logged: at(1h) }
  expect complaint(start + fault_line("01:00", "F9") + end)
    == "line {1 + start.count("\n")}: no group has a device named F9"
}

test "a byte-order mark is blank only at the start of the log" {
  expect complaint(each("\n", fault_line("01:00", "F1")) + "\u{feff}\n")
    == "line 2: must be JSON, but is empty"
}

test "a fault is recorded although its reason ends in a space" {
  log = line("01:00", `"event":"fault","device":"F1","reason":"no signal "`)
  expect replay(platform(), log).faults["F1"].reason == "no signal "
}

// The text is drawn freely, since a drawn Entry holds only what its own type lets through.
test "any reason is accepted, and kept as it was typed" (typed: Text) {
  reason = each("", " ", "\u{a0}") + typed + each("", "  ", "\u{a0}")
  fields = `"device":"G1","reason":` + json.encode(reason)
  failed = line("01:00", `"event":"fault",` + fields)
  asked =
    line("01:00", `"event":"override","until":"1970-01-02T00:00:00Z","role":"manager",` + fields)
  state = replay(platform(), failed + asked)
  expect state.faults["G1"].reason == reason and state.overrides["G1"].reason == reason
}

test "a no-break space after a name doesn't make it another person's" {
  log = line("01:00", `"event":"patrol","group":"gas","until":"1970-01-01T20:00:00Z"`, "Pat")
    + line("01:10", `"event":"end_patrol","group":"gas"`, "Pat\u{a0}")
  expect complaint(log) == `line 2: "by": must be one line of text, with no space at either end`
}

test "a refusal doesn't stop the replay" {
  log = line("01:00", `"event":"remove","device":"G1"`) + fault_line("02:00", "F1")
  state = replay(platform(), log)
  expect state.refused.map(refused => refused.refusal) == [:not_overridden]
  expect state.faults.has("F1")
}

test "a mistake stops the replay, even after the time that's asked for" {
  expect complaint("\n" + fault_line("01:00", "F9")) == "line 2: no group has a device named F9"
  refused = line("05:00", `"event":"remove","device":"G1"`)
  expect complaint(each(fault_line("05:00", "F1"), refused) + fault_line("01:00", "F2"), at(2h))
    == "line 2: that time is before the entry that was logged last"
}

test "a line that can't be read stops the replay" {
  expect complaint(
    each(
      line("01:00", `"event":"bypass","device":"G1"`),
      line("01:00", `"event":"remove"`),
      line("01:00", `"event":"fault","device":"G1"`),
      line("01:00", `"event":"fault","device":"G1","reason":null`),
      line(
        "01:00",
        `"event":"override","device":"G1","until":"1970-01-02T00:00:00Z","role":"manager"`,
      ),
      line("01:00", `"event":"remove","device":"G1","devise":"G2"`),
      line("01:00", `"event":"remove","device":"G1","device":"G2"`),
      line("01:00", `"event":"remove","device":"G1"`, `Ann\nOVERDUE: none`),
      line("01:00", `"event":"pass_patrol","group":"gas"`),
      line("01:00", `"event":"pass_patrol","to":"Kim"`),
      line("01:00", `"event":"pass_patrol","group":"gas","to":""`),
      line("01:00", `"event":"pass_patrol","group":"gas","to":"Kim "`),
      fault_line("01:00", "F1").replace("Z", ""),
      fault_line("01:00", "F1").trim().trim_suffix("}"),
    )
  ).starts_with("line 1: ")
}

test "a misspelled field is blamed on its own line, and not on the first" {
  log = fault_line("01:00", "F1") + fault_line("02:00", "F2").replace("reason", "reasons")
  expect complaint(log) == "line 2: reasons isn't allowed here. Did you mean reason?"
}

test "a complaint names the damaged line, and no other" (position: u16) {
  var log = copy every_kind().bytes
  index = Int(position) % log.size
  log[index] = each('x', '"', '?')
  site = platform()
  _ = replay(site, log) catch e {
    numbered = e.text().split_text("line ").filter(rest => rest.get(0) is some('0'..='9'))
    expect numbered.map(rest => rest.cut(':').0.to_int())
      == [1 + log[..index].count(b => b == '\n')]
    return
  }
}

test "a damaged log is replayed or rejected, and never panics" (position: u16, new_byte: u8?) {
  var log = copy every_kind().bytes
  index = Int(position) % log.size
  if new_byte is some(byte) { log[index] = byte } else { log.truncate(index) }
  site = platform()
  _ = replay(site, log) catch e { expect e.line_number >= 1 }
}
