// Replays a log of overrides against the control room's rules, and prints the register, says
// whether one more override is permissible, or looks ahead into the coming shift.

// This covers the library too. A crash would leave a handover with no register.
must not panic

import cli
import io
import overrides { Entry, Label, Length, Register, Replayed, Request, Site }
import system
import time
import ./sheet { outlook_sheet, sheet }
import ./wording

const program_name = "override-register"

// No answer is ever given from a log with no entries.
claim before io.write_stdout(_) {
  last overrides.read_log(_, _, _) returned replayed and replayed.last_logged is not none
}

// Replays a platform's log of sensor overrides against the control room's rules.
data Options {
  at: time.Timestamp?,  // answer as of this time, such as 2027-01-07T06:00:00Z, and not now
  command: Command,
}

type Command =
  | show(rules: cli.File, log: cli.FileOrDash)  // print the handover register
  // ask for one more override
  | check(rules: cli.File, log: cli.FileOrDash, device: Label, Proposal)
  | ahead(rules: cli.File, log: cli.FileOrDash, Period)  // look ahead into the coming shift

data Proposal {
  length: Length,  // how long the override would last, such as 4h
  role: Label,     // who would sign for it
}

data Period {
  length: Length,  // how far to look ahead, such as 12h
}

Proposal is cli.Cli { length as "--for LENGTH", role as "--role ROLE" }
Period is cli.Cli { length as "--for LENGTH" }
Options is cli.Cli { at as "--at TIME", command as "COMMAND" }

data BadInput { message: Text }

type Answer { text: Text, exit_code: u8 = 0 }

// The register, and the time to answer for.
type Loaded { register: Register, now: Moment }

fn load(rules: cli.File, log: cli.FileOrDash, at: time.Timestamp?) -> Loaded {
  // The register is the replay's own, cut at the very time that's answered for.
  claim if succeeds {
    last overrides.read_log(_, _, cut) returned replayed
      and identical(result.register, replayed.register)
      and cut == if at is none { none } else { result.now }
  }

  claim if succeeds and at is some(asked) { result.now == asked.moment() }

  // It warns exactly when the log goes on past that time.
  claim if succeeds {
    last overrides.read_log(_, _, _) returned replayed
      and (Log.line called) == (replayed.last_logged is some(latest) and latest > result.now)
  }

  as_of = at?.moment()
  replayed = replay_log(read_rules(rules), log, as_of)

  // A failed export would otherwise read as a platform with nothing out.
  latest = replayed.last_logged else fail BadInput { message: "{log}: it has no entries" }
  now = as_of else Clock.now()
  if latest > now {
    flag_later_entries(log, latest, was_time_chosen: as_of is not none)
  }

  Loaded { register: replayed.register, now }
}

fn read_rules(rules: cli.File) -> Site {
  source = io.read(rules.path())
  overrides.read_site(source) catch e { fail BadInput { message: "{rules}: {e.text()}" } }
}

fn replay_log(take site: Site, log: cli.FileOrDash, as_of: Moment?) -> Replayed {
  source = io.reader_or_stdin(log.path()).read_all()
  overrides.read_log(site, source, as_of) catch e { fail BadInput { message: "{log}: {e.text()}" } }
}

// A later entry may be a fault that was logged by a clock that runs fast. So it's bad input unless
// the user chose the time, and even then they're told.
fn flag_later_entries(log: cli.FileOrDash, latest: Moment, was_time_chosen: Bool) {
  when = wording.moment(latest)
  if not was_time_chosen {
    fail BadInput { message: "{log}: its last entry is in the future, at {when}" }
  }

  warning = "{log}: later entries aren't counted, the last at {when}"
  Log.line(with_name(system.unquoted_line(warning)))
}

fn check(register: Register, device: Label, proposal: Proposal, now: Moment) -> Answer {
  // It exits with 0 exactly when the register would grant that request.
  claim if succeeds {
    asked = Request {
      device,
      until: now + proposal.length,
      role: proposal.role,
      reason: "proposed",
    }

    verdict = register.check(Entry { at: now, by: "proposer", event: :override(asked) })
    result.exit_code == if verdict is none { 0 } else { 1 }
  }

  request = Request {
    device,
    until: now + proposal.length,
    role: proposal.role,
    reason: "proposed",
  }

  if register.check(Entry { at: now, by: "proposer", event: :override(request) }) is some(refusal) {
    return Answer { text: "Refused: {wording.refusal(refusal)}.\n", exit_code: 1 }
  }

  Answer { text: "Permitted: {device} can be overridden until {wording.moment(request.until)}.\n" }
}

fn ahead(register: Register, period: Period, now: Moment) -> Answer {
  // It exits with 1 exactly when the library foresees an unprotected group in that period.
  claim if succeeds {
    result.exit_code
      == if overrides.ahead(register, now, period.length).has_unprotected_group() { 1 } else { 0 }
  }

  outlook = overrides.ahead(register, now, period.length)
  Answer {
    text: outlook_sheet(outlook),
    exit_code: if outlook.has_unprotected_group() { 1 } else { 0 },
  }
}

fn run(options: Options) -> Answer {
  :show(rules, log) | :check(rules, log, _, _) | :ahead(rules, log, _) = options.command
  Loaded { register, now } = load(rules, log, options.at)
  match options.command {
    :show(_, _) => Answer { text: sheet(overrides.report(register, now)) }
    :check(_, _, device, proposal) => check(register, device, proposal, now)
    :ahead(_, _, period) => ahead(register, period, now)
  }
}

// Each line on standard error starts with the program's name.
fn with_name(message: LogLine) -> LogLine { "{system.unquoted_line(program_name)}: {message}" }

fn main() -> u8 {
  options = cli.read<Options>(program_name) catch e { return cli.report(e) }
  answer = run(options) catch e {
    message = match e {
      BadInput(bad) => bad.message
      overrides.Mistake(mistake) => mistake.text()
      io.Error(error) => "{error}"
    }

    return io.report(2, with_name(system.unquoted_line(message)))
  }

  io.write_stdout(answer.text) catch e { return io.report(3, with_name("output was lost: {e}")) }

  answer.exit_code
}
