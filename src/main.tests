// Runs the real main on a simulated machine. The tests that do so have a file for each subject:
// - show.tests, check.tests and ahead.tests, for what each command answers
// - refusals.tests, patrols.tests, passes.tests and reasons.tests, for what the log's entries do
// - times.tests and bad_input.tests, for loading the rules and the log
import server/scenarios { CommandResult, run_command }
import ./deck

pub const example_rules: Str = embed "../example/rules.json"
pub const example_log: Str = embed "../example/log.jsonl"
pub const example_register: Str = embed "../example/register.txt"

// Plays the scene on a machine that has the files "rules" and "log".
pub fn with_files(rules: Str, log: Str, scene: fn()) {
  scenarios.run(main, autostart: false, files: [("rules", rules), ("log", log)], scene)
}

pub fn with_example(scene: fn()) { with_files(example_rules, example_log, scene) }

// Runs one command. The lines are its input if it names "-", and else they're the file "log".
pub fn run_on(rules: Str, lines: [Text], command: Str, at: Str? = none) -> CommandResult {
  arguments = if at is some(clock) { "{command} --at {deck.at(clock)}" } else { "{command}" }
  source = lines.join("")
  (log, input) = if command.words().has("-") { ("", source[..]) } else { (source[..], "") }
  var outcome = CommandResult {}
  with_files(rules, log, () => outcome = run_command(arguments, input))
  outcome
}

pub fn printed(text: Str, exit_code: u8 = 0) -> CommandResult {
  CommandResult { exit_code, stdout: "{text}\n" }
}

pub fn refused(reason: Str) -> CommandResult { printed("Refused: {reason}.", exit_code: 1) }

pub fn complaint(message: Str) -> CommandResult {
  CommandResult { exit_code: 2, stderr: "override-register: {message}\n" }
}

pub fn later_entries(last: Str, source: Str = "log") -> Text {
  "override-register: {source}: later entries aren't counted, the last at {last}\n"
}

pub const commands: List<Str> = [
  "show rules log",
  "check rules log SD-401 --for 8h --role operator",
  "ahead rules log --for 12h",
]
