// Replays a log that has one JSON entry on each line.
import format
import json { Json }
import ./entries { Entry, Event }
import ./history { register_after }
import ./register { Register }
import ./site { Label, Site }
import ./terms { has_known_names }

pub data BadLine { line_number: Int, message: Text }

pub BadLine is Shown {
  fn text(self) -> Text { "line {@line_number}: {@message}" }
}

data Line is Json { at: Moment, by: Label, event: format.Flat<Event> }

fn read_entry(text: [u8]) -> Entry fails json.Error {
  line = json.decode_strict<Line>(text)
  Entry { at: line.at, by: line.by, event: line.event.value }
}

// The decoder is given one line at a time, so any line number of its own is 1.
fn problem(error: json.Error) -> Text { "{error}".trim_prefix("line 1: ") }

const byte_order_mark: Str = "\u{feff}"

// Drops a byte-order mark if the first line is otherwise blank. The decoder skips one that comes
// before an entry.
fn past_lone_mark(log: [u8]) -> [u8] {
  claim result == log or log == byte_order_mark.bytes + result

  rest = log.strip_prefix(byte_order_mark) else return log
  if rest.cut('\n').0.trim().is_empty() { rest } else { log }
}

pub data Replayed {
  register: Register,
  last_logged: Moment?,  // the time of the whole log's last entry, even if that was left out
}

// Gives the register after the whole log, or after its entries up to and including `as_of`. The
// rest is still checked, since an entry that's out of order there may belong before that time.
pub fn read_log(take site: Site, log: [u8], as_of: Moment? = none) -> Replayed fails BadLine {
  spec rules = old site
  spec lines = past_lone_mark(log).parts('\n')

  // Only a bad line stops it, wherever that line is.
  claim succeeds == is_sound(rules, lines)

  // Each entry up to that time is recorded once, in the log's order, and no later one is.
  claim if succeeds {
    identical(register_after(rules, up_to(entries_on(lines), as_of)), result.register)
  }

  // The last time tells a caller whether any entry was left out.
  claim if succeeds { result.last_logged == entries_on(lines).last()?.at }
  claim if succeeds and as_of is some(cutoff) {
    entries_on(lines).any(entry => entry.at > cutoff)
      == (result.last_logged is some(last) and last > cutoff)
  }

  var state = Register.new(site), line_number = 0
  var snapshot: Register? = none
  for text in past_lone_mark(log).split('\n') {
    spec done = entries_on(lines[..line_number])

    invariant 0 <= line_number <= lines.size and _rest.remaining() == lines[line_number..]
    invariant is_sound(rules, lines[..line_number])
    invariant identical(state.site, rules) and state.latest == done.last()?.at
    invariant identical(register_after(rules, done), state)
    invariant if snapshot is none { up_to(done, as_of) == done }
    invariant if snapshot is some(kept) {
      as_of is some(cutoff)
        and state.latest is some(latest)
        and latest > cutoff
        and identical(register_after(rules, up_to(done, as_of)), kept)
    }

    line_number += 1
    if text.trim().is_empty() { continue }
    entry = read_entry(text) catch e { fail BadLine { line_number, message: problem(e) } }
    if snapshot is none and as_of is some(cutoff) and entry.at > cutoff { snapshot = state }

    // The register keeps a list of the refusals.
    _ = state.record(entry) catch mistake { fail BadLine { line_number, message: mistake.text() } }
  }

  Replayed { last_logged: state.latest, register: snapshot else state }
}

// The rest of this file is for claims.

// Returns none for a line that's blank or can't be read.
fn entry_on(text: [u8]) -> Entry? {
  if text.trim().is_empty() { return none }
  read_entry(text) catch _ { return none }
}

spec fn entries_on(lines: [[u8]]) -> [Entry] { lines.filter_map(text => entry_on(text)) }

spec fn up_to(entries: [Entry], as_of: Moment?) -> [Entry] {
  cutoff = as_of else return entries
  entries.filter(entry => entry.at <= cutoff)
}

// Each line is blank or an entry, and the entries are in time order and have only the site's names.
spec fn is_sound(site: Site, lines: [[u8]]) -> Bool {
  entries = entries_on(lines)
  lines.all(text => text.trim().is_empty() or entry_on(text) is not none)
    and entries.all(entry => has_known_names(site, entry.event))
    and every index in 1..entries.size { entries[index - 1].at <= entries[index].at }
}
