// Replays a log that has one JSON entry on each line.
import format
import json { Json }
import ./entries { Entry, Event }
import ./register { Register }
import ./site { Label, Site }

pub data BadLine { line_number: Int, message: Text }

pub BadLine is Shown {
  fn text(self) -> Text { "line {@line_number}: {@message}" }
}

data Line is Json { at: Moment, by: Label, event: format.Flat<Event> }

// Returns the register after the whole log, or after its entries up to and including `as_of`. The
// rest is still checked, since an entry that's out of order there may belong before that time.
pub fn replay(take site: Site, log: [u8], as_of: Moment? = none) -> Register fails BadLine {
  var state = Register.new(site), line_number = 0
  var snapshot: Register? = none
  for text in log.split('\n') {
    line_number += 1
    if text.trim().is_empty() { continue }
    line = json.decode_strict<Line>(text) catch e { fail BadLine { line_number, message: "{e}" } }
    if snapshot is none and as_of is some(cutoff) and line.at > cutoff { snapshot = state }

    // The register keeps a list of the refusals.
    _ = state.record(Entry { at: line.at, by: line.by, event: line.event.value }) catch mistake {
      fail BadLine { line_number, message: mistake.text() }
    }
  }

  snapshot else state
}
