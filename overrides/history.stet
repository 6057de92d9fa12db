// What holds of a register after any number of entries. `replay` is proved to return such a one.
import ./entries { Entry }
import ./register { Register }
import ./site { Site }

// A new register that has been given each entry in turn, or none if any of them is a mistake.
pub spec fn register_after(site: Site, entries: [Entry]) -> Register? {
  last = entries.last() else return Register.new(site)
  recorded(try register_after(site, entries[..entries.size - 1]), last)
}

// This is `Register.record` in a form that a claim can call.
pub fn recorded(state: Register, entry: Entry) -> Register? {
  var next = copy state
  _ = next.record(entry) catch _ { return none }
  next
}
