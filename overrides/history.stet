// What holds of a register after any number of entries. `replay` is proved to return such a one.
import ./entries { Entry }
import ./register { Register }
import ./site { Label, Site }
import ./terms { removes, repairs }

// A new register that has been given each entry in turn, or none if any of them is a mistake.
pub spec fn register_after(site: Site, entries: [Entry]) -> Register? {
  claim if result is some(state) {
    identical(state.site, site) and state.latest == entries.last()?.at
  }

  last = entries.last() else return Register.new(site)
  recorded(try register_after(site, entries[..entries.size - 1]), last)
}

// This is `Register.record` in a form that a claim can call.
pub fn recorded(state: Register, entry: Entry) -> Register? {
  var next = copy state
  _ = next.record(entry) catch _ { return none }
  next
}

// A device is faulty exactly if the log reports a fault in it, and no repair after that.
pub proof fn faults_stay_until_repaired(site: Site, entries: [Entry], device: Label) {
  claim if register_after(site, entries) is some(state) {
    state.faults.has(device) == any index, entry in entries {
      entry.event is :fault(report)
        and report.device == device
        and every later in index + 1..entries.size { not repairs(entries[later].event, device) }
    }
  }

  if not entries.is_empty() {
    faults_stay_until_repaired(site, entries[..entries.size - 1], device)
  }
}

// An override that's on the register partway through a log is still there at the end, with the same
// age, unless its removal is among the rest. No passing of time takes it off.
pub proof fn overrides_stay_until_removed(
  site: Site,
  entries: [Entry],
  partway: Size,
  device: Label,
) {
  require partway <= entries.size
  require every index in partway..entries.size { not removes(entries[index].event, device) }

  claim if register_after(site, entries[..partway]) is some(before)
      and before.overrides.get(device) is some(was)
      and register_after(site, entries) is some(state) {
    state.overrides.get(device)?.since == was.since
  }

  if partway < entries.size {
    overrides_stay_until_removed(site, entries[..entries.size - 1], partway, device)
  }
}

// Whatever is logged within one `reapply_window`, in any order and however often, it can't give an
// override a new age.
pub proof fn nothing_quick_resets_an_age(
  site: Site,
  entries: [Entry],
  partway: Size,
  device: Label,
) {
  require partway < entries.size
  require entries[entries.size - 1].at - entries[partway].at <= site.reapply_window

  claim if register_after(site, entries[..partway]) is some(before)
      and before.overrides.get(device) is some(was)
      and register_after(site, entries) is some(state)
      and state.overrides.get(device) is some(override) {
    override.since == was.since
  }

  age_is_kept_or_remembered(site, entries, partway, device)
}

proof fn age_is_kept_or_remembered(site: Site, entries: [Entry], partway: Size, device: Label) {
  require partway < entries.size
  require entries[entries.size - 1].at - entries[partway].at <= site.reapply_window

  claim if register_after(site, entries[..partway]) is some(before)
      and before.overrides.get(device) is some(was)
      and register_after(site, entries) is some(state) {
    entries[partway].at <= entries[entries.size - 1].at
      and if state.overrides.get(device) is some(override) {
        override.since == was.since
      } else {
        state.removals.get(device) is some(removal)
          and removal.since == was.since
          and removal.at >= entries[partway].at
      }
  }

  last = entries.size - 1
  if partway < last and entries[last - 1].at <= entries[last].at {
    age_is_kept_or_remembered(site, entries[..last], partway, device)
  }
}
