// What holds of a register after any number of entries. `replay` is proved to return such a one.
import ./entries { Entry }
import ./patrols { Patrol }
import ./register { Register }
import ./site { Group, Label, Site }
import ./terms {
  books_second_area, can_spare, has_no_new_override, is_own_entry, is_protected, left_working,
  may_sign_as, on_since, removes, repairs,
}

// A new register that has been given each entry in turn, or none if any of them is a mistake.
pub spec fn register_after(site: Site, entries: [Entry]) -> Register? {
  claim if result is some(state) {
    identical(state.site, site) and state.latest == entries.last()?.at
  }

  last = entries.last() else return Register.new(site)
  recorded(try register_after(site, entries[..entries.size - 1]), last)
}

// This is `Register.record` in a form that a claim can call.
pub fn recorded(state: Register, entry: Entry) -> Register? {
  var next = copy state
  _ = next.record(entry) catch _ { return none }
  next
}

// A device is faulty exactly if the log reports a fault in it, and no repair after that.
pub proof fn faults_stay_until_repaired(site: Site, entries: [Entry], device: Label) {
  claim if register_after(site, entries) is some(state) {
    state.faults.has(device) == any index, entry in entries {
      entry.event is :fault(report)
        and report.device == device
        and every later in index + 1..entries.size { not repairs(entries[later].event, device) }
    }
  }

  if not entries.is_empty() {
    faults_stay_until_repaired(site, entries[..entries.size - 1], device)
  }
}

// The log has an override of the device, and no removal after that.
spec fn is_left_on(entries: [Entry], device: Label) -> Bool {
  any index, entry in entries {
    entry.event is :override(request)
      and request.device == device
      and every later in index + 1..entries.size { not removes(entries[later].event, device) }
  }
}

// The log can't say whether an override was applied. So whatever the rules make of one, its device
// is out until its removal is logged. Only that or a fault takes a device out.
pub proof fn logged_overrides_are_out(site: Site, entries: [Entry], device: Label) {
  claim if register_after(site, entries) is some(state) {
    state.is_working(device)
      == (site.devices.has(device)
        and not is_left_on(entries, device)
        and not state.faults.has(device))
  }

  logged_overrides_are_on_the_register(site, entries, device)
}

// Such an override is on the register, as granted or as refused, and no other is.
pub proof fn logged_overrides_are_on_the_register(site: Site, entries: [Entry], device: Label) {
  claim if register_after(site, entries) is some(state) {
    (on_since(state, device) is not none) == is_left_on(entries, device)
  }

  if not entries.is_empty() {
    logged_overrides_are_on_the_register(site, entries[..entries.size - 1], device)
  }
}

// An override that's on the register partway through a log is still there at the end, with the same
// age, unless its removal is among the rest. No passing of time takes it off, and a granted one
// stays granted.
pub proof fn overrides_stay_until_removed(
  site: Site,
  entries: [Entry],
  partway: Size,
  device: Label,
) {
  require partway <= entries.size
  require every index in partway..entries.size { not removes(entries[index].event, device) }

  claim if register_after(site, entries[..partway]) is some(before)
      and before.overrides.get(device) is some(was)
      and register_after(site, entries) is some(state) {
    state.overrides.get(device)?.since == was.since
  }

  claim if register_after(site, entries[..partway]) is some(before)
      and on_since(before, device) is some(since)
      and register_after(site, entries) is some(state) {
    on_since(state, device) == since
  }

  if partway < entries.size {
    overrides_stay_until_removed(site, entries[..entries.size - 1], partway, device)
  }
}

// Whatever is logged within one `reapply_window`, in any order and however often, it can't give an
// override a new age, whether it was granted or refused.
pub proof fn nothing_quick_resets_an_age(
  site: Site,
  entries: [Entry],
  partway: Size,
  device: Label,
) {
  require partway < entries.size
  require entries[entries.size - 1].at - entries[partway].at <= site.reapply_window

  claim if register_after(site, entries[..partway]) is some(before)
      and on_since(before, device) is some(was)
      and register_after(site, entries) is some(state)
      and on_since(state, device) is some(since) {
    since == was
  }

  age_is_kept_or_remembered(site, entries, partway, device)
}

proof fn age_is_kept_or_remembered(site: Site, entries: [Entry], partway: Size, device: Label) {
  require partway < entries.size
  require entries[entries.size - 1].at - entries[partway].at <= site.reapply_window

  claim if register_after(site, entries[..partway]) is some(before)
      and on_since(before, device) is some(was)
      and register_after(site, entries) is some(state) {
    entries[partway].at <= entries[entries.size - 1].at
      and if on_since(state, device) is some(since) {
        since == was
      } else {
        state.removals.get(device) is some(removal)
          and removal.since == was
          and removal.at >= entries[partway].at
      }
  }

  last = entries.size - 1
  if partway < last and entries[last - 1].at <= entries[last].at {
    age_is_kept_or_remembered(site, entries[..last], partway, device)
  }
}

// Every override on the register was asked for in the log, with the expiry that it has. At that
// point its groups could spare the device until then, and the role could sign for it at its age.
pub proof fn every_override_was_allowed(site: Site, entries: [Entry], device: Label) {
  claim if register_after(site, entries) is some(state)
      and state.overrides.get(device) is some(override) {
    any index, entry in entries {
      register_after(site, entries[..index]) is some(before)
        and allows(before, entry, device, override.since, override.until)
    }
  }

  if not entries.is_empty() {
    every_override_was_allowed(site, entries[..entries.size - 1], device)
  }
}

spec fn allows(
  before: Register,
  entry: Entry,
  device: Label,
  since: Moment,
  until: Moment,
) -> Bool {
  role = match entry.event {
    :override(asked) if asked.device == device and asked.until == until => asked.role
    :extend(asked) if asked.device == device and asked.until == until => asked.role
    else => return false
  }

  can_spare(before, device, entry.at, until) and may_sign_as(before.site, role, entry.at - since)
}

// Every patrol on the register was booked in the log by its own person, who also logged the round
// that it shows.
pub proof fn every_patrol_was_logged(site: Site, entries: [Entry]) {
  claim if register_after(site, entries) is some(state) {
    every patrol in state.patrols {
      entries.any(
        entry => is_own_entry(entry, patrol)
          and entry.event is :patrol(booking)
          and booking.until == patrol.until
      )
        and entries.any(
          entry => is_own_entry(entry, patrol)
            and entry.at == patrol.last_round
            and entry.event is not :end_patrol(_)
        )
    }
  }

  if not entries.is_empty() { every_patrol_was_logged(site, entries[..entries.size - 1]) }
}

// If someone with no patrol of a group logs the end of one, any of its patrols may have stopped. So
// none of them is cover until its own person has logged a round or booked it since.
pub proof fn doubted_patrols_are_not_cover(
  site: Site,
  entries: [Entry],
  partway: Size,
  group: Group,
  now: Moment,
) {
  require partway < entries.size
  require entries[partway].event is :end_patrol(on) and on.group == group.name

  spec ending = entries[partway]

  claim if register_after(site, entries[..partway]) is some(before)
      and not before.patrols.any(own => is_own_entry(ending, own) and ending.at < own.until)
      and register_after(site, entries) is some(state) {
    every patrol in state.patrols {
      if patrol.covers(group, now) {
        any later in partway + 1..entries.size { renews(entries[later], patrol) }
      }
    }
  }

  last = entries.size - 1
  if partway < last {
    doubted_patrols_are_not_cover(site, entries[..last], partway, group, now)
  }
}

// Someone who's refused a second area may have gone there anyway. So none of their patrols is cover
// until they've logged a round of it or booked it since.
pub proof fn patrols_left_for_another_area_are_not_cover(
  site: Site,
  entries: [Entry],
  partway: Size,
  group: Group,
  now: Moment,
) {
  require partway < entries.size

  claim if register_after(site, entries[..partway]) is some(before)
      and books_second_area(before, entries[partway])
      and register_after(site, entries) is some(state) {
    every patrol in state.patrols {
      if patrol.by == entries[partway].by and patrol.covers(group, now) {
        any later in partway + 1..entries.size { renews(entries[later], patrol) }
      }
    }
  }

  last = entries.size - 1
  if partway < last {
    patrols_left_for_another_area_are_not_cover(site, entries[..last], partway, group, now)
  }
}

spec fn renews(entry: Entry, patrol: Patrol) -> Bool {
  is_own_entry(entry, patrol) and match entry.event {
    :patrol(booking) => booking.until == patrol.until
    :round(_) => true
    else => false
  }
}

// The harm that must never happen: however granted overrides are combined, they never leave a group
// fewer devices than its minimum, unless someone has come to patrol it. Even then they leave as
// many as a patrol needs.
pub proof fn overrides_never_strip_a_group(site: Site, entries: [Entry], group_index: Size) {
  require group_index < site.groups.size

  spec group = site.groups[group_index]

  claim if register_after(site, entries) is some(state) {
    left = not_overridden(state, group)
    left >= group.minimum
      or (group.patrol is some(terms)
        and left >= terms.minimum
        and entries.any(entry => entry.event is :patrol(booking) and booking.group == group.name))
  }

  if entries.last() is some(last) {
    earlier = entries[..entries.size - 1]
    overrides_never_strip_a_group(site, earlier, group_index)
    every_patrol_was_logged(site, entries)
    if register_after(site, earlier) is some(before) and recorded(before, last) is some(state) {
      prove is_protected(state, group, none, last.at, last.at)
        or has_no_new_override(before, state, group)
      if has_no_new_override(before, state, group) { leaves_as_many(before, state, group) }
    }
  }
}

proof fn leaves_as_many(before: Register, state: Register, group: Group) {
  require has_no_new_override(before, state, group)

  claim not_overridden(state, group) >= not_overridden(before, group)
}

spec fn not_overridden(state: Register, group: Group) -> Int {
  claim result >= left_working(state, group, none)

  group.devices.count(device => not state.overrides.has(device))
}
