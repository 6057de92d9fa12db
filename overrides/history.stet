// What holds of a register after any number of entries. `replay` is proved to return such a one.
import ./entries { Entry }
import ./patrols { Patrol }
import ./register { Register }
import ./site { Group, Label, Site }
import ./terms {
  can_spare, casts_doubt, has_no_new_override, implies_override, is_cover, is_protected,
  left_working, may_pass, may_sign_as, on_since, removes, repairs,
}

// A new register that has been given each entry in turn, or none if any of them is a mistake.
pub spec fn register_after(site: Site, entries: [Entry]) -> Register? {
  claim if result is some(state) {
    identical(state.site, site) and state.latest == entries.last()?.at
  }

  last = entries.last() else return Register.new(site)
  recorded(try register_after(site, entries[..entries.size - 1]), last)
}

// This is `Register.record` in a form that a claim can call.
pub fn recorded(state: Register, entry: Entry) -> Register? {
  var next = copy state
  _ = next.record(entry) catch _ { return none }
  next
}

// A device is faulty exactly if the log reports a fault in it, and no repair after that.
pub proof fn faults_stay_until_repaired(site: Site, entries: [Entry], device: Label) {
  claim if register_after(site, entries) is some(state) {
    state.faults.has(device) == any index, entry in entries {
      entry.event is :fault(report)
        and report.device == device
        and every later in index + 1..entries.size { not repairs(entries[later].event, device) }
    }
  }

  if not entries.is_empty() {
    faults_stay_until_repaired(site, entries[..entries.size - 1], device)
  }
}

// The log has an override, an extension or a review of the device, and no removal after that.
spec fn is_left_on(entries: [Entry], device: Label) -> Bool {
  any index, entry in entries {
    implies_override(entry.event, device)
      and every later in index + 1..entries.size { not removes(entries[later].event, device) }
  }
}

// The log can't say whether an override is on. So whatever the rules make of an entry that implies
// one, its device is out until its removal is logged. Only that or a fault takes a device out.
pub proof fn logged_overrides_are_out(site: Site, entries: [Entry], device: Label) {
  claim if register_after(site, entries) is some(state) {
    state.is_working(device)
      == (site.devices.has(device)
        and not is_left_on(entries, device)
        and not state.faults.has(device))
  }

  logged_overrides_are_on_the_register(site, entries, device)
}

// Such an override is on the register, as granted or as refused, and no other is.
pub proof fn logged_overrides_are_on_the_register(site: Site, entries: [Entry], device: Label) {
  claim if register_after(site, entries) is some(state) {
    (on_since(state, device) is not none) == is_left_on(entries, device)
  }

  if not entries.is_empty() {
    logged_overrides_are_on_the_register(site, entries[..entries.size - 1], device)
  }
}

// An override that's on the register partway through a log is still there at the end, with the same
// age, unless its removal is among the rest. No passing of time takes it off, and a granted one
// stays granted.
pub proof fn overrides_stay_until_removed(
  site: Site,
  entries: [Entry],
  partway: Size,
  device: Label,
) {
  require partway <= entries.size
  require every index in partway..entries.size { not removes(entries[index].event, device) }

  claim if register_after(site, entries[..partway]) is some(before)
      and before.overrides.get(device) is some(was)
      and register_after(site, entries) is some(state) {
    state.overrides.get(device)?.since == was.since
  }

  claim if register_after(site, entries[..partway]) is some(before)
      and on_since(before, device) is some(since)
      and register_after(site, entries) is some(state) {
    on_since(state, device) == since
  }

  if partway < entries.size {
    overrides_stay_until_removed(site, entries[..entries.size - 1], partway, device)
  }
}

// Whatever is logged within one `reapply_window`, in any order and however often, it can't give an
// override a new age, whether it was granted or refused.
pub proof fn nothing_quick_resets_an_age(
  site: Site,
  entries: [Entry],
  partway: Size,
  device: Label,
) {
  require partway < entries.size
  require entries[entries.size - 1].at - entries[partway].at <= site.reapply_window

  claim if register_after(site, entries[..partway]) is some(before)
      and on_since(before, device) is some(was)
      and register_after(site, entries) is some(state)
      and on_since(state, device) is some(since) {
    since == was
  }

  age_is_kept_or_remembered(site, entries, partway, device)
}

proof fn age_is_kept_or_remembered(site: Site, entries: [Entry], partway: Size, device: Label) {
  require partway < entries.size
  require entries[entries.size - 1].at - entries[partway].at <= site.reapply_window

  claim if register_after(site, entries[..partway]) is some(before)
      and on_since(before, device) is some(was)
      and register_after(site, entries) is some(state) {
    entries[partway].at <= entries[entries.size - 1].at
      and if on_since(state, device) is some(since) {
        since == was
      } else {
        state.removals.get(device) is some(removal)
          and removal.since == was
          and removal.at >= entries[partway].at
      }
  }

  last = entries.size - 1
  if partway < last and entries[last - 1].at <= entries[last].at {
    age_is_kept_or_remembered(site, entries[..last], partway, device)
  }
}

// Every override on the register was asked for in the log, with the expiry that it has. At that
// point its groups could spare the device until then, and the role could sign for it at its age.
pub proof fn every_override_was_allowed(site: Site, entries: [Entry], device: Label) {
  claim if register_after(site, entries) is some(state)
      and state.overrides.get(device) is some(override) {
    any index, entry in entries {
      register_after(site, entries[..index]) is some(before)
        and allows(before, entry, device, override.since, override.until)
    }
  }

  if not entries.is_empty() {
    every_override_was_allowed(site, entries[..entries.size - 1], device)
  }
}

spec fn allows(
  before: Register,
  entry: Entry,
  device: Label,
  since: Moment,
  until: Moment,
) -> Bool {
  role = match entry.event {
    :override(asked) if asked.device == device and asked.until == until => asked.role
    :extend(asked) if asked.device == device and asked.until == until => asked.role
    else => return false
  }

  can_spare(before, device, entry.at, until) and may_sign_as(before.site, role, entry.at - since)
}

// An accepted pass changes who walks, and never whether or until when a group is covered, or when a
// round is due.
pub proof fn passing_changes_only_who_walks(
  before: Register,
  entry: Entry,
  group: Group,
  now: Moment,
  until: Moment,
) {
  require entry.event is :pass_patrol(_) and entry.at <= now

  spec is_accepted = (before.check(entry) succeeds) and before.check(entry) is none

  claim if is_accepted and recorded(before, entry) is some(state) {
    is_protected(state, group, none, now, until) == is_protected(before, group, none, now, until)
  }

  claim if is_accepted and recorded(before, entry) is some(state) {
    every last_round: Moment {
      has_cover(state, group, now, until, last_round)
        == has_cover(before, group, now, until, last_round)
    }
  }

  if is_accepted and recorded(before, entry) is some(state) {
    prove every device: Label {
      state.overrides.has(device) == before.overrides.has(device)
        and state.assumed.has(device) == before.assumed.has(device)
        and state.faults.has(device) == before.faults.has(device)
    }

    prove left_working(state, group, none) == left_working(before, group, none)
  }
}

// A patrol is cover for the group, has that end, and has its next round due from that last one.
spec fn has_cover(
  state: Register,
  group: Group,
  now: Moment,
  until: Moment,
  last_round: Moment,
) -> Bool {
  state.patrols.any(
    patrol => is_cover(patrol, group, now)
      and patrol.until == until
      and patrol.last_round == last_round
  )
}

// Follows the walker's patrol of a group back through the passes that were accepted, and returns
// who had it just after the entry at that index. With no such pass, that's the walker.
spec fn walker_at(
  site: Site,
  entries: [Entry],
  index: Int,
  group_name: Label,
  walker: Label,
) -> Label {
  last = entries.size - 1
  if index >= last or last < 0 { return walker }
  before = register_after(site, entries[..last]) else return walker
  giver = walker_before(before, entries[last], group_name, walker)
  walker_at(site, entries[..last], index, group_name, giver)
}

spec fn walker_before(before: Register, entry: Entry, group_name: Label, walker: Label) -> Label {
  was_passed = entry.event is :pass_patrol(pass)
    and pass.group == group_name
    and pass.to == walker
    and may_pass(before, entry)
  if was_passed { entry.by } else { walker }
}

// After any entry, each patrol has just been booked, or is one that was there before.
proof fn patrols_carry_over(before: Register, entry: Entry) {
  claim if recorded(before, entry) is some(state) {
    every patrol in state.patrols {
      is_renewed = renews(entry, patrol) and entry.by == patrol.by and entry.at == patrol.last_round
      (is_renewed and entry.event is :patrol(_)) or any was in before.patrols {
        was.group == patrol.group
          and was.by == walker_before(before, entry, patrol.group, patrol.by)
          and was.until == patrol.until
          and (is_renewed
            or (was.last_round == patrol.last_round
              and (patrol.is_in_doubt or not was.is_in_doubt)))
      }
    }
  }
}

// Takes `walker_at` back by the last entry, for each patrol and each index.
proof fn step_back(site: Site, entries: [Entry]) {
  require not entries.is_empty()

  spec last = entries.size - 1

  claim if register_after(site, entries[..last]) is some(before)
      and register_after(site, entries) is some(state) {
    every patrol in state.patrols {
      giver = walker_before(before, entries[last], patrol.group, patrol.by)
      walker_at(site, entries, last, patrol.group, patrol.by) == patrol.by
        and every index in 0..last {
          walker_at(site, entries, index, patrol.group, patrol.by)
            == walker_at(site, entries[..last], index, patrol.group, giver)
        }
    }
  }
}

// Every patrol on the register was booked in the log by whoever had it then, and the same goes for
// the round that it shows. So no pass counts as a round.
pub proof fn every_patrol_was_logged(site: Site, entries: [Entry]) {
  claim if register_after(site, entries) is some(state) {
    every patrol in state.patrols {
      any index, entry in entries {
        entry.event is :patrol(_)
          and renews(entry, patrol)
          and entry.by == walker_at(site, entries, index, patrol.group, patrol.by)
      }
    }
  }

  claim if register_after(site, entries) is some(state) {
    every patrol in state.patrols {
      any index, entry in entries {
        entry.at == patrol.last_round
          and renews(entry, patrol)
          and entry.by == walker_at(site, entries, index, patrol.group, patrol.by)
      }
    }
  }

  if entries.last() is some(last) {
    earlier = entries[..entries.size - 1]
    every_patrol_was_logged(site, earlier)
    step_back(site, entries)
    if register_after(site, earlier) is some(before) { patrols_carry_over(before, last) }
  }
}

// A patrol that an entry casts doubt on may have stopped. So it isn't cover until whoever has it
// has logged a round of it or booked it since, even if it's passed on.
pub proof fn doubted_patrols_are_not_cover(
  site: Site,
  entries: [Entry],
  partway: Size,
  group: Group,
  now: Moment,
) {
  require partway < entries.size

  claim if register_after(site, entries[..partway]) is some(before)
      and register_after(site, entries) is some(state) {
    every patrol in state.patrols {
      walker = walker_at(site, entries, partway, patrol.group, patrol.by)
      if casts_doubt(before, entries[partway], Patrol { ..patrol, by: walker })
          and patrol.covers(group, now) {
        is_renewed_after(site, entries, partway, patrol)
      }
    }
  }

  last = entries.size - 1
  if partway < last {
    doubted_patrols_are_not_cover(site, entries[..last], partway, group, now)
    step_back(site, entries)
    if register_after(site, entries[..last]) is some(before) {
      patrols_carry_over(before, entries[last])
    }
  }
}

spec fn is_renewed_after(site: Site, entries: [Entry], partway: Size, patrol: Patrol) -> Bool {
  any later in partway + 1..entries.size {
    renews(entries[later], patrol)
      and entries[later].by == walker_at(site, entries, later, patrol.group, patrol.by)
  }
}

// The entry books the patrol's group until its end, or logs a round there.
spec fn renews(entry: Entry, patrol: Patrol) -> Bool {
  match entry.event {
    :patrol(booking) => booking.group == patrol.group and booking.until == patrol.until
    :round(on) => on.group == patrol.group
    else => false
  }
}

// The harm that must never happen: however granted overrides are combined, they never leave a group
// fewer devices than its minimum, unless someone has come to patrol it. Even then they leave as
// many as a patrol needs.
pub proof fn overrides_never_strip_a_group(site: Site, entries: [Entry], group_index: Size) {
  require group_index < site.groups.size

  spec group = site.groups[group_index]

  claim if register_after(site, entries) is some(state) {
    left = not_overridden(state, group)
    left >= group.minimum
      or (group.patrol is some(terms)
        and left >= terms.minimum
        and entries.any(entry => entry.event is :patrol(booking) and booking.group == group.name))
  }

  if entries.last() is some(last) {
    earlier = entries[..entries.size - 1]
    overrides_never_strip_a_group(site, earlier, group_index)
    every_patrol_was_logged(site, entries)
    if register_after(site, earlier) is some(before) and recorded(before, last) is some(state) {
      prove is_protected(state, group, none, last.at, last.at)
        or has_no_new_override(before, state, group)
      if has_no_new_override(before, state, group) { leaves_as_many(before, state, group) }
    }
  }
}

proof fn leaves_as_many(before: Register, state: Register, group: Group) {
  require has_no_new_override(before, state, group)

  claim not_overridden(state, group) >= not_overridden(before, group)
}

spec fn not_overridden(state: Register, group: Group) -> Int {
  claim result >= left_working(state, group, none)

  group.devices.count(device => not state.overrides.has(device))
}
