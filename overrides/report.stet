// The handover register: what's out, what's overdue for review, and what else could be overridden.
import ./entries { Mistake, Refusal }
import ./patrols { Patrol }
import ./register { Assumed, Fault, Override, Refused, Register, Shift }
import ./site { Group, Label }
import ./standing { Standing, standing }
import ./terms {
  can_spare, is_allowed_at, is_first_to_sign, is_in_time, is_overdue, is_protected, left_working,
}

pub data Report {
  at: Moment,
  shift: Shift?,
  overrides: List<OverrideRow>,  // oldest first
  assumed: List<AssumedRow>,     // those refused and not removed, oldest first
  faults: List<FaultRow>,        // oldest first
  patrols: List<PatrolRow>,      // those that are still booked
  groups: List<GroupRow>,
  next_overrides: List<NextOverride>,  // one for each device that has no granted override
  refused: List<Refused>,
}

pub data OverrideRow {
  device: Label,
  override: Override,
  needs: Label,            // the role that can sign for it now
  overdue: List<Overdue>,  // why it's overdue for review, if it is
}

pub type Overdue = expired | escalated | missed_at_handover

pub data AssumedRow { device: Label, assumed: Assumed }
pub data FaultRow { device: Label, fault: Fault }
pub data PatrolRow { patrol: Patrol, is_round_late: Bool }

pub data GroupRow {
  name: Label,
  area: Label,
  devices: Size,
  working: Size,
  minimum: Size,
  protection: Protection,
}

pub type Protection = enough_devices | patrolled | unprotected

pub data NextOverride { device: Label, permission: Permission }

// Whether one more override could be granted. Each device is judged alone.
pub type Permission = permitted(Terms) | refused(Refusal)

pub data Terms {
  needs: Label,            // the most junior role that could sign for it
  latest_expiry: Moment?,  // if it would rely on patrols, when their cover ends
}

// Fails if `now` is before the register's last entry.
pub fn report(register: Register, now: Moment) -> Report fails Mistake {
  claim fails == (register.latest is some(latest) and now < latest)

  // Everything that's out is shown, whether or not it has expired.
  claim if succeeds {
    every device, override in register.overrides {
      result.overrides.any(row => row.device == device and row.override == override)
    }
  }

  claim if succeeds {
    every device, assumed in register.assumed { result.assumed.has(AssumedRow { device, assumed }) }
  }

  claim if succeeds {
    every device, fault in register.faults { result.faults.has(FaultRow { device, fault }) }
  }

  // Nothing else is shown as out, and nothing twice.
  claim if succeeds {
    result.overrides.size == register.overrides.size
      and result.assumed.size == register.assumed.size
      and result.faults.size == register.faults.size
  }

  claim if succeeds {
    result.at == now and result.shift == register.shift and result.refused == register.refused
  }

  // Each override names the most junior role that could sign for it now.
  claim if succeeds {
    every row in result.overrides {
      is_first_to_sign(register.site, row.needs, now - row.override.since)
    }
  }

  // Each row is the register's own override for its device.
  claim if succeeds {
    every row in result.overrides { register.overrides.get(row.device) == row.override }
  }

  // An override is marked as overdue exactly when it is.
  claim if succeeds {
    every row in result.overrides {
      row.overdue.has(:expired) == (now >= row.override.until)
        and row.overdue.has(:escalated)
          == not is_allowed_at(row.override.signature.authority, now - row.override.since)
        and row.overdue.has(:missed_at_handover) == register.missed.has(row.device)
    }
  }

  // The patrols that are shown are those still booked, and each is late by its own rounds alone.
  claim if succeeds {
    result.patrols.map(row => row.patrol) == register.patrols.filter(patrol => now < patrol.until)
  }

  claim if succeeds {
    every row in result.patrols {
      row.is_round_late == not is_in_time(register, row.patrol, now)
    }
  }

  // Every group is shown, and as unprotected exactly when it is.
  claim if succeeds {
    result.groups.size == register.site.groups.size and every index, group in register.site.groups {
      result.groups[index].name == group.name
        and (result.groups[index].protection != :unprotected)
          == is_protected(register, group, none, now, now)
    }
  }

  claim if succeeds {
    every index, group in register.site.groups {
      row = result.groups[index]
      row.working == left_working(register, group, none)
        and row.minimum == group.minimum
        and (row.protection == :enough_devices) == (row.working >= row.minimum)
    }
  }

  // Every device that has no granted override gets an answer.
  claim if succeeds {
    every device in register.site.devices {
      register.overrides.has(device) or result.next_overrides.any(next => next.device == device)
    }
  }

  // One more override is shown as permitted for exactly as long as its device can be spared.
  claim if succeeds {
    every next in result.next_overrides {
      not register.overrides.has(next.device)
        and is_right(next.permission, register, next.device, now)
    }
  }

  register.check_time(now)
  free = register.site.devices.keys().filter(device => not register.overrides.has(device))
  Report {
    at: now,
    shift: register.shift,
    overrides: override_rows(register, now),
    assumed: assumed_rows(register),
    faults: fault_rows(register),
    patrols: patrol_rows(register, now),
    groups: register.site.groups.map(group => group_row(register, group, now)),
    next_overrides: free.map(device => NextOverride {
      device,
      permission: permission(register, device, now),
    }),
    refused: register.refused,
  }
}

pub spec fn is_by(until: Moment, latest: Moment?) -> Bool {
  if latest is some(ends) { until <= ends } else { true }
}

spec fn is_right(permission: Permission, register: Register, device: Label, now: Moment) -> Bool {
  :permitted(terms) = permission else return not can_spare(register, device, now, now)
  can_spare(register, device, now, now)
    and terms.needs == register.site.authority_needed(now - register.age_starts(device, now)).role
    and every until: Moment {
      can_spare(register, device, now, until) == is_by(until, terms.latest_expiry)
    }
}

// The row is for one of the register's overrides, and says what it needs and why it's overdue.
pub spec fn is_row_at(row: OverrideRow, register: Register, now: Moment) -> Bool {
  register.overrides.get(row.device) == row.override
    and is_first_to_sign(register.site, row.needs, now - row.override.since)
    and every why: Overdue {
      row.overdue.has(why) == is_overdue(register, row.device, why, now)
    }
}

internal fn override_rows(register: Register, now: Moment) -> List<OverrideRow> {
  claim result.size == register.overrides.size and result.all(row => is_row_at(row, register, now))
  claim every device, _ in register.overrides { result.any(row => row.device == device) }

  var rows = register.overrides.map((device, override) => OverrideRow {
    device,
    override,
    needs: register.site.authority_needed(override.age(now)).role,
    overdue: overdue(override, register.missed.has(device), now),
  })

  rows.sort_by(row => (row.override.since, row.device[..]))
  rows
}

fn overdue(override: Override, was_missed: Bool, now: Moment) -> List<Overdue> {
  var reasons = List<Overdue>()
  if override.has_expired(now) { reasons.push(:expired) }
  if override.is_escalated(now) { reasons.push(:escalated) }
  if was_missed { reasons.push(:missed_at_handover) }
  reasons
}

fn assumed_rows(register: Register) -> List<AssumedRow> {
  var rows = register.assumed.map((device, assumed) => AssumedRow { device, assumed })
  rows.sort_by(row => (row.assumed.since, row.device[..]))
  rows
}

fn fault_rows(register: Register) -> List<FaultRow> {
  var rows = register.faults.map((device, fault) => FaultRow { device, fault })
  rows.sort_by(row => (row.fault.since, row.device[..]))
  rows
}

fn patrol_rows(register: Register, now: Moment) -> List<PatrolRow> {
  register.patrols.filter(patrol => patrol.is_still_booked(now)).map(patrol => PatrolRow {
    patrol,
    is_round_late: not register.site.groups.any(group => patrol.keeps_to_rounds(group, now)),
  })
}

internal fn group_row(register: Register, group: Group, now: Moment) -> GroupRow {
  working = register.working(group)
  GroupRow {
    name: group.name,
    area: group.area,
    devices: group.devices.size,
    working,
    minimum: group.minimum,
    protection: protection(standing(group, working, register.patrols, now)),
  }
}

table protection(stands: Standing) -> Protection {
  :enough_devices => :enough_devices
  :covered(_)     => :patrolled
  :needs_cover or :too_few_for_patrol(_) or :accepts_no_patrol => :unprotected
}

fn permission(register: Register, device: Label, now: Moment) -> Permission {
  claim is_right(result, register, device, now)

  if register.protection_refusal(device, now, until: now) is some(refusal) {
    return :refused(refusal)
  }

  :permitted(Terms {
    needs: register.site.authority_needed(now - register.age_starts(device, now)).role,
    latest_expiry: latest_expiry(register, device, now),
  })
}

// Returns when cover first ends, among the groups that would be short without the device.
internal fn latest_expiry(register: Register, device: Label, now: Moment) -> Moment? {
  claim if can_spare(register, device, now, now) {
    every until: Moment {
      can_spare(register, device, now, until) == is_by(until, result)
    }
  }

  register.site.groups.filter_map(group => cover_relied_on(register, group, device, now)).min()
}

// Returns when the group's cover ends, if it would need cover without the device.
fn cover_relied_on(register: Register, group: Group, device: Label, now: Moment) -> Moment? {
  claim if not group.devices.has(device) { result is none }
  claim if group.devices.has(device) and is_protected(register, group, device, now, now) {
    every until: Moment {
      is_protected(register, group, device, now, until) == is_by(until, result)
    }
  }

  if not group.devices.has(device) { return none }
  working = register.working_without(group, device)
  if standing(group, working, register.patrols, now) is :covered(ends) { ends } else { none }
}
