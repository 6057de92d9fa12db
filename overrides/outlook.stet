// What the register will come to over a period, if nothing more is logged except that each patrol
// that's cover now keeps to its rounds until its booking ends.
import ./entries { Mistake, Refusal }
import ./patrols { Patrol }
import ./register { Override, Register }
import ./report { Overdue, OverrideRow, group_row, is_by, is_row_at, latest_expiry, override_rows }
import ./site { Group, Label }
import ./standing { standing }
import ./terms {
  can_spare, is_cover, is_first_to_sign, is_overdue, left_working, on_since, stays_protected,
}

pub type Length = Duration where it > 0s, "must be more than zero"

// Each list is in time order. What has already happened is given the time `now`.
pub data Outlook {
  now: Moment,
  end: Moment,  // the last moment of the period
  short_groups: List<ShortGroup>,
  next_rounds: List<NextRound>,
  falling_due: List<FallingDue>,
}

// A group with fewer working devices than its minimum.
pub data ShortGroup {
  unprotected_from: Moment?,  // none if its cover outlasts the period
  name: Label,
  area: Label,
  is_patrol_enough: Bool,
  to_restore: Size,  // how many devices must come back to reach its minimum
  out: List<Label>,
}

// A round that a short group's cover depends on.
pub data NextRound { due: Moment, group: Label, by: Label }

// One way that a granted override is overdue for review, or becomes so in the period.
pub data FallingDue {
  from: Moment,
  device: Label,
  why: Overdue,
  needs: Label,            // the most junior role whose signature would last the period
  extension: Extendable?,  // if the row is for its expiry, whether that role could extend it now
}

pub type Extendable =
  | permitted(Moment?)  // if it would rely on patrols, when their cover ends
  | refused(Refusal)    // why even the shortest extension would be

// True if any group is unprotected at any time in the period.
pub fn Outlook.has_unprotected_group(self) -> Bool {
  @short_groups.any(row => row.unprotected_from is not none)
}

// Fails if `now` is before the register's last entry.
pub fn ahead(register: Register, now: Moment, length: Length) -> Outlook fails Mistake {
  claim fails == (register.latest is some(latest) and now < latest)
  claim if succeeds { result.now == now and result.end == now + length }
  claim if succeeds {
    are_short_groups(result.short_groups, register, now, result.end)
  }

  claim if succeeds {
    are_next_rounds(result.next_rounds, register, now, result.end)
  }

  claim if succeeds {
    are_falling_due(result.falling_due, register, now, result.end)
  }

  // Nobody is told that all is well if a group will be left unprotected.
  claim if succeeds {
    result.has_unprotected_group()
      == any group in register.site.groups { not stays_protected(register, group, now, result.end) }
  }

  register.check_time(now)
  end = now + length
  Outlook {
    now,
    end,
    short_groups: short_groups(register, now, end),
    next_rounds: next_rounds(register, now, end),
    falling_due: falling_due(register, now, end),
  }
}

fn short_groups(register: Register, now: Moment, end: Moment) -> List<ShortGroup> {
  claim if now <= end { are_short_groups(result, register, now, end) }

  var rows = register.site.groups.filter_map(group => short_group(register, group, now, end))
  rows.sort_by(row => (row.unprotected_from is none, row.unprotected_from else end))
  rows
}

fn short_group(register: Register, group: Group, now: Moment, end: Moment) -> ShortGroup? {
  claim (result is none) == (left_working(register, group, none) >= group.minimum)
  claim if now <= end and result is some(row) { describes_group(row, register, group, now, end) }

  working = register.working(group)
  (is_patrol_enough, cover_ends) = match standing(group, working, register.patrols, now) {
    :enough_devices => return none
    :covered(ends) => (true, ends)
    :needs_cover => (true, now)
    :too_few_for_patrol(_) | :accepts_no_patrol => (false, now)
  }

  ShortGroup {
    unprotected_from: if cover_ends <= end { cover_ends } else { none },
    name: group.name,
    area: group.area,
    is_patrol_enough,
    to_restore: group.minimum - working,
    out: group.devices.keys().filter(device => register.is_out(device)),
  }
}

fn next_rounds(register: Register, now: Moment, end: Moment) -> List<NextRound> {
  claim are_next_rounds(result, register, now, end)

  patrolled = patrolled_groups(register, now)
  var rows = register.patrols.filter_map(patrol => next_round(patrol, patrolled, now, end))

  // A patrol names its group, so the first group that it covers is the only one.
  prove every group in patrolled {
    patrolled.all(other => other.name != group.name or other.patrol == group.patrol)
  }

  prove rows.all(row => any patrol in register.patrols {
    patrolled.any(group => round_due(patrol, group, now, end) == row)
  })

  prove every patrol in register.patrols {
    every group in patrolled {
      if round_due(patrol, group, now, end) is some(row) { rows.has(row) }
    }
  }

  prove are_next_rounds(rows, register, now, end)
  rows.sort_by(row => row.due)
  rows
}

fn patrolled_groups(register: Register, now: Moment) -> List<Group> {
  claim every group in result {
    register.site.groups.has(group) and relies_on_patrols(register, group, now)
  }

  claim every group in register.site.groups {
    if relies_on_patrols(register, group, now) { result.has(group) }
  }

  register.site.groups.filter(group => group_row(register, group, now).protection == :patrolled)
}

fn next_round(patrol: Patrol, patrolled: [Group], now: Moment, end: Moment) -> NextRound? {
  claim if result is some(row) {
    patrolled.any(group => round_due(patrol, group, now, end) == row)
  }

  claim every group in patrolled {
    if patrolled.all(other => other.name != group.name or other.patrol == group.patrol)
        and round_due(patrol, group, now, end) is some(row) {
      result == row
    }
  }

  group = try patrolled.first_where(each => patrol.covers(each, now))
  due = patrol.last_round + (try group.patrol).round_every
  if due > end or not patrol.is_still_booked(due) { return none }
  NextRound { due, group: patrol.group, by: patrol.by }
}

// Time alone cures nothing, so what's overdue at any point of the period is still so at its end.
fn falling_due(register: Register, now: Moment, end: Moment) -> List<FallingDue> {
  claim if now <= end { are_falling_due(result, register, now, end) }

  var rows = List<FallingDue>()
  at_end = override_rows(register, end)
  for index, row in at_end {
    invariant if now <= end { rows.all(due => describes_override(due, register, now, end)) }
    invariant every done in at_end[..index] {
      every why in done.overdue {
        rows.any(due => due.device == done.device and due.why == why)
      }
    }

    rows.append(row.overdue.map(why => due_row(register, row, why, now)))
  }

  rows.sort_by(row => row.from)
  rows
}

fn due_row(register: Register, at_end: OverrideRow, why: Overdue, now: Moment) -> FallingDue {
  claim result.device == at_end.device and result.why == why
  claim every end: Moment {
    if now <= end and is_row_at(at_end, register, end) and at_end.overdue.has(why) {
      describes_override(result, register, now, end)
    }
  }

  FallingDue {
    from: max(overdue_from(at_end.override, why) else now, now),
    device: at_end.device,
    why,
    needs: at_end.needs,
    extension: if why == :expired {
      extendable(register, at_end.device, at_end.override, now)
    } else {
      none
    },
  }
}

// Returns none if it isn't the passing of time that makes it overdue that way.
fn overdue_from(override: Override, why: Overdue) -> Moment? {
  match why {
    :expired => override.until
    :escalated => override.since + try override.signature.authority.up_to
    :missed_at_handover => none
  }
}

// A role that may sign at the period's end may sign now, so only protection can stand in the way.
fn extendable(register: Register, device: Label, override: Override, now: Moment) -> Extendable {
  claim is_right_extension(result, register, device, override.until, now)

  shortest = max(override.until, now) + 1us
  if register.protection_refusal(device, now, shortest) is some(refusal) {
    return :refused(refusal)
  }

  :permitted(latest_expiry(register, device, now))
}

// The rest of this file is for claims.

// Each group that's short has a row, and there are no others.
spec fn are_short_groups(rows: [ShortGroup], state: Register, now: Moment, end: Moment) -> Bool {
  state.site.groups.all(
    group => left_working(state, group, none) >= group.minimum
      or rows.any(row => row.name == group.name)
  )
    and rows.all(
      row => state.site.groups.any(group => describes_group(row, state, group, now, end))
    )
}

spec fn describes_group(
  row: ShortGroup,
  state: Register,
  group: Group,
  now: Moment,
  end: Moment,
) -> Bool {
  working = left_working(state, group, none)
  row.name == group.name
    and working < group.minimum
    and row.to_restore == group.minimum - working
    and row.out == group.devices.keys()
      .filter(device => on_since(state, device) is not none or state.faults.has(device))
    and row.is_patrol_enough == (group.patrol is some(terms) and working >= terms.minimum)
    and (if row.unprotected_from is some(from) { now <= from <= end } else { true })
    and every then: Moment {
      if now <= then <= end {
        stays_protected(state, group, now, then)
          == not (row.unprotected_from is some(from) and from <= then)
      }
    }
}

// Each group that relies on patrols has a row for each round that's due, and there are no others.
spec fn are_next_rounds(rows: [NextRound], state: Register, now: Moment, end: Moment) -> Bool {
  rows.all(row => any patrol in state.patrols {
    any group in state.site.groups {
      relies_on_patrols(state, group, now) and round_due(patrol, group, now, end) == row
    }
  })
    and every patrol in state.patrols {
      every group in state.site.groups {
        if relies_on_patrols(state, group, now)
            and round_due(patrol, group, now, end) is some(row) {
          rows.has(row)
        }
      }
    }
}

spec fn relies_on_patrols(state: Register, group: Group, now: Moment) -> Bool {
  left_working(state, group, none) < group.minimum and stays_protected(state, group, now, now)
}

// The patrol's next round, if it's cover for the group and that's due in the period and the
// booking.
spec fn round_due(patrol: Patrol, group: Group, now: Moment, end: Moment) -> NextRound? {
  due = patrol.last_round + (try group.patrol).round_every
  is_due = is_cover(patrol, group, now) and due <= end and due < patrol.until
  if is_due { NextRound { due, group: group.name, by: patrol.by } } else { none }
}

// Each way that an override is overdue by the end has a row, and there are no others.
spec fn are_falling_due(rows: [FallingDue], state: Register, now: Moment, end: Moment) -> Bool {
  rows.all(row => describes_override(row, state, now, end)) and every device, _ in state.overrides {
    every why: Overdue {
      if is_overdue(state, device, why, end) {
        rows.any(row => row.device == device and row.why == why)
      }
    }
  }
}

spec fn describes_override(row: FallingDue, state: Register, now: Moment, end: Moment) -> Bool {
  override = state.overrides.get(row.device) else return false
  now <= row.from <= end
    and is_first_to_sign(state.site, row.needs, end - override.since)
    and (row.extension is not none) == (row.why == :expired)
    and (if row.extension is some(answer) {
      is_right_extension(answer, state, row.device, override.until, now)
    } else {
      true
    })
    and every then: Moment {
      if now <= then <= end {
        is_overdue(state, row.device, row.why, then) == (row.from <= then)
      }
    }
}

// Of the times that are later than now and the expiry, it allows those that the device can be
// spared until.
spec fn is_right_extension(
  answer: Extendable,
  state: Register,
  device: Label,
  expiry: Moment,
  now: Moment,
) -> Bool {
  every until: Moment {
    if until > now and until > expiry {
      can_spare(state, device, now, until)
        == (answer is :permitted(latest) and is_by(until, latest))
    }
  }
}
