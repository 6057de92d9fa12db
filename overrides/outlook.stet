// What the register will come to over a period, if nothing more is logged except that each patrol
// that's cover now keeps to its rounds until its booking ends.
import ./entries { Mistake, Refusal }
import ./patrols { cover_until }
import ./register { Override, Register }
import ./report { Overdue, OverrideRow, group_row, latest_expiry, override_rows }
import ./site { Group, Label }

pub type Length = Duration where it > 0s, "must be more than zero"

// Each list is in time order. What has already happened is given the time `now`.
pub data Outlook {
  now: Moment,
  end: Moment,  // the last moment of the period
  short_groups: List<ShortGroup>,
  next_rounds: List<NextRound>,
  falling_due: List<FallingDue>,
}

// A group with fewer working devices than its minimum.
pub data ShortGroup {
  unprotected_from: Moment?,  // none if its cover outlasts the period
  name: Label,
  area: Label,
  is_patrol_enough: Bool,
  to_restore: Size,  // how many devices must come back to reach its minimum
  out: List<Label>,
}

// A round that a short group's cover depends on.
pub data NextRound { due: Moment, group: Label, by: Label }

// One way that a granted override is overdue for review, or becomes so in the period.
pub data FallingDue {
  from: Moment,
  device: Label,
  why: Overdue,
  needs: Label,            // the most junior role whose signature would last the period
  extension: Extendable?,  // if the row is for its expiry, whether that role could extend it now
}

pub type Extendable =
  | permitted(Moment?)  // if it would rely on patrols, when their cover ends
  | refused(Refusal)    // why even the shortest extension would be

// True if any group is unprotected at any time in the period.
pub fn Outlook.has_unprotected_group(self) -> Bool {
  @short_groups.any(row => row.unprotected_from is not none)
}

// Fails if `now` is before the register's last entry.
pub fn ahead(register: Register, now: Moment, length: Length) -> Outlook fails Mistake {
  register.check_time(now)
  end = now + length
  Outlook {
    now,
    end,
    short_groups: short_groups(register, now, end),
    next_rounds: next_rounds(register, now, end),
    falling_due: falling_due(register, now, end),
  }
}

fn short_groups(register: Register, now: Moment, end: Moment) -> List<ShortGroup> {
  var rows = register.site.groups.filter_map(group => short_group(register, group, now, end))
  rows.sort_by(row => (row.unprotected_from is none, row.unprotected_from else end))
  rows
}

fn short_group(register: Register, group: Group, now: Moment, end: Moment) -> ShortGroup? {
  working = register.working(group)
  if working >= group.minimum { return none }
  is_patrol_enough = group.patrol is some(terms) and working >= terms.minimum
  cover_ends = if is_patrol_enough {
    cover_until(register.patrols, group, now) else now
  } else {
    now
  }

  ShortGroup {
    unprotected_from: if cover_ends <= end { cover_ends } else { none },
    name: group.name,
    area: group.area,
    is_patrol_enough,
    to_restore: group.minimum - working,
    out: group.devices.keys().filter(device => register.is_out(device)),
  }
}

fn next_rounds(register: Register, now: Moment, end: Moment) -> List<NextRound> {
  patrolled =
    register.site.groups.filter(group => group_row(register, group, now).protection == :patrolled)

  var rows = register.patrols.filter_map(patrol => {
    group = try patrolled.first_where(each => patrol.covers(each, now))
    due = patrol.last_round + (try group.patrol).round_every
    if due > end or due >= patrol.until { return none }
    NextRound { due, group: patrol.group, by: patrol.by }
  })

  rows.sort_by(row => row.due)
  rows
}

// Time alone cures nothing, so what's overdue at any point of the period is still so at its end.
fn falling_due(register: Register, now: Moment, end: Moment) -> List<FallingDue> {
  var rows = override_rows(register, end)
    .flat_map(at_end => at_end.overdue.map(why => due_row(register, at_end, why, now)))

  rows.sort_by(row => row.from)
  rows
}

fn due_row(register: Register, at_end: OverrideRow, why: Overdue, now: Moment) -> FallingDue {
  FallingDue {
    from: max(overdue_from(at_end.override, why) else now, now),
    device: at_end.device,
    why,
    needs: at_end.needs,
    extension: if why == :expired {
      extendable(register, at_end.device, at_end.override, now)
    } else {
      none
    },
  }
}

// Returns none if it isn't the passing of time that makes it overdue that way.
fn overdue_from(override: Override, why: Overdue) -> Moment? {
  match why {
    :expired => override.until
    :escalated => override.since + try override.signature.authority.up_to
    :missed_at_handover => none
  }
}

// A role that may sign at the period's end may sign now, so only protection can stand in the way.
fn extendable(register: Register, device: Label, override: Override, now: Moment) -> Extendable {
  shortest = max(override.until, now) + 1us
  if register.protection_refusal(device, now, shortest) is some(refusal) {
    return :refused(refusal)
  }

  :permitted(latest_expiry(register, device, now))
}
