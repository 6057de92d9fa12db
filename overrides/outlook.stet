// What the register will come to over a period, if nothing more is logged except that each patrol
// that's cover now keeps to its rounds until its booking ends.
import ./entries { Mistake }
import ./patrols { cover_until }
import ./register { Register }
import ./report { group_row }
import ./site { Group, Label }

pub type Length = Duration where it > 0s, "must be more than zero"

// Each list is in time order. What has already happened is given the time `now`.
pub data Outlook {
  now: Moment,
  end: Moment,  // the last moment of the period
  short_groups: List<ShortGroup>,
  next_rounds: List<NextRound>,
}

// A group with fewer working devices than its minimum.
pub data ShortGroup {
  unprotected_from: Moment?,  // none if its cover outlasts the period
  name: Label,
  area: Label,
  is_patrol_enough: Bool,
  to_restore: Size,  // how many devices must come back to reach its minimum
  out: List<Label>,
}

// A round that a short group's cover depends on.
pub data NextRound { due: Moment, group: Label, by: Label }

// True if any group is unprotected at any time in the period.
pub fn Outlook.has_unprotected_group(self) -> Bool {
  @short_groups.any(row => row.unprotected_from is not none)
}

// Fails if `now` is before the register's last entry.
pub fn ahead(register: Register, now: Moment, length: Length) -> Outlook fails Mistake {
  register.check_time(now)
  end = now + length
  Outlook {
    now,
    end,
    short_groups: short_groups(register, now, end),
    next_rounds: next_rounds(register, now, end),
  }
}

fn short_groups(register: Register, now: Moment, end: Moment) -> List<ShortGroup> {
  var rows = register.site.groups.filter_map(group => short_group(register, group, now, end))
  rows.sort_by(row => (row.unprotected_from is none, row.unprotected_from else end))
  rows
}

fn short_group(register: Register, group: Group, now: Moment, end: Moment) -> ShortGroup? {
  working = register.working(group)
  if working >= group.minimum { return none }
  is_patrol_enough = group.patrol is some(terms) and working >= terms.minimum
  cover_ends = if is_patrol_enough {
    cover_until(register.patrols, group, now) else now
  } else {
    now
  }

  ShortGroup {
    unprotected_from: if cover_ends <= end { cover_ends } else { none },
    name: group.name,
    area: group.area,
    is_patrol_enough,
    to_restore: group.minimum - working,
    out: group.devices.keys().filter(device => register.is_out(device)),
  }
}

fn next_rounds(register: Register, now: Moment, end: Moment) -> List<NextRound> {
  patrolled =
    register.site.groups.filter(group => group_row(register, group, now).protection == :patrolled)

  var rows = register.patrols.filter_map(patrol => {
    group = try patrolled.first_where(each => patrol.covers(each, now))
    due = patrol.last_round + (try group.patrol).round_every
    if due > end or due >= patrol.until { return none }
    NextRound { due, group: patrol.group, by: patrol.by }
  })

  rows.sort_by(row => row.due)
  rows
}
