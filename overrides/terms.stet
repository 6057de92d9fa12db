// The words that the claims use. They restate the spec, and call nothing of the code that they
// judge.
import ./entries { Entry, Event }
import ./patrols { Patrol }
import ./register { Override, Register }
import ./report { Overdue }
import ./site { Authority, Group, Label, Site }

// When the age of the device's override starts, granted or refused, or none if it has neither.
pub spec fn on_since(state: Register, device: Label) -> Moment? {
  state.overrides.get(device)?.since else state.assumed.get(device)?.since
}

// The group's devices that have no override on and no fault, apart from one that's to be spared.
pub spec fn left_working(state: Register, group: Group, spared: Label?) -> Int {
  group.devices.count(
    device => spared != device
      and not state.overrides.has(device)
      and not state.assumed.has(device)
      and not state.faults.has(device)
  )
}

// The group has its minimum, or has valid cover that's booked until then.
pub spec fn is_protected(
  state: Register,
  group: Group,
  spared: Label?,
  now: Moment,
  until: Moment,
) -> Bool {
  working = left_working(state, group, spared)
  if working >= group.minimum { return true }
  terms = group.patrol else return false
  working >= terms.minimum and any patrol in state.patrols {
    patrol.group == group.name
      and now < patrol.until
      and until <= patrol.until
      and not patrol.is_in_doubt
      and now - patrol.last_round <= terms.round_every
  }
}

pub spec fn can_spare(state: Register, device: Label, now: Moment, until: Moment) -> Bool {
  every group in state.site.groups {
    if group.devices.has(device) { is_protected(state, group, device, now, until) }
  }
}

pub spec fn has_no_new_override(before: Register, state: Register, group: Group) -> Bool {
  every device in group.devices {
    if state.overrides.has(device) { before.overrides.has(device) }
  }
}

pub spec fn is_allowed_at(authority: Authority, age: Duration) -> Bool {
  authority.up_to is none or (authority.up_to is some(limit) and age < limit)
}

// The signature is from one of the site's roles, which may sign for the override at its age.
pub spec fn is_signed_as(state: Register, override: Override, role: Label, now: Moment) -> Bool {
  authority = override.signature.authority
  authority.role == role
    and state.site.authorities.has(authority)
    and is_allowed_at(authority, now - override.since)
}

// Whoever makes the entry puts an override on the device, or believes that it has one.
pub spec fn implies_override(event: Event, device: Label) -> Bool {
  match event {
    :override(request) => request.device == device
    :extend(extension) => extension.device == device
    :review(review) => review.device == device
    else => false
  }
}

pub spec fn removes(event: Event, device: Label) -> Bool {
  event is :remove(removal) and removal.device == device
}

pub spec fn repairs(event: Event, device: Label) -> Bool {
  event is :repair(repair) and repair.device == device
}

// The entry is by the person who walks the patrol, and is about the patrol's group.
pub spec fn is_own_entry(entry: Entry, patrol: Patrol) -> Bool {
  entry.by == patrol.by and match entry.event {
    :patrol(booking) => booking.group == patrol.group
    :round(on) | :end_patrol(on) => on.group == patrol.group
    :pass_patrol(pass) => pass.group == patrol.group
    else => false
  }
}

// The entry ends a patrol of this one's group, and is by someone who has none booked there. Or it
// passes one on, and may not. Or it's by this one's person, and books a second area.
pub spec fn casts_doubt(state: Register, entry: Entry, patrol: Patrol) -> Bool {
  match entry.event {
    :end_patrol(on) => on.group == patrol.group
      and not state.patrols.any(own => is_own_entry(entry, own) and entry.at < own.until)
    :pass_patrol(pass) => pass.group == patrol.group and not may_pass(state, entry)
    else => entry.by == patrol.by and books_second_area(state, entry)
  }
}

// The entry passes on a patrol that its person has, to someone who has none of that group and none
// in another area.
pub spec fn may_pass(state: Register, entry: Entry) -> Bool {
  entry.event is :pass_patrol(pass)
    and has_patrol(state, entry.by, pass.group, entry.at)
    and not has_patrol(state, pass.to, pass.group, entry.at)
    and area_of(state.site, pass.group) is some(area)
    and is_free_for(state, pass.to, area, entry.at)
}

spec fn has_patrol(state: Register, by: Label, group_name: Label, now: Moment) -> Bool {
  state.patrols.any(patrol => patrol.by == by and patrol.group == group_name and now < patrol.until)
}

// The entry is a booking that would be accepted, if its person weren't booked in another area.
pub spec fn books_second_area(state: Register, entry: Entry) -> Bool {
  entry.event is :patrol(booking) and booking.until > entry.at and any group in state.site.groups {
    group.name == booking.group
      and group.patrol is not none
      and not is_free_for(state, entry.by, group.area, entry.at)
  }
}

pub spec fn area_of(site: Site, group_name: Label) -> Label? {
  site.groups.first_where(group => group.name == group_name)?.area
}

// The person has no booking left to run in any area but that one.
pub spec fn is_free_for(state: Register, by: Label, area: Label, now: Moment) -> Bool {
  every patrol in state.patrols {
    if patrol.by == by and now < patrol.until { area_of(state.site, patrol.group) == area }
  }
}

// The patrol's group accepts patrols, and its last round is as recent as that group asks.
pub spec fn is_in_time(state: Register, patrol: Patrol, now: Moment) -> Bool {
  any group in state.site.groups {
    group.name == patrol.group
      and group.patrol is some(terms)
      and now - patrol.last_round <= terms.round_every
  }
}

// The entry names only devices, groups and roles that the site has.
pub spec fn has_known_names(site: Site, event: Event) -> Bool {
  match event {
    :override(request) => site.devices.has(request.device) and has_role(site, request.role)
    :extend(extension) => site.devices.has(extension.device) and has_role(site, extension.role)
    :review(review) => site.devices.has(review.device) and has_role(site, review.role)
    :remove(on) | :repair(on) => site.devices.has(on.device)
    :fault(report) => site.devices.has(report.device)
    :patrol(booking) => site.groups.any(group => group.name == booking.group)
    :round(on) | :end_patrol(on) => site.groups.any(group => group.name == on.group)
    :pass_patrol(pass) => site.groups.any(group => group.name == pass.group)
    :handover(handover) => handover.acknowledged.all(device => site.devices.has(device))
  }
}

spec fn has_role(site: Site, role: Label) -> Bool {
  site.authorities.any(authority => authority.role == role)
}

// The site has that role, and lets it sign for an override of this age.
pub spec fn may_sign_as(site: Site, role: Label, age: Duration) -> Bool {
  site.authorities.any(authority => authority.role == role and is_allowed_at(authority, age))
}

// No role before this one on the site's list may sign at that age, and this one and all after it
// may.
pub spec fn is_first_to_sign(site: Site, role: Label, age: Duration) -> Bool {
  any first, needed in site.authorities {
    needed.role == role and every rank, authority in site.authorities {
      is_allowed_at(authority, age) == (rank >= first)
    }
  }
}

// The entry deals with the device's override, as whoever makes it has to know of it.
pub spec fn attends_to(event: Event, device: Label) -> Bool {
  match event {
    :extend(extension) => extension.device == device
    :review(review) => review.device == device
    :remove(removal) => removal.device == device
    else => false
  }
}

// The patrol is cover for the group: it's booked, isn't in doubt and has kept to its rounds.
pub spec fn is_cover(patrol: Patrol, group: Group, now: Moment) -> Bool {
  patrol.group == group.name
    and now < patrol.until
    and not patrol.is_in_doubt
    and group.patrol is some(terms)
    and now - patrol.last_round <= terms.round_every
}

// The group has its minimum, or has enough for a patrol that's cover now and is still booked then.
pub spec fn stays_protected(state: Register, group: Group, now: Moment, then: Moment) -> Bool {
  working = left_working(state, group, none)
  if working >= group.minimum { return true }
  terms = group.patrol else return false
  working >= terms.minimum
    and state.patrols.any(patrol => is_cover(patrol, group, now) and then < patrol.until)
}

// The device has a granted override that's overdue for that reason, or will be by then.
pub spec fn is_overdue(state: Register, device: Label, why: Overdue, then: Moment) -> Bool {
  override = state.overrides.get(device) else return false
  match why {
    :expired => then >= override.until
    :escalated => not is_allowed_at(override.signature.authority, then - override.since)
    :missed_at_handover => state.missed.has(device)
  }
}
