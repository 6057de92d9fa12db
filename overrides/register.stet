// The state of a platform's overrides, and the rules for changing it.
import ./effects
import ./entries {
  Booking, Entry, Event, Extension, Mistake, OnGroup, Pass, Refusal, Request, Review, Shortfall,
  Whereabouts,
}
import ./patrols { Patrol }
import ./site { Authority, Group, Label, Remark, Site }
import ./standing { standing }
import ./terms {
  area_of, attends_to, books_second_area, can_spare, has_known_names, is_allowed_at,
  is_first_to_sign, is_free_for, is_own_entry, is_protected, may_pass, may_sign_as, on_since,
  removes,
}

pub data Override {
  since: Moment,  // when it was first applied, before any quick removals
  until: Moment,  // when it expires
  reason: Remark,
  signature: Signature,
}

pub data Signature { by: Label, authority: Authority }

pub fn Override.age(self, now: Moment) -> Duration { now - @since }

pub fn Override.has_expired(self, now: Moment) -> Bool { now >= @until }

// True once it's older than whoever signed for it may allow.
pub fn Override.is_escalated(self, now: Moment) -> Bool {
  not @signature.authority.may_sign(@age(now))
}

// An override that was refused. The log can't say whether it was applied anyway, so it's assumed to
// be on. So is one that's extended or reviewed when the register has none. The person and the
// reason are those of the latest request, or else that entry's person and a blank.
pub data Assumed { since: Moment, asked_by: Label, reason: Remark }

// The last removal of an override from a device, and the `since` that the override had.
pub data Removal { at: Moment, since: Moment }

pub data Fault { since: Moment, reason: Remark }
pub data Shift { since: Moment, from: Label, lead: Label }
pub data Refused { entry: Entry, refusal: Refusal }

pub type Register {
  pub readonly site: Site,
  pub readonly latest: Moment? = none,                   // the time of the last entry
  pub readonly overrides: Map<Label, Override> = Map(),  // those that were granted
  pub readonly assumed: Map<Label, Assumed> = Map(),
  pub readonly removals: Map<Label, Removal> = Map(),
  pub readonly faults: Map<Label, Fault> = Map(),
  pub readonly patrols: List<Patrol> = [],
  pub readonly shift: Shift? = none,
  // The overrides that the last handover left out, and that nobody has signed for since.
  pub readonly missed: Set<Label> = Set(),
  pub readonly refused: List<Refused> = [],
}
  claim every device, _ in @assumed { not @overrides.has(device) }
  // Nobody has patrols booked in two areas at once.
  claim every patrol in @patrols {
    area_of(@site, patrol.group) is not none and every other in @patrols {
      if other.by == patrol.by { area_of(@site, other.group) == area_of(@site, patrol.group) }
    }
  }

pub fn Register.new(take site: Site) -> Register {
  claim identical(result.site, old site) and result.latest is none and result.shift is none
  claim result.overrides.is_empty() and result.assumed.is_empty()
  claim result.removals.is_empty() and result.faults.is_empty()
  claim result.patrols.is_empty() and result.missed.is_empty() and result.refused.is_empty()

  Register { site }
}

// Applies an entry and returns none, or else adds it to `refused` and returns why.
pub fn Register.record(edit self, entry: Entry) -> Refusal? fails Mistake {
  claim if fails { identical(self, old self) }
  claim identical(@site, old @site)
  claim succeeds == ((old self).check(entry) succeeds)
  claim if succeeds { result == (old self).check(entry) and @latest == entry.at }

  // A refused entry is listed. It may take a device out or put patrols in doubt, and that's all.
  claim if succeeds and result is some(refusal) {
    @refused == old @refused + [Refused { entry, refusal }]
      and effects.assumes_overrides(old self, self, entry)
      and effects.doubts_patrols(old self, self, entry)
      and identical(self, Register {
        ..old self,
        latest: @latest,
        refused: @refused,
        assumed: @assumed,
        patrols: @patrols,
      })
  }

  // An accepted one isn't listed, and takes effect.
  claim if succeeds and result is none {
    @refused == old @refused and effects.takes_effect(old self, self, entry)
  }

  // No granted override leaves a group without protection.
  claim if succeeds and result is none { effects.protects_until_expiry(self, entry) }
  claim effects.overrides_no_unprotected_group(old self, self, entry.at)
  claim effects.request_keeps_protection(old self, self, entry)

  // Nobody signs for an override that's older than their authority allows.
  claim effects.signs_within_authority(old self, self, entry)

  verdict = @check(entry)
  if verdict is some(refusal) { @refuse(entry, refusal) } else { @apply(entry) }

  verdict
}

// Returns what `record` would, and changes nothing.
pub fn Register.check(self, entry: Entry) -> Refusal? fails Mistake {
  // An entry fails only for a name that the site doesn't have, or for being out of order.
  spec is_in_order = not (@latest is some(latest) and entry.at < latest)

  claim succeeds == (is_in_order and has_known_names(@site, entry.event))

  // A request is granted exactly when the rules allow it.
  claim if entry.event is :override(request) and @site.authority(request.role) is some(authority) {
    succeeds == (is_in_order and @site.devices.has(request.device))
      and if succeeds {
        (result is none)
          == (not @overrides.has(request.device)
            and request.until > entry.at
            and can_spare(self, request.device, entry.at, request.until)
            and is_allowed_at(authority, entry.at - @age_starts(request.device, entry.at)))
      }
  }

  // And so is every other kind of entry.
  claim if succeeds and entry.event is :extend(extension) {
    (result is none)
      == (@overrides.get(extension.device) is some(current)
        and extension.until > entry.at
        and extension.until > current.until
        and can_spare(self, extension.device, entry.at, extension.until)
        and may_sign_as(@site, extension.role, entry.at - current.since))
  }

  claim if succeeds and entry.event is :review(review) {
    (result is none)
      == (@overrides.get(review.device) is some(current)
        and may_sign_as(@site, review.role, entry.at - current.since))
  }

  claim if succeeds {
    match entry.event {
      :remove(removal) => (result is none) == (on_since(self, removal.device) is not none)
      :repair(repair) => (result is none) == @faults.has(repair.device)
      :patrol(booking) => (result is none)
        == (booking.until > entry.at
          and @site.groups.any(
            group => group.name == booking.group
              and group.patrol is not none
              and is_free_for(self, entry.by, group.area, entry.at)
          ))
      :round(_) | :end_patrol(_) => (result is none)
        == @patrols.any(patrol => is_own_entry(entry, patrol) and entry.at < patrol.until)
      :pass_patrol(_) => (result is none) == may_pass(self, entry)
      :fault(_) | :handover(_) => result is none
      :override(_) | :extend(_) | :review(_) => true
    }
  }

  // The refusal that puts a person's patrols in doubt is given for a second area, and nothing else.
  claim if succeeds {
    (result is some(:patrolling_elsewhere(_))) == books_second_area(self, entry)
  }

  @check_time(entry.at)
  match entry.event {
    :override(request) => {
      @check_device(request.device)
      @override_refusal(request, @known_authority(request.role), entry.at)
    }
    :extend(extension) => {
      @check_device(extension.device)
      @extension_refusal(extension, @known_authority(extension.role), entry.at)
    }
    :review(review) => {
      @check_device(review.device)
      authority = @known_authority(review.role)
      current = @overrides.get(review.device) else return :not_overridden
      @authority_refusal(authority, current.age(entry.at))
    }
    :remove(removal) => {
      @check_device(removal.device)
      if @has_override_on(removal.device) { none } else { :not_overridden }
    }
    :fault(report) => {
      @check_device(report.device)
      none
    }
    :repair(repair) => {
      @check_device(repair.device)
      if @faults.has(repair.device) { none } else { :not_faulty }
    }
    :patrol(booking) => {
      group = @known_group(booking.group)
      if group.patrol is none { return :patrols_not_accepted }
      if booking.until <= entry.at { return :ends_too_soon }
      :patrolling_elsewhere(try @other_area(entry.by, group.area, entry.at))
    }
    :round(on) | :end_patrol(on) => {
      group = @known_group(on.group)
      if @is_booked(group.name, entry.by, entry.at) { none } else { :no_such_patrol }
    }
    :pass_patrol(pass) => @pass_refusal(@known_group(pass.group), entry.by, pass.to, entry.at)
    :handover(handover) => {
      // The shift changes whatever was left unsaid, so a handover is never refused.
      for device in handover.acknowledged { @check_device(device) }
      none
    }
  }
}

internal fn Register.check_time(self, now: Moment) fails Mistake {
  if @latest is some(latest) and now < latest { fail :out_of_order }
}

fn Register.check_device(self, device: Label) fails Mistake {
  if not @site.devices.has(device) { fail :unknown_device(device) }
}

fn Register.known_group(self, name: Label) -> read Group fails Mistake {
  @site.group(name) else fail :unknown_group(name)
}

fn Register.known_authority(self, role: Label) -> read Authority fails Mistake {
  @site.authority(role) else fail :unknown_role(role)
}

fn Register.override_refusal(
  self,
  request: Request,
  authority: Authority,
  now: Moment,
) -> Refusal? {
  if @overrides.has(request.device) { return :already_overridden }
  if request.until <= now { return :ends_too_soon }
  @protection_refusal(request.device, now, request.until)
    else @authority_refusal(authority, now - @age_starts(request.device, now))
}

// An extension asks to keep a device out for longer, so it's judged as an override is.
fn Register.extension_refusal(
  self,
  extension: Extension,
  authority: Authority,
  now: Moment,
) -> Refusal? {
  current = @overrides.get(extension.device) else return :not_overridden
  if extension.until <= now { return :ends_too_soon }
  if extension.until <= current.until { return :not_longer }
  @protection_refusal(extension.device, now, extension.until)
    else @authority_refusal(authority, current.age(now))
}

fn Register.authority_refusal(self, authority: Authority, age: Duration) -> Refusal? {
  // A refusal sends the request to the most junior role that could grant it.
  claim if result is some(refusal) {
    refusal is :needs_authority(role) and is_first_to_sign(@site, role, age)
  }

  if authority.may_sign(age) { none } else { :needs_authority(@site.authority_needed(age).role) }
}

fn Register.pass_refusal(self, group: Group, by: Label, to: Label, now: Moment) -> Refusal? {
  if not @is_booked(group.name, by, now) { return :no_such_patrol }
  if @is_booked(group.name, to, now) { return :relief_already_patrols(to) }
  :relief_elsewhere(Whereabouts { person: to, area: try @other_area(to, group.area, now) })
}

fn Register.is_booked(self, group: Str, by: Str, now: Moment) -> Bool {
  @patrols.any(patrol => patrol.is_booked(group, by, now))
}

// Returns the area that the person is booked in, unless it's this one. Their bookings are all in
// one area, so the first of them says which.
fn Register.other_area(self, by: Label, area: Label, now: Moment) -> Label? {
  claim (result is none) == is_free_for(self, by, area, now)

  booked = try @patrols.first_where(patrol => patrol.by == by and patrol.is_still_booked(now))
  group = @site.group(booked.group) else panic("a patrol's group is one of the site's")
  if group.area == area { none } else { group.area }
}

// Says why the device can't be spared from now until then, if it can't.
internal fn Register.protection_refusal(
  self,
  device: Label,
  now: Moment,
  until: Moment,
) -> Refusal? {
  claim (result is none) == can_spare(self, device, now, until)
  claim result is not some(:patrolling_elsewhere(_))

  for group in @site.groups {
    if not group.devices.has(device) { continue }
    if @group_refusal(group, device, now, until) is some(refusal) { return refusal }
  }

  none
}

// Devices that are out are taken to stay out, since only a removal or a repair brings one back.
fn Register.group_refusal(
  self,
  group: Group,
  device: Label,
  now: Moment,
  until: Moment,
) -> Refusal? {
  claim (result is none) == is_protected(self, group, device, now, until)

  working = @working_without(group, device)
  match standing(group, working, @patrols, now) {
    :enough_devices => none
    :covered(ends) if until <= ends => none
    :covered(ends) => :cover_ends_first(Booking { group: group.name, until: ends })
    :too_few_for_patrol(minimum) => {
      :below_patrol_minimum(Shortfall { group: group.name, working, minimum })
    }
    :needs_cover | :accepts_no_patrol => {
      :below_minimum(Shortfall { group: group.name, working, minimum: group.minimum })
    }
  }
}

// Lists the entry, and stops counting on any protection that it may have taken away.
fn Register.refuse(edit self, entry: Entry, refusal: Refusal) {
  @latest = entry.at
  @refused.push(Refused { entry, refusal })
  match entry.event {
    // It may have been applied anyway.
    :override(request) if not @overrides.has(request.device) => {
      @assume_on(request.device, entry, request.reason)
    }
    // Its override may never have been logged, or been logged as removed by mistake.
    :extend(Extension { device, .. }) | :review(Review { device, .. }) => {
      if not @has_override_on(device) { @assume_on(device, entry, "") }
    }
    // Someone may have walked off, and the entry can't be trusted to say who.
    :end_patrol(OnGroup { group }) | :pass_patrol(Pass { group, .. }) => {
      @put_in_doubt(patrol => patrol.group == group)
    }
    // They may have walked off to the other area anyway.
    :patrol(_) if refusal is :patrolling_elsewhere(_) => {
      @put_in_doubt(patrol => patrol.by == entry.by)
    }
    else => {}
  }
}

fn Register.put_in_doubt(edit self, may_have_stopped: fn(Patrol) -> Bool) {
  for edit patrol in @patrols {
    if may_have_stopped(patrol) { patrol.is_in_doubt = true }
  }
}

fn Register.assume_on(edit self, device: Label, entry: Entry, reason: Remark) {
  proved require not @overrides.has(device)

  @assumed[device] = Assumed { since: @age_starts(device, entry.at), asked_by: entry.by, reason }
}

fn Register.apply(edit self, entry: Entry) {
  proved require has_known_names(@site, entry.event)
  proved require if entry.event is :override(request) { not @overrides.has(request.device) }
  proved require every device: Label {
    if attends_to(entry.event, device) {
      @overrides.has(device) or (removes(entry.event, device) and @assumed.has(device))
    }
  }

  proved require if entry.event is :patrol(booking) {
    area_of(@site, booking.group) is some(area) and is_free_for(self, entry.by, area, entry.at)
  }

  proved require if entry.event is :pass_patrol(_) { may_pass(self, entry) }

  // The parts are too much for the prover to take at once.
  claim effects.takes_effect(old self, self, entry) by {
    prove effects.changes_own_override(old self, self, entry)
    prove effects.keeps_senior_signature(old self, self, entry)
    prove effects.leaves_other_overrides(old self, self, entry)
    prove effects.changes_own_patrol(old self, self, entry)
    prove effects.leaves_other_patrols(old self, self, entry)
    prove effects.changes_faults(old self, self, entry)
    prove effects.changes_shift(old self, self, entry)
  }

  now = entry.at
  @latest = now
  match entry.event {
    :override(request) => {
      granted = Override {
        since: @age_starts(request.device, now),
        until: request.until,
        reason: request.reason,
        signature: @signature(entry.by, request.role),
      }

      @assumed.swap_remove(request.device)
      @overrides[request.device] = granted
    }
    :extend(extension) => {
      // A senior's signature was for the old expiry, so it doesn't carry over to the new one.
      signature = @signature(entry.by, extension.role)
      edit current = @overrides[extension.device]
      current.until = extension.until
      current.signature = signature
      @missed.swap_remove(extension.device)
    }
    :review(review) => {
      signature = @signature(entry.by, review.role)
      edit current = @overrides[review.device]
      if not current.signature.authority.outranks(signature.authority) {
        current.signature = signature
      }

      @missed.swap_remove(review.device)
    }
    :remove(removal) => {
      since = @overrides.swap_remove(removal.device)?.since
        else @assumed.swap_remove(removal.device)?.since
        else panic("the removal was checked")
      @removals[removal.device] = Removal { at: now, since }
      @missed.swap_remove(removal.device)
    }
    :fault(report) => {
      since = @faults.get(report.device)?.since else now
      @faults[report.device] = Fault { since, reason: report.reason }
    }
    :repair(repair) => @faults.swap_remove(repair.device)
    :patrol(booking) => {
      @end_patrol(booking.group, entry.by, now)
      @patrols.push(Patrol {
        group: booking.group,
        by: entry.by,
        until: booking.until,
        last_round: now,
      })
    }
    :round(on) => for edit patrol in @patrols {
      if patrol.is_booked(on.group, entry.by, now) {
        patrol.last_round = now
        patrol.is_in_doubt = false
      }
    }
    :end_patrol(on) => @end_patrol(on.group, entry.by, now)
    :pass_patrol(pass) => {
      // The relief may have a booking in another area that has run out.
      @patrols.retain(patrol => patrol.is_still_booked(now))
      for edit patrol in @patrols {
        if patrol.is_booked(pass.group, entry.by, now) { patrol.by = pass.to }
      }
    }
    :handover(handover) => {
      @shift = Shift { since: now, from: entry.by, lead: handover.to }
      @missed = Set.of(@overrides.keys()).difference(Set.of(handover.acknowledged))
    }
  }
}

fn Register.signature(self, by: Label, role: Label) -> Signature {
  proved require @site.authority(role) is not none

  Signature { by, authority: @site.authority(role) else panic("the role was checked") }
}

// This also forgets the patrols whose bookings have run out.
fn Register.end_patrol(edit self, group: Str, by: Str, now: Moment) {
  @patrols.retain(patrol => patrol.is_still_booked(now) and not patrol.is_booked(group, by, now))
}

// Returns the time from which a new override of the device would count its age.
internal fn Register.age_starts(self, device: Label, now: Moment) -> Moment {
  if @assumed.get(device) is some(assumed) { return assumed.since }
  removal = @removals.get(device) else return now
  if now - removal.at <= @site.reapply_window { removal.since } else { now }
}

// False for a name that the site doesn't have, so that a misspelling can't hide a fault.
pub fn Register.is_working(self, device: Str) -> Bool {
  name = Label.of(device) else return false
  @site.devices.has(name) and not @is_out(name)
}

// This runs for each device of a group, and a lookup by a Str would copy and check the name.
internal fn Register.is_out(self, device: Label) -> Bool {
  @has_override_on(device) or @faults.has(device)
}

// An override that has expired is still on the device, so the time doesn't come into this.
fn Register.has_override_on(self, device: Label) -> Bool {
  @overrides.has(device) or @assumed.has(device)
}

internal fn Register.working(self, group: Group) -> Size {
  group.devices.count(device => not @is_out(device))
}

internal fn Register.working_without(self, group: Group, spared: Label) -> Size {
  group.devices.count(device => device != spared and not @is_out(device))
}
