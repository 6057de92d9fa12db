// Compares the library with a model that keeps no state but the entries and which were accepted,
// and answers each question by reading them again. It spells out the rules of the fixtures' twice
// patrolled platform for itself.
import random
import ./fixtures { at, fault, override, twice_patrolled_platform }
import ./overrides {
  Assumed, Entry, Event, Fault, Label, NextRound, Outlook, Overdue, Patrol, PatrolRow, Register,
  Report, ShortGroup, ahead, report,
}
import ./random_logs {
  any_entry, any_patrol_entry, devices, gaps, gaps_up_to_a_round, periods, pick, roles, walkers,
}

data ModelGroup { name: Label, devices: List<Label>, minimum: Int, rounds: Rounds? = none }

// The devices that must work under a patrol, and how often it has to walk.
data Rounds { minimum: Int, interval: Duration }

const site_groups: List<ModelGroup> = [
  ModelGroup {
    name: "gas",
    devices: ["G1", "G2", "G3"],
    minimum: 2,
    rounds: Rounds { minimum: 1, interval: 1h },
  },
  ModelGroup {
    name: "intake",
    devices: ["G3", "G4"],
    minimum: 1,
    rounds: Rounds { minimum: 0, interval: 4h },
  },
  ModelGroup { name: "fire", devices: ["F1", "F2"], minimum: 1 },
]

// Returns none if the group doesn't accept patrols.
fn rounds_of(beat: Label) -> Rounds? {
  site_groups.first_where(group => group.name == beat)?.rounds
}

fn next_round_due(walked: Patrol) -> Moment {
  rounds = rounds_of(walked.group) else panic("only a group that accepts patrols has one booked")
  walked.last_round + rounds.interval
}

fn ModelGroup.is_patrol_enough(self, working: Int) -> Bool {
  @rounds is some(rounds) and working >= rounds.minimum
}

type Model {
  has_two_areas: Bool,  // whether gas and intake are in different ones
  log: List<Entry> = [],
  accepted: List<Entry> = [],
  refused_at: Set<Int> = Set(),  // positions in the log
}

type Held { until: Moment, rank: Int, is_missed: Bool = false }

fn rank_of(role: Label) -> Int { roles.find(role) else panic("tests use known roles") }

fn rank_for(age: Duration) -> Int {
  if age < 12h { 0 } else if age < 72h { 1 } else { 2 }
}

// Returns the last request to override the device if no removal follows it, and when that override
// or else a new one counts its age from. An extension or a review stands in for a request if there
// is none. It makes no difference what was accepted.
fn Model.story(self, device: Label, now: Moment) -> (Entry?, Moment) {
  var request: Entry? = none, removed_at: Moment? = none, since = now
  for entry in @log {
    is_request = match entry.event {
      :override(e) => e.device == device
      :extend(e) => e.device == device and request is none
      :review(e) => e.device == device and request is none
      else => false
    }

    if is_request {
      is_quick = removed_at is some(then) and entry.at <= then + 4h
      if request is none and not is_quick { since = entry.at }
      request = entry
    }

    if entry.event is :remove(e) and e.device == device and request is not none {
      request = none
      removed_at = entry.at
    }
  }

  is_quick = removed_at is some(then) and now <= then + 4h
  (request, if request is not none or is_quick { since } else { now })
}

// Returns the device's granted override, if it has one.
fn Model.held(self, device: Label) -> Held? {
  var held = Held { until: at(0s), rank: 0 }, is_on = false
  for entry in @accepted {
    match entry.event {
      :override(e) if e.device == device => {
        held = Held { until: e.until, rank: rank_of(e.role) }
        is_on = true
      }
      :extend(e) if e.device == device => held = Held { until: e.until, rank: rank_of(e.role) }
      :review(e) if e.device == device => held = Held {
        ..held,
        rank: max(held.rank, rank_of(e.role)),
        is_missed: false,
      }
      :handover(e) => held.is_missed = not e.acknowledged.has(device)
      :remove(e) if e.device == device => is_on = false
      else => {}
    }
  }

  if is_on { held } else { none }
}

fn Model.rank_needed(self, device: Label, now: Moment) -> Int {
  rank_for(now - @story(device, now).1)
}

fn Model.assumed(self, device: Label, now: Moment) -> Assumed? {
  (some(request), since) = @story(device, now) else return none
  reason: Text = if request.event is :override(e) { e.reason } else { "" }
  if @held(device) is none { Assumed { since, asked_by: request.by, reason } } else { none }
}

fn Model.fault(self, device: Label) -> Fault? {
  var found: Fault? = none
  for entry in @accepted {
    if entry.event is :fault(e) and e.device == device {
      found = Fault { since: found?.since else entry.at, reason: e.reason }
    }

    if entry.event is :repair(e) and e.device == device { found = none }
  }

  found
}

fn Model.is_faulty(self, device: Label) -> Bool { @fault(device) is not none }

fn beat_of(event: Event) -> Label? {
  match event {
    :patrol(e) => e.group
    :round(e) | :end_patrol(e) => e.group
    :pass_patrol(e) => e.group
    else => none
  }
}

// Says whether a refused entry casts doubt on the person's patrol of that group. It does if it ends
// or passes on a patrol there, or is a booking of theirs that only their being in another area
// could have refused.
fn raises_doubt(refused: Entry, walker: Label, beat: Label) -> Bool {
  match refused.event {
    :patrol(e) => refused.by == walker and rounds_of(e.group) is not none and e.until > refused.at
    :end_patrol(_) | :pass_patrol(_) => beat_of(refused.event) == beat
    else => false
  }
}

// Returns the person's patrol of that group, if they have one. It reads the log backward to the
// booking, through the hands of whoever passed it on.
fn Model.booking(self, walker: Label, beat: Label, now: Moment) -> PatrolRow? {
  var holder = walker, latest_round: Moment? = none, is_in_doubt = false
  for index, entry in reverse @log {
    if @refused_at.has(index) {
      if latest_round is none and raises_doubt(entry, holder, beat) { is_in_doubt = true }
      continue
    }

    if beat_of(entry.event) != beat { continue }
    match entry.event {
      :pass_patrol(e) if e.to == holder => holder = entry.by
      _ if entry.by != holder => {}
      :round(_) => latest_round = latest_round else entry.at
      :patrol(e) if now < e.until => {
        last_round = latest_round else entry.at
        walked = Patrol { group: beat, by: walker, until: e.until, last_round, is_in_doubt }
        return PatrolRow { patrol: walked, is_round_late: now > next_round_due(walked) }
      }
      else => return none
    }
  }

  none
}

// Returns the patrols of that group that are cover now.
fn Model.cover(self, beat: Label, now: Moment) -> List<Patrol> {
  walkers
    .filter_map(walker => @booking(walker, beat, now))
    .filter(row => not row.is_round_late and not row.patrol.is_in_doubt)
    .map(row => row.patrol)
}

fn Model.working(self, members: List<Label>, spared: Label?, now: Moment) -> Int {
  members.count(
    device => spared != device and @story(device, now).0 is none and not @is_faulty(device)
  )
}

// Says whether the group would be protected until then without that device.
fn Model.is_protected(self, group: ModelGroup, spared: Label?, now: Moment, until: Moment) -> Bool {
  working = @working(group.devices, spared, now)
  if working >= group.minimum { return true }
  group.is_patrol_enough(working) and @cover(group.name, now).any(walked => walked.until >= until)
}

fn Model.can_spare(self, device: Label, now: Moment, until: Moment) -> Bool {
  own_groups = site_groups.filter(group => group.devices.has(device))
  until > now and own_groups.all(group => @is_protected(group, device, now, until))
}

fn Model.is_elsewhere(self, walker: Label, beat: Label, now: Moment) -> Bool {
  @has_two_areas
    and site_groups.any(
      other => other.name != beat and @booking(walker, other.name, now) is not none
    )
}

fn Model.accepts(self, entry: Entry) -> Bool {
  now = entry.at
  match entry.event {
    :override(e) => @held(e.device) is none
      and @can_spare(e.device, now, e.until)
      and rank_of(e.role) >= @rank_needed(e.device, now)
    :extend(e) => {
      held = @held(e.device) else return false
      e.until > held.until
        and @can_spare(e.device, now, e.until)
        and rank_of(e.role) >= @rank_needed(e.device, now)
    }
    :review(e) => @held(e.device) is not none and rank_of(e.role) >= @rank_needed(e.device, now)
    :remove(e) => @story(e.device, now).0 is not none
    :repair(e) => @is_faulty(e.device)
    :patrol(e) =>
      rounds_of(e.group) is not none and e.until > now and not @is_elsewhere(entry.by, e.group, now)
    :round(e) | :end_patrol(e) => @booking(entry.by, e.group, now) is not none
    :pass_patrol(e) => @booking(entry.by, e.group, now) is not none
      and @booking(e.to, e.group, now) is none
      and not @is_elsewhere(e.to, e.group, now)
    :fault(_) | :handover(_) => true
  }
}

// Gives the entry to both, and returns whether it was accepted, which they have to agree on.
fn Model.record_with(edit self, edit state: Register, entry: Entry) -> Bool {
  is_accepted = state.record(entry) is none
  expect is_accepted == @accepts(entry)
  if is_accepted { @accepted.push(entry) } else { @refused_at.add(@log.size) }
  @log.push(entry)
  is_accepted
}

fn Model.expect_override_row(self, shown: Report, device: Label) {
  now = shown.at
  rows = shown.overrides.filter(row => row.device == device)
  held = @held(device) else {
    expect rows == []
    return
  }

  expect rows.size == 1
  row = rows[0]
  expect row.override.since == @story(device, now).1 and row.override.until == held.until
  expect row.needs == roles[@rank_needed(device, now)]
  expect row.overdue.has(:expired) == (now >= held.until)
  expect row.overdue.has(:escalated) == (held.rank < @rank_needed(device, now))
  expect row.overdue.has(:missed_at_handover) == held.is_missed
}

fn Model.expect_patrol_rows(self, shown: Report) {
  var booked = List<PatrolRow>()
  for group in site_groups {
    booked.append(walkers.filter_map(walker => @booking(walker, group.name, shown.at)))
  }

  expect shown.patrols.size == booked.size and booked.all(row => shown.patrols.has(row))
}

fn Model.expect_group_rows(self, shown: Report) {
  now = shown.at
  expect shown.groups.size == site_groups.size
  for index, row in shown.groups {
    group = site_groups[index]
    expect row.devices == group.devices.size and row.minimum == group.minimum
    expect row.working == @working(group.devices, none, now)
    expect (row.protection != :unprotected) == @is_protected(group, none, now, now)
    expect (row.protection == :enough_devices) == (row.working >= row.minimum)
  }
}

// The report has to permit just the requests that the model accepts.
fn Model.expect_permission(self, shown: Report, device: Label, elapsed: Duration) {
  permission = shown.next_overrides.first_where(next => next.device == device)?.permission
  for role in roles {
    for length in [1us, 1h, 8h] {
      is_permitted = permission is some(:permitted(terms))
        and rank_of(role) >= rank_of(terms.needs)
        and (terms.latest_expiry is none
          or (terms.latest_expiry is some(ends) and shown.at + length <= ends))
      expect is_permitted == @accepts(override(elapsed, device, elapsed + length, role))
    }
  }
}

// The order of rows is left to the examples in outlook.tests.
fn Model.expect_short_groups(self, outlook: Outlook) {
  now = outlook.now
  var short = List<ShortGroup>(), rounds = List<NextRound>()
  for group in site_groups {
    name = group.name
    out = group.devices.filter(device => @working([device], none, now) == 0)
    working = group.devices.size - out.size
    if working >= group.minimum { continue }
    is_patrol_enough = group.is_patrol_enough(working)
    cover = @cover(name, now).filter(_ => is_patrol_enough)
    from = cover.map(walked => walked.until).max() else now
    short.push(ShortGroup {
      unprotected_from: if from > outlook.end { none } else { from },
      name,
      area: if name == "intake" and @has_two_areas { "quarters" } else { "deck" },
      is_patrol_enough,
      to_restore: group.minimum - working,
      out,
    })

    for walked in cover {
      due = next_round_due(walked)
      if due <= outlook.end and due < walked.until {
        rounds.push(NextRound { due, group: name, by: walked.by })
      }
    }
  }

  expect outlook.short_groups.size == short.size and short.all(row => outlook.short_groups.has(row))
  expect outlook.next_rounds.size == rounds.size and rounds.all(row => outlook.next_rounds.has(row))
}

fn Model.expect_falling_due(self, outlook: Outlook, device: Label) {
  (now, end) = (outlook.now, outlook.end)
  rows = outlook.falling_due.filter(row => row.device == device)
  held = @held(device) else {
    expect rows == []
    return
  }

  since = @story(device, now).1
  var due: List<(Moment, Overdue)> = [(max(held.until, now), :expired)]
  if held.rank < 2 {
    due.push((max(since + [12h, 72h][held.rank], now), :escalated))
  }

  if held.is_missed { due.push((now, :missed_at_handover)) }
  expect rows.map(row => (row.from, row.why))
    == due.filter(way => way.0 <= end).sorted_by(way => way.0)
  expect rows.all(row => row.needs == roles[rank_for(end - since)])
  expect rows.all(row => (row.extension is not none) == (row.why == :expired))
}

test "the register and its report agree with a model that rereads the log" (
  seed: u32,
  has_two_areas: Bool,
) {
  set_time_limit(120s)
  var state =
    Register.new(twice_patrolled_platform(if has_two_areas { "quarters" } else { "deck" }))
  var rng = random.new(seed)
  var model = Model { has_two_areas }, turned_down = List<Entry>(), elapsed = 0s
  for _ in 0..100 {
    entry = any_entry(edit rng, elapsed)
    if not model.record_with(edit state, entry) { turned_down.push(entry) }

    elapsed += pick(edit rng, gaps)
    shown = report(state, at(elapsed))
    model.expect_group_rows(shown)
    model.expect_patrol_rows(shown)
    expect shown.refused.map(refused => refused.entry) == turned_down
    for device in devices {
      model.expect_override_row(shown, device)
      expect shown.assumed.first_where(row => row.device == device)?.assumed
        == model.assumed(device, shown.at)
      expect shown.faults.first_where(row => row.device == device)?.fault == model.fault(device)
    }

    model.expect_permission(shown, pick(edit rng, devices), elapsed)

    outlook = ahead(state, at(elapsed), pick(edit rng, periods))
    model.expect_short_groups(outlook)
    model.expect_falling_due(outlook, pick(edit rng, devices))
  }
}

// Returns what the report and the look ahead say from that time, without who walks each patrol.
fn with_no_walkers(state: Register, now: Moment) -> (Report, Outlook) {
  var shown = report(state, now), outlook = ahead(state, now, 12h)
  for edit row in shown.patrols { row.patrol.by = "someone" }
  for edit row in outlook.next_rounds { row.by = "someone" }
  (shown, outlook)
}

test "patrols change hands as the model says, and a pass changes nothing but who walks" (
  seed: u32,
  has_two_areas: Bool,
) {
  set_time_limit(120s)
  var state =
    Register.new(twice_patrolled_platform(if has_two_areas { "quarters" } else { "deck" }))
  var rng = random.new(seed), model = Model { has_two_areas }, elapsed = 0s

  // Gas and intake both rely on patrols, and an override falls due.
  for entry in [override(0h, "G3", 4h), fault(0h, "G1"), fault(0h, "G4")] {
    expect model.record_with(edit state, entry)
  }

  for _ in 0..100 {
    entry = any_patrol_entry(edit rng, elapsed)
    before = copy state
    if model.record_with(edit state, entry) and entry.event is :pass_patrol(_) {
      for then in [entry.at, entry.at + pick(edit rng, gaps)] {
        expect with_no_walkers(state, then) == with_no_walkers(before, then)
      }
    }

    elapsed += pick(edit rng, gaps_up_to_a_round)
    model.expect_patrol_rows(report(state, at(elapsed)))
    model.expect_short_groups(ahead(state, at(elapsed), 12h))
  }
}
