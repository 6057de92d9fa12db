// A small platform that the library's tests share.
import ./entries {
  Booking, Entry, Event, Extension, FaultReport, Handover, OnDevice, OnGroup, Pass, Request, Review,
}
import ./register { Register }
import ./site { Authority, Group, Label, PatrolTerms, Site }

pub fn group(
  name: Label,
  devices: List<Label>,
  minimum: Size,
  patrol: PatrolTerms? = none,
) -> Group {
  Group { name, area: "deck", devices: Set.of(devices), minimum, patrol }
}

pub fn ladder() -> List<Authority> {
  [
    Authority { role: "operator", up_to: 12h },
    Authority { role: "supervisor", up_to: 72h },
    Authority { role: "manager" },
  ]
}

// G3 is in two groups, and only the gas group accepts patrols.
pub fn platform() -> Site {
  groups: List<Group> = [
    group("gas", ["G1", "G2", "G3"], 2, PatrolTerms { minimum: 1, round_every: 1h }),
    group("intake", ["G3", "G4"], 1),
    group("fire", ["F1", "F2"], 1),
  ]

  Site.new(groups, ladder(), 4h)
}

// The same, but the intake group accepts patrols too, on other terms. So G3 can need two at once.
pub fn twice_patrolled_platform(intake_area: Label = "deck") -> Site {
  var groups = copy platform().groups
  groups[1].area = intake_area
  groups[1].patrol = PatrolTerms { minimum: 0, round_every: 4h }
  Site.new(groups, ladder(), 4h)
}

// Times are given as how long after the log began.
pub fn at(elapsed: Duration) -> Moment { Moment.epoch() + elapsed }

pub fn entry(elapsed: Duration, take event: Event, by: Label = "Ann") -> Entry {
  Entry { at: at(elapsed), by, event }
}

pub fn override(
  elapsed: Duration,
  device: Label,
  until: Duration,
  role: Label = "operator",
) -> Entry {
  entry(elapsed, :override(Request { device, until: at(until), role, reason: "service" }))
}

pub fn extend(
  elapsed: Duration,
  device: Label,
  until: Duration,
  role: Label = "operator",
) -> Entry {
  entry(elapsed, :extend(Extension { device, until: at(until), role }))
}

pub fn review(elapsed: Duration, device: Label, role: Label = "operator") -> Entry {
  entry(elapsed, :review(Review { device, role }))
}

pub fn remove(elapsed: Duration, device: Label) -> Entry {
  entry(elapsed, :remove(OnDevice { device }))
}

pub fn fault(elapsed: Duration, device: Label) -> Entry {
  entry(elapsed, :fault(FaultReport { device, reason: "drift" }))
}

pub fn repair(elapsed: Duration, device: Label) -> Entry {
  entry(elapsed, :repair(OnDevice { device }))
}

pub fn patrol(
  elapsed: Duration,
  until: Duration,
  by: Label = "Pat",
  group_name: Label = "gas",
) -> Entry {
  entry(elapsed, :patrol(Booking { group: group_name, until: at(until) }), by)
}

pub fn round(elapsed: Duration, by: Label = "Pat", group_name: Label = "gas") -> Entry {
  entry(elapsed, :round(OnGroup { group: group_name }), by)
}

pub fn end_patrol(elapsed: Duration, by: Label = "Pat", group_name: Label = "gas") -> Entry {
  entry(elapsed, :end_patrol(OnGroup { group: group_name }), by)
}

pub fn pass_patrol(
  elapsed: Duration,
  to: Label = "Kim",
  by: Label = "Pat",
  group_name: Label = "gas",
) -> Entry {
  entry(elapsed, :pass_patrol(Pass { group: group_name, to }), by)
}

pub fn handover(elapsed: Duration, take acknowledged: List<Label>) -> Entry {
  entry(elapsed, :handover(Handover { to: "Ben", acknowledged }))
}

// Returns the platform's register after entries that all have to be accepted.
pub fn after(entries: [Entry]) -> Register { after_on(platform(), entries) }

// Returns the platform's register after entries that may be refused.
pub fn after_trying(entries: [Entry]) -> Register {
  var register = Register.new(platform())
  for logged in entries { _ = register.record(logged) }
  register
}

pub fn after_on(take site: Site, entries: [Entry]) -> Register {
  var register = Register.new(site)
  for logged in entries { expect register.record(logged) is none }
  register
}
