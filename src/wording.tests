import overrides {
  Booking, Extension, FaultReport, Handover, OnDevice, OnGroup, Pass, Request, Review, Shortfall,
  Whereabouts,
}

const noon = Moment.epoch() + 12h

test "each refusal says what's wrong" {
  short = Shortfall { group: "gas", working: 1, minimum: 2 }
  expect refusal(:already_overridden) == "it's already overridden"
  expect refusal(:not_overridden) == "it isn't overridden"
  expect refusal(:not_faulty) == "it has no fault"
  expect refusal(:ends_too_soon) == "it would already have ended"
  expect refusal(:not_longer) == "that's no later than it already expires"
  expect refusal(:needs_authority("OIM")) == "at its age it needs OIM"
  expect refusal(:below_minimum(short))
    == "gas would have 1 working, needs 2, and has no valid cover"
  expect refusal(:below_patrol_minimum(short))
    == "gas would have 1 working, and needs 2 even with a patrol"
  expect refusal(:cover_ends_first(Booking { group: "gas", until: noon }))
    == "the cover for gas ends first, at 1970-01-01 12:00Z"
  expect refusal(:patrols_not_accepted) == "that group doesn't accept patrols"
  expect refusal(:patrolling_elsewhere("Galley")) == "they're patrolling Galley"
  expect refusal(:no_such_patrol) == "they have no patrol booked there"
  expect refusal(:relief_already_patrols("Kim")) == "Kim already patrols that group"
  expect refusal(:relief_elsewhere(Whereabouts { person: "Kim", area: "Galley" }))
    == "Kim is patrolling Galley"
}

test event {
  :override(Request { device: "G1", until: noon, role: "OIM", reason: "test" }) => "override G1"
  :extend(Extension { device: "G1", until: noon, role: "OIM" }) => "extend G1"
  :review(Review { device: "G1", role: "OIM" })                 => "review G1"
  :remove(OnDevice { device: "G1" })                            => "remove G1"
  :fault(FaultReport { device: "G1", reason: "drift" })         => "fault G1"
  :repair(OnDevice { device: "G1" })                            => "repair G1"
  :patrol(Booking { group: "gas", until: noon })                => "patrol gas"
  :round(OnGroup { group: "gas" })                              => "round gas"
  :end_patrol(OnGroup { group: "gas" })                         => "end_patrol gas"
  :pass_patrol(Pass { group: "gas", to: "Kim" })                => "pass_patrol gas"
  :handover(Handover { to: "Ben", acknowledged: [] })           => "handover to Ben"
}

test remark {
  "no signal"      => "no signal"
  "no\r\nsignal"   => "no  signal"
  "no\u{a0}signal" => "no\u{a0}signal"
  "\u{a0}\u{200b}" => "(none given)"
  "\u{7}"          => "(none given)"
}
