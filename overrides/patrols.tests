import ./entries { Booking, Entry, Refusal, Shortfall, Whereabouts }
import ./fixtures {
  after, after_on, after_trying, at, end_patrol, fault, handover, override, pass_patrol, patrol,
  round, twice_patrolled_platform,
}

// Asks for G2 while G1 is faulty, which the gas group can spare only with cover.
fn ask(entries: [Entry], elapsed: Duration, until: Duration) -> Refusal? {
  after([fault(0h, "G1")] + entries).check(override(elapsed, "G2", until))
}

fn uncovered() -> Refusal {
  :below_minimum(Shortfall { group: "gas", working: 1, minimum: 2 })
}

test "a patrol has to be booked until the override expires" {
  expect ask([patrol(0h, 8h)], 0h, 8h) is none
  expect ask([patrol(0h, 8h)], 0h, 8h + 1us)
    == :cover_ends_first(Booking { group: "gas", until: at(8h) })
}

test "a patrol isn't cover while its round is late" {
  expect ask([patrol(0h, 8h)], 1h, 8h) is none
  expect ask([patrol(0h, 8h)], 1h + 1us, 8h) == uncovered()
  expect ask([patrol(0h, 8h), round(3h)], 4h, 8h) is none
}

test "a patrol isn't cover once it has ended" {
  expect ask([patrol(0h, 30m)], 30m, 8h) == uncovered()
  expect ask([patrol(0h, 8h), end_patrol(1m)], 1m, 8h) == uncovered()
}

test "each person's patrol stands by itself" {
  both = [patrol(0h, 8h), patrol(0h, 4h, "Sam")]
  expect ask(both, 0h, 8h) is none
  expect ask(both + [end_patrol(0h, "Sam")], 0h, 8h) is none
  expect ask(both + [round(2h, "Sam")], 2h, 8h) is :cover_ends_first(_)
}

test "a new booking replaces that person's old one" {
  expect ask([patrol(0h, 8h), patrol(0h, 2h)], 0h, 8h) is :cover_ends_first(_)
}

test "what a person logs for one group leaves their patrol of another alone" {
  booked = [patrol(0h, 8h), patrol(0h, 6h, group_name: "intake")]
  next = each(
    patrol(1h, 2h, group_name: "intake"),
    round(1h, group_name: "intake"),
    end_patrol(1h, group_name: "intake"),
  )

  register = after_on(twice_patrolled_platform(), booked + [next])
  expect register.patrols.filter(kept => kept.group == "gas")
    == [Patrol { group: "gas", by: "Pat", until: at(8h), last_round: at(0h) }]
}

test "a patrol can't stand in for more than its terms allow" {
  expect ask([fault(0h, "G3"), patrol(0h, 8h)], 0h, 8h)
    == :below_patrol_minimum(Shortfall { group: "gas", working: 0, minimum: 1 })
}

test "a patrol covers only its own group" {
  register = after([fault(0h, "G4"), patrol(0h, 8h)])
  expect register.check(override(0h, "G3", 8h))
    == :below_minimum(Shortfall { group: "intake", working: 0, minimum: 1 })
}

test "a doubt lasts until that patrol's own next round or booking" {
  doubted = [fault(0h, "G1"), patrol(0h, 8h), end_patrol(1m, each("Sam", "pat"))]
  asking = override(3m, "G2", 8h)
  idle = each(round(2m, "Sam"), patrol(2m, 2m), handover(2m, []))
  expect after_trying(doubted + [idle]).check(asking) == uncovered()
  expect after_trying(doubted + [each(round(2m), patrol(2m, 8h))]).check(asking) is none
}

test "of other people's entries, only a refused end or pass of a patrol on that group casts doubt" {
  stray = each(
    round(1m, "Sam"),
    patrol(1m, 1m, "Sam"),
    end_patrol(1m, "Sam", "intake"),
    pass_patrol(1m, by: "Sam", group_name: "intake"),
  )

  register = after_trying([fault(0h, "G1"), patrol(0h, 8h), stray])
  expect register.refused.size == 1 and register.check(override(2m, "G2", 8h)) is none
}

test "patrol entries that don't fit are turned down" {
  register = after([patrol(0h, 2h)])
  expect register.check(patrol(1h, 8h, group_name: "fire")) == :patrols_not_accepted
  expect register.check(patrol(1h, 1h)) == :ends_too_soon
  expect register.check(each(round(2h), round(1h, "Sam"), end_patrol(1h, "Sam"))) == :no_such_patrol
  expect register.check(patrol(1h, 8h, group_name: "smoke")) fails :unknown_group("smoke")
}

test "a booking keeps its person out of other areas, even if it's late or in doubt" {
  var register = after_on(twice_patrolled_platform(each("quarters", "Deck")), [patrol(0h, 8h)])
  if each(false, true) {
    expect register.record(end_patrol(0h, "Sam")) == :no_such_patrol
  }

  expect register.check(patrol(each(0h, 8h - 1us), 9h, group_name: "intake"))
    == :patrolling_elsewhere("deck")
  expect register.check(patrol(8h, 9h, group_name: "intake")) is none
  expect register.check(patrol(1h, 9h, "Sam", "intake")) is none
  expect register.record(end_patrol(1h)) is none
  expect register.check(patrol(1h, 9h, group_name: "intake")) is none
}

test "being in another area is the last reason that's given for refusing a patrol" {
  register = after_on(twice_patrolled_platform("quarters"), [patrol(0h, 8h, group_name: "intake")])
  expect register.check(patrol(1h, 8h, group_name: "fire")) == :patrols_not_accepted
  expect register.check(patrol(1h, 1h)) == :ends_too_soon
  expect register.check(patrol(1h, 8h)) == :patrolling_elsewhere("quarters")
}

test "being refused a second area puts that person's patrols in doubt, and nobody else's" {
  booked = [fault(0h, "G1"), patrol(0h, 8h), patrol(0h, 4h, "Sam")]
  var register = after_on(twice_patrolled_platform("quarters"), booked)
  expect register.record(patrol(1m, 8h, group_name: "intake")) == :patrolling_elsewhere("deck")
  expect register.check(override(2m, "G2", 8h))
    == :cover_ends_first(Booking { group: "gas", until: at(4h) })

  expect register.record(each(round(3m), patrol(3m, 8h))) is none
  expect register.check(override(4m, "G2", 8h)) is none
}

test "an entry for another area that's refused for any other reason casts no doubt" {
  var register = after_on(twice_patrolled_platform("quarters"), [patrol(0h, 8h, "Pat", "intake")])
  stray = each(patrol(1m, 1m), patrol(1m, 8h, group_name: "fire"), round(1m), end_patrol(1m))
  expect register.record(stray) is not none and not register.patrols[0].is_in_doubt
}

test "a patrol that's passed on keeps its end, its last round and its place" {
  booked = [patrol(0h, 8h), patrol(0h, 6h, "Pat", "intake"), patrol(0h, 4h, "Sam"), round(10m)]
  var expected = copy after_on(twice_patrolled_platform(), booked).patrols
  expected[0].by = "Kim"
  expect after_on(twice_patrolled_platform(), booked + [pass_patrol(30m)]).patrols == expected
}

test "a patrol that's passed on is the relief's own, and no longer the first person's" {
  register = after([patrol(0h, 8h), pass_patrol(1m)])
  expect register.check(each(round(2m), end_patrol(2m), pass_patrol(2m, "Sam"))) == :no_such_patrol
  expect register.check(each(round(2m, "Kim"), end_patrol(2m, "Kim"))) is none
  expect register.check(pass_patrol(2m, each("Sam", "Pat"), by: "Kim")) is none
  expect ask([patrol(0h, 8h), pass_patrol(1m), patrol(2m, 2h, "Kim")], 2m, 8h)
    == :cover_ends_first(Booking { group: "gas", until: at(2h) })
}

test "a patrol that's late or in doubt stays so when it's passed on, until the relief renews it" {
  late: List<Entry> = [patrol(0h, 8h)]
  doubted: List<Entry> = [patrol(2h, 8h), end_patrol(2h, "Sam")]
  passed = each(late, doubted) + [fault(2h, "G1"), pass_patrol(2h)]
  asking = override(2h, "G2", 8h)
  expect after_trying(passed).patrols.map(kept => kept.by) == ["Kim"]
  expect after_trying(passed + [each(round(2h), handover(2h, []))]).check(asking) == uncovered()
  expect after_trying(passed + [each(round(2h, "Kim"), patrol(2h, 8h, "Kim"))]).check(asking)
    is none
}

test "a pass needs a patrol to give, and a relief who has none of that group" {
  var register = after([patrol(0h, 8h), patrol(0h, 4h, "Kim")])
  if each(false, true) {
    expect register.record(end_patrol(0h, "Sam")) == :no_such_patrol
  }

  expect register.check(each(pass_patrol(8h), pass_patrol(0h, each("Kim", "Sam"), by: "Sam")))
    == :no_such_patrol
  expect register.check(pass_patrol(0h, group_name: "fire")) == :no_such_patrol
  expect register.check(pass_patrol(each(0h, 4h - 1us))) == :relief_already_patrols("Kim")
  expect register.check(pass_patrol(0h, "Pat")) == :relief_already_patrols("Pat")
  expect register.check(pass_patrol(each(4h, 8h - 1us))) is none
  expect register.check(pass_patrol(0h, group_name: "smoke")) fails :unknown_group("smoke")
}

test "a patrol can't be passed to someone who's booked in another area" {
  booked = [patrol(0h, 8h), patrol(0h, 6h, "Kim", "intake")]
  var register = after_on(twice_patrolled_platform("quarters"), booked)
  if each(false, true) {
    expect register.record(end_patrol(0h, "Sam", "intake")) == :no_such_patrol
  }

  expect register.check(pass_patrol(each(0h, 6h - 1us)))
    == :relief_elsewhere(Whereabouts { person: "Kim", area: "quarters" })
  expect register.check(pass_patrol(0h, by: "Sam")) == :no_such_patrol
  expect after_on(twice_patrolled_platform(), booked).check(pass_patrol(0h)) is none

  // Once that booking has run out, the pass keeps Kim in this area and frees Pat.
  expect register.record(pass_patrol(6h)) is none
  expect register.check(patrol(6h, 9h, "Kim", "intake")) == :patrolling_elsewhere("deck")
  expect register.check(patrol(6h, 9h, "Pat", "intake")) is none
}

test "a refused pass puts each patrol of that group in doubt, and no other" {
  (intake_area, walker, refused) = each(
    ("deck", "Pat", pass_patrol(1m, by: "pat")),
    ("deck", "Pat", pass_patrol(1m, each("Pat", "Sam"))),
    ("quarters", "Kim", pass_patrol(1m)),
  )

  booked = [patrol(0h, 8h), patrol(0h, 8h, "Sam"), patrol(0h, 8h, walker, "intake")]
  var register = after_on(twice_patrolled_platform(intake_area), booked)
  expect register.record(refused) is not none
  expect register.patrols.map(kept => (kept.by, kept.is_in_doubt))
    == [("Pat", true), ("Sam", true), (walker, false)]
}
