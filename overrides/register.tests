import ./fixtures {
  after, after_trying, at, extend, fault, handover, override, patrol, remove, repair, review,
}

fn short(group: Label, working: Size, minimum: Size) -> Refusal {
  :below_minimum(Shortfall { group, working, minimum })
}

test "a group can go down to its minimum and no further" {
  var register = after([override(0h, "G1", 8h)])
  expect register.record(override(1h, "G2", 8h)) == short("gas", 1, 2)
  expect register.overrides.keys() == ["G1"]
  expect register.refused.map(refused => refused.entry) == [override(1h, "G2", 8h)]
}

test "every group of the device has to spare it" {
  expect after([override(0h, "G4", 8h)]).check(override(1h, "G3", 8h)) == short("intake", 0, 1)
  expect after([override(0h, "G1", 8h)]).check(override(1h, "G3", 8h)) == short("gas", 1, 2)
}

test "an expired override keeps its device out until it's removed" {
  var register = after([override(0h, "F1", 1h)])
  expect register.check(override(900h, "F2", 901h)) == short("fire", 0, 1)
  expect register.check(override(900h, "F1", 901h)) == :already_overridden
  expect register.record(remove(900h, "F1")) is none
  expect register.check(override(900h, "F2", 901h)) is none
}

test "faults are recorded even below the minimum, and block only their own groups" {
  register = after([fault(0h, "F1"), fault(1h, "F2")])
  expect register.check(override(2h, "F1", 8h)) == short("fire", 0, 1)
  expect register.check(override(2h, "G1", 8h)) is none
}

test "a device that's faulty and overridden is out once, and until both are cleared" {
  both = [fault(0h, "F1"), override(1h, "F1", 8h)]
  expect not after(both + [repair(2h, "F1")]).is_working("F1")
  expect not after(both + [remove(2h, "F1")]).is_working("F1")
  expect after(both + [remove(2h, "F1"), repair(2h, "F1")]).is_working("F1")
}

test "a fault that's reported again keeps its first time" {
  expect after([fault(1h, "F1"), fault(2h, "F1")]).faults["F1"].since == at(1h)
}

test "entries that don't fit the register are refused" {
  register = after([])
  expect register.check(remove(1h, "G1")) == :not_overridden
  expect register.check(repair(1h, "G1")) == :not_faulty
  expect register.check(override(1h, "G1", each(0h, 1h))) == :ends_too_soon
}

test "a mistake fails, and changes nothing" {
  before = after([fault(2h, "F1")])
  var register = copy before
  expect register.record(fault(3h, "f2")) fails :unknown_device("f2")
  expect register.record(fault(1h, "F2")) fails :out_of_order
  expect register == before
}

test "an override that's reapplied within the window keeps its age, with the gap" {
  removed = [override(0h, "G1", 8h), remove(2h, "G1")]
  expect after(removed + [override(6h, "G1", 9h)]).overrides["G1"].age(at(7h)) == 7h
  expect after(removed + [override(6h + 1us, "G1", 9h)]).overrides["G1"].since == at(6h + 1us)
  expect after(removed + [override(3h, "G2", 9h)]).overrides["G2"].since == at(3h)
}

test "the age survives a chain of quick removals" {
  register = after([
    override(0h, "G1", 8h),
    remove(1h, "G1"),
    override(5h, "G1", 8h),
    remove(6h, "G1"),
    fault(7h, "G1"),
    repair(8h, "G1"),
    override(10h, "G1", 11h),
  ])

  expect register.overrides["G1"].since == at(0h)
}

test "an override escalates at each limit, until that authority signs" {
  var register = after([override(0h, "G1", 100h)])
  expect not register.overrides["G1"].is_escalated(at(12h - 1us))
  expect register.overrides["G1"].is_escalated(at(12h))
  expect register.record(review(12h, "G1")) == :needs_authority("supervisor")
  expect register.record(review(13h, "G1", "supervisor")) is none
  expect not register.overrides["G1"].is_escalated(at(71h))
  expect register.overrides["G1"].is_escalated(at(72h))
  expect register.check(review(72h, "G1", each("operator", "supervisor")))
    == :needs_authority("manager")
}

test "reapplying takes the authority for the age that's kept" {
  register = after([override(0h, "G1", 11h), remove(11h, "G1")])
  expect register.check(override(12h, "G1", 20h)) == :needs_authority("supervisor")
  expect register.check(override(12h, "G1", 20h, "supervisor")) is none
  expect register.check(override(16h, "G1", 20h)) is none
}

test "an extension moves the expiry and keeps the age, even after it has expired" {
  var register = after([override(0h, "G1", 8h)])
  expect register.overrides["G1"].has_expired(at(8h))
  expect register.record(extend(13h, "G1", 20h)) == :needs_authority("supervisor")
  expect register.record(extend(13h, "G1", 20h, "supervisor")) is none
  expect not register.overrides["G1"].has_expired(at(19h))
  expect register.overrides["G1"].age(at(19h)) == 19h
}

test "an extension needs cover as an override does" {
  register = after([override(0h, "G1", 2h), fault(1h, "G2"), patrol(1h, 6h)])
  expect register.check(extend(2h, "G1", 6h)) is none
  expect register.check(extend(2h, "G1", 7h)) is :cover_ends_first(_)
  expect register.check(extend(3h, "G1", 6h)) == short("gas", 1, 2)
}

test "a junior's review keeps a senior's signature, but a junior's extension doesn't" {
  signed = [override(0h, "G1", 20h, "manager")]
  expect not after(signed + [review(1h, "G1")]).overrides["G1"].is_escalated(at(12h))
  expect after(signed + [extend(1h, "G1", 900h)]).overrides["G1"].is_escalated(at(12h))
}

test "a reviewer's name goes on the override, unless a senior's is there" {
  (role, signer) = each(("operator", "Ann"), ("supervisor", "Ben"), ("manager", "Ben"))
  reviewed = Entry { ..review(1h, "G1", role), by: "Ben" }
  register = after([override(0h, "G1", 20h, "supervisor"), reviewed])
  expect register.overrides["G1"].signature.by == signer
}

test "extensions and reviews that don't fit are turned down" {
  register = after([override(0h, "G1", 8h)])
  expect register.check(each(extend(1h, "G2", 9h), review(1h, "G2"))) == :not_overridden
  expect register.check(extend(1h, "G1", 8h)) == :not_longer
  expect register.check(extend(10h, "G1", 9h)) == :ends_too_soon
  expect register.check(review(1h, "G1", "cook")) fails :unknown_role("cook")
}

test "a handover carries everything over, and notes the overrides that it left out" {
  before = [override(0h, "G1", 8h), override(0h, "F1", 20h), fault(1h, "G4")]
  register = after(before + [handover(12h, ["F1", "G4"])])
  expect register.overrides == after(before).overrides and register.faults == after(before).faults
  expect register.shift == Shift { since: at(12h), from: "Ann", lead: "Ben" }
  expect register.missed.keys() == ["G1"]
  expect register.check(handover(13h, ["G9"])) fails :unknown_device("G9")
}

test "an override that a handover left out is noted until someone deals with it" {
  missed = [override(0h, "G1", 8h), handover(1h, [])]
  remedy = each(review(2h, "G1"), extend(2h, "G1", 9h), remove(2h, "G1"), handover(2h, ["G1"]))
  expect after(missed + [remedy]).missed.is_empty()
  expect after(missed + [fault(2h, "G1")]).missed.has("G1")
}

test "a device that the site doesn't have isn't said to be working" {
  expect not after([fault(0h, "F1")]).is_working("f1")
}

test "a refused override takes its device out of all its groups, whatever the cause" {
  (until, faulty) = each((0h, "F1"), (8h, "G4"))
  register = after_trying([fault(0h, faulty), override(1h, "G3", until), repair(2h, faulty)])
  expect register.refused.size == 1 and not register.is_working("G3")
  expect register.check(override(3h, "G1", 8h)) == short("gas", 1, 2)
  expect register.check(override(3h, "G4", 8h)) == short("intake", 0, 1)
}

test "a refused override can't be extended or reviewed, and a handover leaves it alone" {
  register = after_trying([override(1h, "G1", 0h), handover(2h, each([], ["G1"]))])
  expect register.check(each(extend(3h, "G1", 9h), review(3h, "G1"))) == :not_overridden
  expect register.missed.is_empty() and not register.is_working("G1")
}

test "a refused request for a device that's overridden adds nothing to remove" {
  register = after_trying([override(0h, "G1", 8h), override(1h, "G1", 9h), remove(2h, "G1")])
  expect register.is_working("G1") and register.check(remove(3h, "G1")) == :not_overridden
}

test "a refused override keeps its age once the window has passed, until it's removed" {
  refused = [override(0h, "G1", 8h), remove(1h, "G1"), override(5h, "G1", 0h)]
  expect after_trying(refused).check(override(20h, "G1", 30h)) == :needs_authority("supervisor")
  removed = after_trying(refused + [remove(20h, "G1")])
  expect removed.check(override(24h, "G1", 30h)) == :needs_authority("supervisor")
  expect removed.check(override(24h + 1us, "G1", 30h)) is none
}

test "an extension or a review of no override is assumed on, with the age that a request would have" {
  (elapsed, since) = each((5h, 0h), (5h + 1us, 5h + 1us))
  stray = Entry { ..each(extend(elapsed, "G1", 0h), review(elapsed, "G1")), by: "Ben" }
  register = after_trying([override(0h, "G1", 8h), remove(1h, "G1"), stray])
  expect register.assumed["G1"] == Assumed { since: at(since), asked_by: "Ben", reason: "" }
}

test "an extension or a review leaves a refused override's row as it was" {
  refused = [override(1h, "G1", 0h)]
  stray = Entry { ..each(extend(9h, "G1", 20h), review(9h, "G1")), by: "Ben" }
  expect after_trying(refused + [stray]).assumed == after_trying(refused).assumed
}
