// Tries what the look ahead said against what then happens, on random logs.
import random
import ./fixtures { at, extend, round }
import ./outlook { Outlook }
import ./random_logs { any_register, periods_up_to_a_shift, pick }
import ./report { Report }

// Expects the report to show just what the outlook gave for that time or an earlier one.
fn expect_as_foreseen(shown: Report, outlook: Outlook) {
  for group in shown.groups {
    expect (group.protection == :unprotected) == outlook.short_groups.any(
      row => row.name == group.name and row.unprotected_from is some(from) and from <= shown.at
    )
  }

  due = outlook.falling_due.filter(row => row.from <= shown.at)
  expect due.size == shown.overrides.sum(row => row.overdue.size)
  for row in shown.overrides {
    expect row.overdue.all(why => due.any(each => each.device == row.device and each.why == why))
  }
}

test "if the rounds are kept, the register comes to just what the look ahead said" (seed: u32) {
  set_time_limit(120s)
  var rng = random.new(seed)
  (start, elapsed) = any_register(edit rng)
  outlook = ahead(start, at(elapsed), pick(edit rng, periods_up_to_a_shift))
  keeping = report(start, outlook.now).patrols
    .filter(row => not row.is_round_late and not row.patrol.is_in_doubt)
    .map(row => row.patrol)

  // It looks every half hour, and on both sides of each time that was given.
  given = outlook.falling_due.map(row => row.from)
    + outlook.short_groups.filter_map(row => row.unprotected_from)
  times = List.filled_by(25, n => outlook.now + 30m * n)
    + given.flat_map(from => [from - 1us, from])
    + [outlook.end]

  var state = copy start
  for time in times.filter(each => outlook.now <= each <= outlook.end).sorted() {
    for walked in keeping.filter(each => time < each.until) {
      expect state.record(round(time - at(0s), walked.by, walked.group)) is none
    }

    expect_as_foreseen(report(state, time), outlook)
  }
}

test "an extension by the role named is granted just as the look ahead said" (seed: u32) {
  set_time_limit(120s)
  var rng = random.new(seed)
  (state, elapsed) = any_register(edit rng)
  now = at(elapsed)
  for row in ahead(state, now, pick(edit rng, [12h, 100h])).falling_due {
    answer = row.extension else continue
    expiry = state.overrides[row.device].until
    for edge in [now, expiry, now + 900h] + state.patrols.map(walked => walked.until) {
      for until in [edge, edge + 1us] {
        verdict = state.check(extend(elapsed, row.device, until - at(0s), row.needs))
        is_allowed = answer is :permitted(latest) and until <= (latest else until)
        expect (verdict is none) == (until > now and until > expiry and is_allowed)
        if answer is :refused(reason) and until == max(now, expiry) + 1us {
          expect verdict == reason
        }
      }
    }
  }
}
