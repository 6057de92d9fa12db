// The report and the look ahead keep their word: what they say will happen is what does.
import ./entries { Entry, Extension, Mistake, Request }
import ./outlook { Length, ahead }
import ./patrols { Patrol }
import ./register { Register }
import ./report { Overdue, Permission, report }
import ./site { Label }
import ./terms { is_cover, is_in_time, is_overdue }

// Returns false if a request is within the terms that the report gives and yet is refused, or is
// outside them and yet is granted.
pub fn report_agrees_with_check(state: Register, by: Label, now: Moment, request: Request) -> Bool
    fails Mistake {
  claim if succeeds { result }

  next = report(state, now).next_overrides.first_where(each => each.device == request.device)
  is_granted = state.check(Entry { at: now, by, event: :override(request) }) is none
  :permitted(terms) = (next else return not is_granted).permission else return not is_granted
  if terms.latest_expiry is some(latest) and request.until > latest { return not is_granted }
  ladder = state.site.authorities
  asked = ladder.find_where(authority => authority.role == request.role) else return false
  needed = ladder.find_where(authority => authority.role == terms.needs) else return false
  is_granted == (request.until > now and asked >= needed)
}

// Returns false if the look ahead says that an extension by the role it names would be granted and
// it's refused, or the other way round.
pub fn outlook_agrees_with_check(
  state: Register,
  by: Label,
  now: Moment,
  length: Length,
  row_index: Size,
  until: Moment,
) -> Bool fails Mistake {
  claim if succeeds { result }

  outlook = ahead(state, now, length)
  row = outlook.falling_due.get(row_index) else return true
  answer = row.extension else return row.why != :expired
  expiry = state.overrides.get(row.device)?.until else return false
  extension = Extension { device: row.device, until, role: row.needs }
  is_granted = state.check(Entry { at: now, by, event: :extend(extension) }) is none
  is_allowed = answer is :permitted(latest) and until <= (latest else until)
  is_granted == (until > now and until > expiry and is_allowed)
}

// `later` is what the register comes to by `then` if things go as a look ahead from `now` assumes.
// Each patrol that was cover has kept to its rounds while it's booked, and nothing else has
// changed.
spec fn goes_as_assumed(state: Register, later: Register, now: Moment, then: Moment) -> Bool {
  identical(later.site, state.site)
    and identical(later.overrides, state.overrides)
    and identical(later.assumed, state.assumed)
    and identical(later.faults, state.faults)
    and identical(later.missed, state.missed)
    and later.patrols.size == state.patrols.size
    and every index, was in state.patrols {
      kept = later.patrols[index]
      if state.site.groups.any(group => is_cover(was, group, now)) {
        kept == Patrol { ..was, last_round: kept.last_round }
          and (then >= was.until or is_in_time(later, kept, then))
      } else {
        kept == was
      }
    }
}

// If things go as assumed, a report from any time in the period has a group as unprotected exactly
// if the look ahead gave it that time or an earlier one.
pub proof fn groups_are_unprotected_as_foreseen(
  state: Register,
  later: Register,
  now: Moment,
  length: Length,
  then: Moment,
) {
  require now <= then <= now + length and goes_as_assumed(state, later, now, then)

  claim if (ahead(state, now, length) succeeds) and (report(later, then) succeeds) {
    every shown in report(later, then).groups {
      (shown.protection == :unprotected) == ahead(state, now, length).short_groups
        .any(row => row.name == shown.name and row.unprotected_from is some(from) and from <= then)
    }
  }
}

// The same goes for each way that an override can be overdue.
pub proof fn overrides_are_overdue_as_foreseen(
  state: Register,
  later: Register,
  now: Moment,
  length: Length,
  then: Moment,
  device: Label,
  why: Overdue,
) {
  require now <= then <= now + length and goes_as_assumed(state, later, now, then)

  claim if (ahead(state, now, length) succeeds) and (report(later, then) succeeds) {
    report(later, then).overrides.any(shown => shown.device == device and shown.overdue.has(why))
      == ahead(state, now, length).falling_due
        .any(row => row.device == device and row.why == why and row.from <= then)
  }

  prove if report(later, then) succeeds {
    report(later, then).overrides.any(shown => shown.device == device and shown.overdue.has(why))
      == is_overdue(state, device, why, then)
  }

  prove if is_overdue(state, device, why, then) { is_overdue(state, device, why, now + length) }
}
