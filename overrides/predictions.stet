// The report and the look ahead keep their word: what they say will happen is what does.
import ./entries { Entry, Extension, Request }
import ./outlook { FallingDue, Length, ahead }
import ./patrols { Patrol }
import ./register { Register }
import ./report { Overdue, is_by, report }
import ./site { Label, Site }
import ./terms { is_cover, is_in_time, is_overdue }

// A request is granted exactly when it's within the terms that the report gives for its device.
pub proof fn report_agrees_with_check(state: Register, by: Label, now: Moment, request: Request) {
  spec entry = Entry { at: now, by, event: :override(request) }

  claim if (report(state, now) succeeds) and (state.check(entry) succeeds) {
    next = report(state, now).next_overrides.first_where(each => each.device == request.device)
    (state.check(entry) is none)
      == (next?.permission is some(:permitted(terms))
        and request.until > now
        and is_by(request.until, terms.latest_expiry)
        and is_listed_from(state.site, request.role, terms.needs))
  }
}

// The role is that one, or is after it on the site's list.
spec fn is_listed_from(site: Site, role: Label, first: Label) -> Bool {
  rank = site.authorities.find_where(authority => authority.role == role) else return false
  needed = site.authorities.find_where(authority => authority.role == first) else return false
  rank >= needed
}

// Each expiry in the look ahead says whether it could be extended. An extension by the role that's
// named is granted exactly when it's to a later time that this answer allows.
pub proof fn outlook_agrees_with_check(
  state: Register,
  by: Label,
  now: Moment,
  length: Length,
  row: FallingDue,
  until: Moment,
) {
  spec extension = Extension { device: row.device, until, role: row.needs }
  spec entry = Entry { at: now, by, event: :extend(extension) }

  claim if (ahead(state, now, length) succeeds)
      and ahead(state, now, length).falling_due.has(row)
      and (row.why == :expired or row.extension is not none) {
    row.extension is some(answer)
      and state.overrides.get(row.device) is some(override)
      and if state.check(entry) succeeds {
        (state.check(entry) is none)
          == (until > now
            and until > override.until
            and answer is :permitted(latest)
            and is_by(until, latest))
      }
  }
}

// `later` is what the register comes to by `then` if things go as a look ahead from `now` assumes.
// Each patrol that was cover has kept to its rounds while it's booked, and nothing else has
// changed.
spec fn goes_as_assumed(state: Register, later: Register, now: Moment, then: Moment) -> Bool {
  identical(later.site, state.site)
    and identical(later.overrides, state.overrides)
    and identical(later.assumed, state.assumed)
    and identical(later.faults, state.faults)
    and identical(later.missed, state.missed)
    and later.patrols.size == state.patrols.size
    and every index, was in state.patrols {
      kept = later.patrols[index]
      if state.site.groups.any(group => is_cover(was, group, now)) {
        kept == Patrol { ..was, last_round: kept.last_round }
          and (then >= was.until or is_in_time(later, kept, then))
      } else {
        kept == was
      }
    }
}

// If things go as assumed, a report from any time in the period has a group as unprotected exactly
// if the look ahead gave it that time or an earlier one.
pub proof fn groups_are_unprotected_as_foreseen(
  state: Register,
  later: Register,
  now: Moment,
  length: Length,
  then: Moment,
) {
  require now <= then <= now + length and goes_as_assumed(state, later, now, then)

  claim if (ahead(state, now, length) succeeds) and (report(later, then) succeeds) {
    every shown in report(later, then).groups {
      (shown.protection == :unprotected) == ahead(state, now, length).short_groups
        .any(row => row.name == shown.name and row.unprotected_from is some(from) and from <= then)
    }
  }
}

// The same goes for each way that an override can be overdue.
pub proof fn overrides_are_overdue_as_foreseen(
  state: Register,
  later: Register,
  now: Moment,
  length: Length,
  then: Moment,
  device: Label,
  why: Overdue,
) {
  require now <= then <= now + length and goes_as_assumed(state, later, now, then)

  claim if (ahead(state, now, length) succeeds) and (report(later, then) succeeds) {
    report(later, then).overrides.any(shown => shown.device == device and shown.overdue.has(why))
      == ahead(state, now, length).falling_due
        .any(row => row.device == device and row.why == why and row.from <= then)
  }

  prove if report(later, then) succeeds {
    report(later, then).overrides.any(shown => shown.device == device and shown.overdue.has(why))
      == is_overdue(state, device, why, then)
  }

  prove if is_overdue(state, device, why, then) { is_overdue(state, device, why, now + length) }
}
