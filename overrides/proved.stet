// Rules that take more than one call to state.
import ./entries { Entry, Mistake, OnDevice, Request }
import ./register { Register }
import ./report { Permission, report }
import ./site { Label }

// Removes an override and asks for it again, and returns false if that quickly reset its age.
pub fn reapplying_keeps_age(
  take state: Register,
  by: Label,
  removed_at: Moment,
  reapplied_at: Moment,
  request: Request,
) -> Bool fails Mistake {
  claim if succeeds { result }

  if reapplied_at - removed_at > state.site.reapply_window { return true }
  since = state.overrides.get(request.device)?.since else return true
  _ = state.record(Entry {
    at: removed_at,
    by,
    event: :remove(OnDevice { device: request.device }),
  })

  if state.record(Entry { at: reapplied_at, by, event: :override(request) }) is not none {
    return true
  }

  state.overrides[request.device].since == since
}

// Returns false if a request is within the terms that the report gives and yet is refused, or is
// outside them and yet is granted.
pub fn report_agrees_with_check(state: Register, by: Label, now: Moment, request: Request) -> Bool
    fails Mistake {
  claim if succeeds { result }

  next = report(state, now).next_overrides.first_where(each => each.device == request.device)
  is_granted = state.check(Entry { at: now, by, event: :override(request) }) is none
  :permitted(terms) = (next else return not is_granted).permission else return not is_granted
  if terms.latest_expiry is some(latest) and request.until > latest { return not is_granted }
  ladder = state.site.authorities
  asked = ladder.find_where(authority => authority.role == request.role) else return false
  needed = ladder.find_where(authority => authority.role == terms.needs) else return false
  is_granted == (request.until > now and asked >= needed)
}
