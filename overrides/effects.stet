// What recording an entry does to a register, which `Register.record` claims. Each rule compares
// the register before the entry with the one after it, and calls nothing of the code that it
// judges.
import ./entries { Entry, Extension, Request, Review }
import ./patrols { Patrol }
import ./register { Assumed, Fault, Override, Register, Removal, Shift }
import ./site { Label }
import ./terms {
  attends_to, casts_doubt, has_no_new_override, implies_override, is_allowed_at, is_own_entry,
  is_protected, is_signed_as, may_sign_as, on_since, removes, repairs,
}

// **A refused entry.**

// A refused override is assumed to be on, unless the device has a granted one. So is one that's
// extended or reviewed when the device has none, granted or refused.
pub spec fn assumes_overrides(before: Register, after: Register, entry: Entry) -> Bool {
  every device: Label {
    since = age_counts_from(before, device, entry.at)
    after.assumed.get(device)
      == if entry.event is :override(request)
          and request.device == device
          and not before.overrides.has(device) {
            Assumed { since, asked_by: entry.by, reason: request.reason }
          } else if implies_override(entry.event, device) and on_since(before, device) is none {
            Assumed { since, asked_by: entry.by, reason: "" }
          } else {
            before.assumed.get(device)
          }
  }
}

// An override keeps the age of one that's on the device, or that was removed within the window.
spec fn age_counts_from(before: Register, device: Label, now: Moment) -> Moment {
  if on_since(before, device) is some(since) { return since }
  last = before.removals.get(device) else return now
  if now - last.at <= before.site.reapply_window { last.since } else { now }
}

// The patrols that the entry casts doubt on are in doubt, and all are otherwise as they were.
pub spec fn doubts_patrols(before: Register, after: Register, entry: Entry) -> Bool {
  after.patrols.size == before.patrols.size and every index, was in before.patrols {
    after.patrols[index]
      == Patrol { ..was, is_in_doubt: was.is_in_doubt or casts_doubt(before, entry, was) }
  }
}

// **An accepted entry.**

pub spec fn takes_effect(before: Register, after: Register, entry: Entry) -> Bool {
  changes_own_override(before, after, entry)
    and keeps_senior_signature(before, after, entry)
    and leaves_other_overrides(before, after, entry)
    and changes_own_patrol(before, after, entry)
    and leaves_other_patrols(before, after, entry)
    and changes_faults(before, after, entry)
    and changes_shift(before, after, entry)
}

// It grants, extends, reviews or removes the override of the device that it names.
pub spec fn changes_own_override(before: Register, after: Register, entry: Entry) -> Bool {
  match entry.event {
    :override(request) => is_granted(before, after, entry, request)
    :extend(extension) => is_extended(before, after, entry, extension)
    :review(review) => is_reviewed(before, after, review)
    :remove(removal) => is_removed(before, after, entry, removal.device)
    else => true
  }
}

// What's granted is what was asked for, under the name and role of whoever signed.
spec fn is_granted(before: Register, after: Register, entry: Entry, request: Request) -> Bool {
  granted = after.overrides.get(request.device) else return false
  granted.since == age_counts_from(before, request.device, entry.at)
    and granted.until == request.until
    and granted.reason == request.reason
    and granted.signature.by == entry.by
    and granted.signature.authority.role == request.role
}

// An extension replaces the expiry and the signature, and keeps the age and the reason.
spec fn is_extended(before: Register, after: Register, entry: Entry, extension: Extension) -> Bool {
  was = before.overrides.get(extension.device) else return false
  extended = after.overrides.get(extension.device) else return false
  extended == Override { ..was, until: extension.until, signature: extended.signature }
    and extended.signature.by == entry.by
    and extended.signature.authority.role == extension.role
}

// A review changes nothing but the signature.
spec fn is_reviewed(before: Register, after: Register, review: Review) -> Bool {
  was = before.overrides.get(review.device) else return false
  reviewed = after.overrides.get(review.device) else return false
  reviewed == Override { ..was, signature: reviewed.signature }
}

// A removal takes the override off, granted or refused, and remembers when its age started.
spec fn is_removed(before: Register, after: Register, entry: Entry, device: Label) -> Bool {
  since = on_since(before, device) else return false
  on_since(after, device) is none and after.removals.get(device) == Removal { at: entry.at, since }
}

// After a review, the signature is in the reviewer's name and role, unless the old one was good for
// longer and stays whole.
pub spec fn keeps_senior_signature(before: Register, after: Register, entry: Entry) -> Bool {
  :review(review) = entry.event else return true
  was = before.overrides.get(review.device)?.signature else return false
  signed = after.overrides.get(review.device)?.signature else return false
  was_more_senior = any age: Duration {
    is_allowed_at(was.authority, age) and not may_sign_as(after.site, review.role, age)
  }

  if was_more_senior {
    signed == was
  } else {
    signed.by == entry.by
      and signed.authority.role == review.role
      and after.site.authorities.has(signed.authority)
  }
}

// No other override changes, and nothing but the next removal disturbs the memory of the last.
pub spec fn leaves_other_overrides(before: Register, after: Register, entry: Entry) -> Bool {
  every device: Label {
    is_as_it_was = after.overrides.get(device) == before.overrides.get(device)
      and after.assumed.get(device) == before.assumed.get(device)
    removes(entry.event, device)
      or (after.removals.get(device) == before.removals.get(device)
        and (implies_override(entry.event, device) or is_as_it_was))
  }
}

// A handover starts a shift, and marks exactly the overrides that it doesn't acknowledge. The shift
// and the marks then stay, until an override's own review, extension or removal.
pub spec fn changes_shift(before: Register, after: Register, entry: Entry) -> Bool {
  if entry.event is :handover(handover) {
    after.shift == Shift { since: entry.at, from: entry.by, lead: handover.to }
      and every device: Label {
        after.missed.has(device)
          == (after.overrides.has(device) and not handover.acknowledged.has(device))
      }
  } else {
    after.shift == before.shift and every device: Label {
      after.missed.has(device)
        == (before.missed.has(device) and not attends_to(entry.event, device))
    }
  }
}

// Only a fault's own entry makes or changes one, and only a repair clears it.
pub spec fn changes_faults(before: Register, after: Register, entry: Entry) -> Bool {
  every device: Label {
    was = before.faults.get(device)
    after.faults.get(device)
      == if entry.event is :fault(report) and report.device == device {
        Fault { since: was?.since else entry.at, reason: report.reason }
      } else if repairs(entry.event, device) {
        none
      } else {
        was
      }
  }
}

// Only a patrol's own entries can book it, log its round, clear its doubt, pass it on or end it.
pub spec fn leaves_other_patrols(before: Register, after: Register, entry: Entry) -> Bool {
  after.patrols.all(patrol => before.patrols.has(patrol) or comes_from(before, entry, patrol))
    and every was in before.patrols {
      if entry.at < was.until and not is_own_entry(entry, was) { after.patrols.has(was) }
    }
}

// The entry books the patrol, logs its round, or passes it to whoever has it now.
spec fn comes_from(before: Register, entry: Entry, patrol: Patrol) -> Bool {
  is_renewed = is_own_entry(entry, patrol) and patrol.last_round == entry.at
  match entry.event {
    :patrol(booking) => is_renewed and patrol.until == booking.until
    :round(_) => is_renewed
      and before.patrols.any(
        was => is_own_entry(entry, was) and entry.at < was.until and was.until == patrol.until
      )
    :pass_patrol(pass) => before.patrols.any(
      was => is_own_entry(entry, was) and patrol == Patrol { ..was, by: pass.to }
    )
    else => false
  }
}

// A booking takes the place of that person's old one, and a round is logged on it. Either ends any
// doubt. A pass changes who has that one patrol, and all that are still booked keep their order.
pub spec fn changes_own_patrol(before: Register, after: Register, entry: Entry) -> Bool {
  match entry.event {
    :patrol(booking) => after.patrols.any(patrol => is_own_entry(entry, patrol))
      and every patrol in after.patrols {
        if is_own_entry(entry, patrol) {
          patrol.until == booking.until and patrol.last_round == entry.at and not patrol.is_in_doubt
        }
      }
    :round(_) => every was in before.patrols {
      if entry.at < was.until and is_own_entry(entry, was) {
        after.patrols.has(Patrol { ..was, last_round: entry.at, is_in_doubt: false })
      }
    }
    :end_patrol(_) =>
      not after.patrols.any(patrol => entry.at < patrol.until and is_own_entry(entry, patrol))
    :pass_patrol(pass) => {
      booked = before.patrols.filter(was => entry.at < was.until)
      after.patrols.size == booked.size and every index, was in booked {
        after.patrols[index]
          == if is_own_entry(entry, was) { Patrol { ..was, by: pass.to } } else { was }
      }
    }
    else => true
  }
}

// **The harm that must never happen.**

// Once an override is granted or extended, each group of its device is protected until it expires.
pub spec fn protects_until_expiry(after: Register, entry: Entry) -> Bool {
  match entry.event {
    :override(request) => has_protected_groups(after, request.device, entry.at, request.until)
    :extend(extension) => has_protected_groups(after, extension.device, entry.at, extension.until)
    else => true
  }
}

spec fn has_protected_groups(state: Register, device: Label, now: Moment, until: Moment) -> Bool {
  every group in state.site.groups {
    if group.devices.has(device) { is_protected(state, group, none, now, until) }
  }
}

// No entry of any kind puts a new override on a group that's then unprotected.
pub spec fn overrides_no_unprotected_group(before: Register, after: Register, now: Moment) -> Bool {
  every group in after.site.groups {
    is_protected(after, group, none, now, now) or has_no_new_override(before, after, group)
  }
}

// No request for an override takes protection away from any group on the site, except that one
// which is refused and newly assumed to be on may do so in its device's own groups.
pub spec fn request_keeps_protection(before: Register, after: Register, entry: Entry) -> Bool {
  :override(request) = entry.event else return true
  is_newly_assumed = after.assumed.has(request.device) and not before.assumed.has(request.device)
  every group in after.site.groups {
    if is_protected(before, group, none, entry.at, entry.at) {
      is_protected(after, group, none, entry.at, entry.at)
        or (is_newly_assumed and group.devices.has(request.device))
    }
  }
}

// An override appears or changes only by an entry for its device, whose role is one of the site's
// and may sign at the override's age.
pub spec fn signs_within_authority(before: Register, after: Register, entry: Entry) -> Bool {
  every device, override in after.overrides {
    before.overrides.get(device) == override or match entry.event {
      :override(Request { role, .. })
        | :extend(Extension { role, .. })
        | :review(Review { role, .. }) =>
          implies_override(entry.event, device) and is_signed_as(after, override, role, entry.at)
      else => false
    }
  }
}
