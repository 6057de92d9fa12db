// Puts times and the library's answers into words.
import overrides { Event, Extendable, Overdue, Permission, Protection, Refusal }
import time

// Shows a time in UTC, with its seconds only if it has any.
pub fn moment(at: Moment) -> Text {
  clock = time.time_of_day(at)
  seconds = if clock.second == 0 { "" } else { ":{clock.second.zero_pad(2)}" }
  "{time.date(at)} {clock.hour.zero_pad(2)}:{clock.minute.zero_pad(2)}{seconds}Z"
}

pub fn moment_or_now(at: Moment, now: Moment) -> Text {
  if at <= now { "now" } else { moment(at) }
}

// Shows whole hours and minutes, since the limits on authority are usually given in hours.
pub fn age(elapsed: Duration) -> Text {
  minutes = elapsed / 1m
  "{minutes / 60}h{(minutes % 60).zero_pad(2)}m"
}

// Shows a name in a list that's separated by commas, so that no part of it reads as another name.
pub fn listed(name: Str) -> Text {
  if name.has(',') or name.has('"') { `"` + name.replace(`"`, `""`) + `"` } else { name }
}

// Shows a reason on one line, so that it can't forge a line of the register.
pub fn remark(typed: Str) -> Text {
  var shown = ""
  for c in typed.chars {
    shown.push_char(if c.is_unsafe_to_print() { ' ' } else { c })
  }

  if shown.is_blank() { "(none given)" } else { shown }
}

pub fn refusal(reason: Refusal) -> Text {
  match reason {
    :already_overridden => "it's already overridden"
    :not_overridden => "it isn't overridden"
    :not_faulty => "it has no fault"
    :ends_too_soon => "it would already have ended"
    :not_longer => "that's no later than it already expires"
    :needs_authority(role) => "at its age it needs {role}"
    :below_minimum(short) => "{short.group} would have {short.working} working, needs {short.minimum}, and has no valid cover"
    :below_patrol_minimum(short) => "{short.group} would have {short.working} working, and needs {short.minimum} even with a patrol"
    :cover_ends_first(cover) => "the cover for {cover.group} ends first, at {moment(cover.until)}"
    :patrols_not_accepted => "that group doesn't accept patrols"
    :patrolling_elsewhere(area) => "they're patrolling {area}"
    :no_such_patrol => "they have no patrol booked there"
    :relief_already_patrols(person) => "{person} already patrols that group"
    :relief_elsewhere(relief) => "{relief.person} is patrolling {relief.area}"
  }
}

pub fn permission(answer: Permission) -> Text {
  match answer {
    :refused(reason) => "No: {refusal(reason)}"
    :permitted(terms) => if terms.latest_expiry is some(latest) {
      "Yes, by {terms.needs}, under patrol and to {moment(latest)} at the latest"
    } else {
      "Yes, by {terms.needs}"
    }
  }
}

pub fn extendable(answer: Extendable) -> Text {
  match answer {
    :refused(reason) => "No: {refusal(reason)}"
    :permitted(some(latest)) => "Yes, to {moment(latest)} at the latest"
    :permitted(none) => "Yes"
  }
}

pub fn event(logged: Event) -> Text {
  match logged {
    :override(request) => "override {request.device}"
    :extend(extension) => "extend {extension.device}"
    :review(review) => "review {review.device}"
    :remove(removal) => "remove {removal.device}"
    :fault(report) => "fault {report.device}"
    :repair(repair) => "repair {repair.device}"
    :patrol(booking) => "patrol {booking.group}"
    :round(on) => "round {on.group}"
    :end_patrol(on) => "end_patrol {on.group}"
    :pass_patrol(pass) => "pass_patrol {pass.group}"
    :handover(handover) => "handover to {handover.to}"
  }
}

pub table overdue(reason: Overdue) -> Str {
  :expired            => "expired and not removed"
  :escalated          => "outgrew its signature"
  :missed_at_handover => "missed at handover"
}

pub table falling_due(reason: Overdue) -> Str {
  :expired            => "expires"
  :escalated          => "outgrows its signature"
  :missed_at_handover => "missed at handover"
}

pub table protection(state: Protection) -> Str {
  :enough_devices => "protected"
  :patrolled      => "covered by patrol"
  :unprotected    => "UNPROTECTED"
}

expect moment(Moment.epoch() + 25h + 5m) == "1970-01-02 01:05Z"
expect moment(Moment.epoch() + 7s) == "1970-01-01 00:00:07Z"
expect age(73h + 5m + 59s) == "73h05m"
