// People who stand in for a group's devices, and when that counts as cover.
import ./site { Group, Label }

pub data Patrol {
  group: Label,
  by: Label,
  until: Moment,  // the end of its booking
  last_round: Moment,
  // Since that round, ending or passing on a patrol of the group has been refused, or whoever had
  // this one has been refused a patrol for being booked in this area.
  is_in_doubt: Bool = false,
}

// A booking has run out at its `until`.
internal fn Patrol.is_still_booked(self, now: Moment) -> Bool { now < @until }

pub fn Patrol.is_booked(self, group: Str, by: Str, now: Moment) -> Bool {
  @group == group and @by == by and @is_still_booked(now)
}

// A patrol is cover for its group while it's booked, keeps to its rounds and isn't in doubt.
pub fn Patrol.covers(self, group: Group, now: Moment) -> Bool {
  not @is_in_doubt and @keeps_to_rounds(group, now)
}

internal fn Patrol.keeps_to_rounds(self, group: Group, now: Moment) -> Bool {
  terms = group.patrol else return false
  @group == group.name and @is_still_booked(now) and now - @last_round <= terms.round_every
}

// Returns when the last of the patrols that cover the group ends, or none if none does.
pub fn cover_until(patrols: [Patrol], group: Group, now: Moment) -> Moment? {
  claim (result is none) == not patrols.any(patrol => patrol.covers(group, now))
  claim if result is some(ends) {
    patrols.any(patrol => patrol.covers(group, now) and patrol.until == ends)
      and every patrol in patrols {
        if patrol.covers(group, now) { patrol.until <= ends }
      }
  }

  patrols.filter(patrol => patrol.covers(group, now)).max_by(patrol => patrol.until)?.until
}
