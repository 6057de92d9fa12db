// How a group stands. Requests, the report and the look ahead all judge a group by this one rule.
import ./patrols { Patrol, cover_until }
import ./site { Group }

pub type Standing =
  | enough_devices
  | covered(Moment)           // it's short, and patrols stand in until then
  | needs_cover               // a patrol would be enough, but none is cover
  | too_few_for_patrol(Size)  // the devices that must work even with a patrol
  | accepts_no_patrol

// Judges the group as if that many of its devices were working.
pub fn standing(group: Group, working: Size, patrols: [Patrol], now: Moment) -> Standing {
  if working >= group.minimum { return :enough_devices }
  terms = group.patrol else return :accepts_no_patrol
  if working < terms.minimum { return :too_few_for_patrol(terms.minimum) }
  :covered(cover_until(patrols, group, now) else return :needs_cover)
}
