// What the control room logs, and the answers that an entry can get.
import json { Json }
import ./site { Label, Remark }

pub data Entry { at: Moment, by: Label, event: Event }

pub type Event =
  | override(Request)
  | extend(Extension)
  | review(Review)
  | remove(OnDevice)
  | fault(FaultReport)
  | repair(OnDevice)
  | patrol(Booking)
  | round(OnGroup)
  | end_patrol(OnGroup)
  | pass_patrol(Pass)
  | handover(Handover)

pub Event is Json { tag = :member("event") }

pub data Request { device: Label, until: Moment, role: Label, reason: Remark }
pub data Extension { device: Label, until: Moment, role: Label }
pub data Review { device: Label, role: Label }
pub data FaultReport { device: Label, reason: Remark }
pub data OnDevice { device: Label }

// The person who makes a patrol's entries is the one who walks it.
pub data Booking { group: Label, until: Moment }
pub data OnGroup { group: Label }

// `by` has the patrol, and `to` relieves them.
pub data Pass { group: Label, to: Label }

// The outgoing shift makes the entry, and lists the overrides that the incoming one has been told
// of.
pub data Handover { to: Label, acknowledged: List<Label> }

// Why the rules turn an entry down.
pub type Refusal =
  | already_overridden
  | not_overridden
  | not_faulty
  | ends_too_soon
  | not_longer
  | needs_authority(Label)
  | below_minimum(Shortfall)
  | below_patrol_minimum(Shortfall)
  | cover_ends_first(Booking)
  | patrols_not_accepted
  | patrolling_elsewhere(Label)  // the other area
  | no_such_patrol
  | relief_already_patrols(Label)  // the person that it was to be passed to
  | relief_elsewhere(Whereabouts)

pub data Shortfall { group: Label, working: Size, minimum: Size }
pub data Whereabouts { person: Label, area: Label }

// An entry that can't be judged at all. It's a failure and not a refusal, since carrying on past a
// fault with a misspelled device would overstate the protection.
pub type Mistake = unknown_device(Text) | unknown_group(Text) | unknown_role(Text) | out_of_order

pub Mistake is Shown {
  fn text(self) -> Text {
    match self {
      :unknown_device(name) => "no group has a device named {name}"
      :unknown_group(name) => "there's no group named {name}"
      :unknown_role(name) => "there's no role named {name}"
      :out_of_order => "that time is before the entry that was logged last"
    }
  }
}
