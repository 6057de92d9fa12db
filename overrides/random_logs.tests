// Random entries for the fixtures' twice patrolled platform.
import random
import ./fixtures {
  at, end_patrol, entry, extend, handover, pass_patrol, patrol, remove, repair, review, round,
  twice_patrolled_platform,
}
import ./overrides { Entry, FaultReport, Label, Length, Register, Request }

pub const devices: List<Label> = ["G1", "G2", "G3", "G4", "F1", "F2"]
pub const roles: List<Label> = ["operator", "supervisor", "manager"]
pub const walkers: List<Label> = ["Pat", "Sam", "Kim"]

// With a third person, few rounds would find their booking.
const two_walkers: List<Label> = ["Pat", "Sam"]

// The groups that patrol entries name. Here and below, a choice is repeated to make it commoner.
const patrollable_beats: List<Label> = ["gas", "gas", "gas", "intake", "intake"]
const beats: List<Label> = patrollable_beats + ["fire"]

// The time between entries. These land on the platform's limits, and on either side of them.
const gaps_within_a_round: List<Duration> = [0s, 0s, 0s, 0s, 1us, 30m]
pub const gaps_up_to_a_round: List<Duration> = gaps_within_a_round + [30m, 1h]
pub const gaps: List<Duration> = gaps_up_to_a_round + [1h, 4h, 11h]

// How long an override or a patrol is asked for, and how far to look ahead.
const lengths_up_to_a_shift: List<Duration> = [0s, 1h, 4h, 8h]
const lengths: List<Duration> = lengths_up_to_a_shift + [100h]
pub const periods_up_to_a_shift: List<Length> = [1us, 1h, 4h, 12h]
pub const periods: List<Length> = periods_up_to_a_shift + [72h]

pub fn pick<T: Copy>(edit rng: random.Rng, choices: [T]) -> T { choices[rng.below(choices.size)] }

pub fn any_entry(edit rng: random.Rng, elapsed: Duration) -> Entry {
  device = pick(edit rng, devices)
  role = pick(edit rng, roles)
  walker = pick(edit rng, two_walkers)
  beat = pick(edit rng, beats)
  until = elapsed + pick(edit rng, lengths)
  match rng.below(26) {
    0..=4 => {
      request = Request { device, until: at(until), role, reason: "service {rng.below(9)}" }
      entry(elapsed, :override(request), by: walker)
    }
    5 | 6 => extend(elapsed, device, until, role)
    7 => review(elapsed, device, role)
    8..=10 => remove(elapsed, device)
    11 => entry(elapsed, :fault(FaultReport { device, reason: "drift {rng.below(9)}" }))
    12..=14 => repair(elapsed, device)
    15..=18 => patrol(elapsed, until, walker, beat)
    19 | 20 => round(elapsed, walker, beat)
    21 | 22 => end_patrol(elapsed, walker, beat)
    23 | 24 => pass_patrol(elapsed, pick(edit rng, two_walkers), walker, beat)
    else => handover(elapsed, devices.filter(_ => rng.below(2) == 0))
  }
}

pub fn any_patrol_entry(edit rng: random.Rng, elapsed: Duration) -> Entry {
  walker = pick(edit rng, walkers)
  beat = pick(edit rng, patrollable_beats)
  match rng.below(10) {
    0..=2 => patrol(elapsed, elapsed + pick(edit rng, lengths_up_to_a_shift), walker, beat)
    3 | 4 => round(elapsed, walker, beat)
    5 => end_patrol(elapsed, walker, beat)
    else => pass_patrol(elapsed, pick(edit rng, walkers), walker, beat)
  }
}

// Returns the register after a random log whose last entries are close together, so that its
// patrols are often in time.
pub fn any_register(edit rng: random.Rng) -> (Register, Duration) {
  var state = Register.new(twice_patrolled_platform(pick<Label>(edit rng, ["deck", "quarters"])))
  var elapsed = 0s
  for left in reverse 0..30 {
    _ = state.record(any_entry(edit rng, elapsed))
    elapsed += pick(edit rng, if left < 15 { gaps_within_a_round } else { gaps })
  }

  (state, elapsed)
}
