import random
import ./fixtures { group, ladder, platform }

test "the authority that's needed rises at each limit" {
  site = platform()
  expect site.authority_needed(0s).role == "operator"
  expect site.authority_needed(12h - 1us).role == "operator"
  expect site.authority_needed(12h).role == "supervisor"
  expect site.authority_needed(72h).role == "manager"
  expect site.authority_needed(1_000_000h).role == "manager"
}

test "a site knows each device once" { expect platform().devices.size == 6 }

test "groups that make no sense are rejected" {
  gas = group("gas", ["G1", "G2"], 2)
  expect Site.new([gas, gas], ladder(), 4h) fails :repeated_group("gas")
  expect Site.new([Group { ..gas, minimum: 3 }], ladder(), 4h) fails :minimum_above_size("gas")

  useless = Group { ..gas, patrol: PatrolTerms { minimum: each(2, 3), round_every: 1h } }
  expect Site.new([useless], ladder(), 4h) fails :patrol_minimum_too_high("gas")

  restless = Group { ..gas, patrol: PatrolTerms { minimum: 1, round_every: each(0s, -1h) } }
  expect Site.new([restless], ladder(), 4h) fails :not_positive("round_every of gas")
}

test "authorities that make no sense are rejected" {
  junior = Authority { role: "junior", up_to: 1h }
  senior = Authority { role: "senior" }
  expect Site.new([], [], 4h) fails :no_top_authority
  expect Site.new([], [junior], 4h) fails :no_top_authority
  expect Site.new([], [junior, junior, senior], 4h) fails :repeated_role("junior")
  expect Site.new([], [senior, junior], 4h) fails :roles_out_of_order("junior")
  expect Site.new([], [Authority { ..junior, up_to: 0s }, senior], 4h) fails :not_positive(
    "up_to of junior"
  )
}

test "two roles may have the same limit" {
  site = Site.new([], [Authority { role: "manager" }, Authority { role: "deputy" }], 4h)
  expect site.authority_needed(1h).role == "manager"
}

test "the rule about reapplying can't be turned off" {
  expect Site.new([], ladder(), each(0s, -1h)) fails :not_positive("reapply_window")
}

test "a label is one printable line" {
  expect is_label("Bjørn's deck")
  expect not is_label(each("", " ", "G1 ", "G1\nG2", "G1\tG2"))
}

// The parts of the name "Å GD-1", in ways that a reader would take as the same.
const rings: List<Str> = ["Å", "å", "A\u{30a}", "\u{212b}"]
const spaces: List<Str> = [" ", "  ", "\u{a0}", "\u{202f}", " \u{200b} "]
const tags: List<Str> = ["GD", "gd", "Gd", "\u{ff27}\u{ff24}"]
const dashes: List<Str> = ["-", "\u{2010}", "\u{2011}", "\u{2013}", "\u{2212}"]
const underscores: List<Str> = ["_", "\u{ff3f}"]
const unseen: List<Str> = ["", "", "\u{200b}", "\u{ad}", "\u{feff}", "\u{2060}", "\u{fe0f}"]

// These all differ to a reader, though some differ only in where their digits are parted. A dash
// stands for a gap that has to be there, and a dot for one that may be. The last two have
// Arabic-Indic digits.
const numbers: List<Str> = [
  "1",
  "11",
  "1-11",
  "11-1",
  "1-1-1",
  "111",
  "1.A",
  "1.A.1",
  "1.Å",
  "\u{661}-\u{661}",
  "\u{661}\u{661}",
]

fn one_of(edit rng: random.Rng, choices: [Str]) -> Text { choices[rng.below(choices.size)] }

// Returns a run of at least that many dashes, spaces and underscores.
fn any_gap(edit rng: random.Rng, at_least: Int) -> Text {
  var gap = one_of(edit rng, unseen)
  for _ in 0..at_least + rng.below(3) {
    gap.add(one_of(edit rng, spaces + dashes + underscores))
    gap.add(one_of(edit rng, unseen))
  }

  gap
}

fn any_spelling(edit rng: random.Rng, number: Str) -> Label {
  var name = one_of(edit rng, ["", "", "-", "_ "]) + one_of(edit rng, unseen)
  for choices in [rings, tags] {
    name.add(one_of(edit rng, choices))
    name.add(any_gap(edit rng, 0))
  }

  for c in number.chars {
    name.add(match c {
      '-' => any_gap(edit rng, 1)
      '.' => any_gap(edit rng, 0)
      else => "{c}" + one_of(edit rng, unseen)
    })
  }

  name + one_of(edit rng, ["", "", "-", " _"])
}

fn is_accepted(take groups: List<Group>) -> Bool {
  _ = Site.new(groups, ladder(), 4h) catch _ { return false }
  true
}

test "a site is refused exactly when it spells one device in two ways" (seed: u32) {
  var rng = random.new(seed)
  number = numbers[rng.below(numbers.size)]
  other_number = numbers[each(0..numbers.size)]
  name = any_spelling(edit rng, number)
  other = any_spelling(edit rng, other_number)
  is_ambiguous = number == other_number and name != other

  (gas, fire) = (group("gas", [name], 1), group("fire", ["F1"], 1))
  expect is_accepted([gas, fire, group("intake", [name], 1)])
  expect is_accepted([gas, fire, group("intake", ["G4", other], 1)]) == not is_ambiguous
  expect is_accepted([group("gas", [name, "G2", other], 1)]) == not is_ambiguous
}
