// A small platform that the library's tests share.
import ./site { Authority, Group, Label, PatrolTerms, Site }

pub fn group(
  name: Label,
  devices: List<Label>,
  minimum: Size,
  patrol: PatrolTerms? = none,
) -> Group {
  Group { name, area: "deck", devices: Set.of(devices), minimum, patrol }
}

pub fn ladder() -> List<Authority> {
  [
    Authority { role: "operator", up_to: 12h },
    Authority { role: "supervisor", up_to: 72h },
    Authority { role: "manager" },
  ]
}

// G3 is in two groups, and only the gas group accepts patrols.
pub fn platform() -> Site {
  groups: List<Group> = [
    group("gas", ["G1", "G2", "G3"], 2, PatrolTerms { minimum: 1, round_every: 1h }),
    group("intake", ["G3", "G4"], 1),
    group("fire", ["F1", "F2"], 1),
  ]

  Site.new(groups, ladder(), 4h)
}
