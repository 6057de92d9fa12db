// Small platforms, and a line of their logs for each kind of entry.

// The gas and flame groups are in one area, and the smoke group in another. All accept patrols.
pub fn rules(gas_minimum: Int = 2) -> Text {
  """
    \{
      "reapply_window": "480m",
      "authorities": [\{"role": "operator", "up_to": "720m"}, \{"role": "OIM"}],
      "groups": [
        \{"name": "gas", "area": "Wellhead deck", "devices": ["G1", "G2", "G3"],
          "minimum": {gas_minimum}, "patrol": \{"minimum": 1, "round_every": "60m"}},
        \{"name": "flame", "area": "Wellhead deck", "devices": ["F1", "F2"],
          "minimum": 2, "patrol": \{"minimum": 1, "round_every": "60m"}},
        \{"name": "smoke", "area": "Galley", "devices": ["S1", "S2"],
          "minimum": 2, "patrol": \{"minimum": 1, "round_every": "60m"}}
      ]
    }
    """
}

// The same, with a supervisor between the operator and the OIM.
pub fn supervised_rules() -> Text {
  top = `{"role": "OIM"}`
  rules().replace(top, `{"role": "supervisor", "up_to": "1440m"}, ` + top)
}

// Another platform, where one detector is in two groups and the galley can spare just one.
pub const quarters_rules = """
  \{
    "reapply_window": "480m",
    "authorities": [
      \{"role": "operator", "up_to": "720m"}, \{"role": "supervisor", "up_to": "1440m"},
      \{"role": "OIM"}
    ],
    "groups": [
      \{"name": "gas", "area": "Wellhead deck", "devices": ["GD-101", "GD-102", "GD-104"],
        "minimum": 2, "patrol": \{"minimum": 1, "round_every": "60m"}},
      \{"name": "intake", "area": "Living quarters", "devices": ["GD-104", "GD-201"], "minimum": 1},
      \{"name": "smoke", "area": "Galley", "devices": ["SD-401", "SD-402"], "minimum": 1}
    ]
  }
  """

// A time is given as "08:00", as "08:00+1" on the next day, or in full.
pub fn at(clock: Str) -> Text {
  if clock.ends_with("Z") { return clock }
  if clock.strip_suffix("+1") is some(next_day) { return "2026-03-02T{next_day}:00Z" }
  "2026-03-01T{clock}:00Z"
}

// The fields are JSON, without the braces.
fn line(clock: Str, by: Str, event: Str, fields: Str) -> Text {
  "\{\"at\":\"{at(clock)}\",\"by\":\"{by}\",\"event\":\"{event}\",{fields}}\n"
}

// Here and in `fault`, the reason may have JSON's escapes.
pub fn override(
  clock: Str,
  by: Str,
  device: Str,
  until: Str,
  role: Str = "operator",
  reason: Str = "service",
) -> Text {
  terms = "\"until\":\"{at(until)}\",\"role\":\"{role}\",\"reason\":\"{reason}\""
  line(clock, by, "override", "\"device\":\"{device}\",{terms}")
}

pub fn extend(clock: Str, by: Str, device: Str, until: Str, role: Str = "operator") -> Text {
  terms = "\"until\":\"{at(until)}\",\"role\":\"{role}\""
  line(clock, by, "extend", "\"device\":\"{device}\",{terms}")
}

pub fn review(clock: Str, by: Str, device: Str, role: Str) -> Text {
  line(clock, by, "review", "\"device\":\"{device}\",\"role\":\"{role}\"")
}

pub fn remove(clock: Str, by: Str, device: Str) -> Text {
  line(clock, by, "remove", "\"device\":\"{device}\"")
}

pub fn fault(clock: Str, by: Str, device: Str, reason: Str = "no signal") -> Text {
  line(clock, by, "fault", "\"device\":\"{device}\",\"reason\":\"{reason}\"")
}

pub fn repair(clock: Str, by: Str, device: Str) -> Text {
  line(clock, by, "repair", "\"device\":\"{device}\"")
}

pub fn patrol(clock: Str, by: Str, group: Str, until: Str) -> Text {
  line(clock, by, "patrol", "\"group\":\"{group}\",\"until\":\"{at(until)}\"")
}

pub fn round(clock: Str, by: Str, group: Str) -> Text {
  line(clock, by, "round", "\"group\":\"{group}\"")
}

pub fn end_patrol(clock: Str, by: Str, group: Str) -> Text {
  line(clock, by, "end_patrol", "\"group\":\"{group}\"")
}

pub fn pass_patrol(clock: Str, by: Str, group: Str, to: Str) -> Text {
  line(clock, by, "pass_patrol", "\"group\":\"{group}\",\"to\":\"{to}\"")
}

pub fn handover(clock: Str, by: Str, to: Str, acknowledged: [Str]) -> Text {
  devices = acknowledged.map(device => "\"{device}\"").join(",")
  line(clock, by, "handover", "\"to\":\"{to}\",\"acknowledged\":[{devices}]")
}
