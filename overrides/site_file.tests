import ./fixtures { platform }

const rules = """
  \{
    "reapply_window": "4h",
    "authorities": [
      \{"role": "operator", "up_to": "12h"},
      \{"role": "supervisor", "up_to": "3d"},
      \{"role": "manager"}
    ],
    "groups": [
      \{"name": "gas", "area": "deck", "devices": ["G1", "G2", "G3"], "minimum": 2,
        "patrol": \{"minimum": 1, "round_every": "60m"}},
      \{"name": "intake", "area": "deck", "devices": ["G3", "G4"], "minimum": 1},
      \{"name": "fire", "area": "deck", "devices": ["F1", "F2"], "minimum": 1}
    ]
  }
  """

fn complaint(good: Str, bad: Str) -> Text {
  _ = read_site(rules.replace(good, bad)) catch e { return e.message }
  "it was read"
}

test "a rules file gives the site that it describes" { expect read_site(rules) == platform() }

test "a bad rules file is rejected with the place and the reason" {
  expect complaint(`"up_to": "12h"`, `"upto": "12h"`)
    == `"authorities[0]": line 4: upto isn't allowed here. Did you mean up_to?`
  expect complaint(`"3d"`, `"3"`)
    == `"authorities[1].up_to": must be a length of time, such as 30m, 12h or 7d`
  expect complaint(`"F2"`, `"F1"`) == `"groups[2].devices": lists a device twice`
  expect complaint(`"minimum": 2`, `"minimum": -2`)
    == `"groups[0].minimum": must be at least 0, and not too large`
  expect complaint(`"minimum": 2`, `"minimum": 4`)
    == "the minimum of gas is more than its number of devices"
  expect complaint(`"reapply_window": "4h",`, "") == `"reapply_window": is needed`
}
