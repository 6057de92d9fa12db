import ./fixtures { platform }

const rules = """
  \{
    "reapply_window": "4h",
    "authorities": [
      \{"role": "operator", "up_to": "12h"},
      \{"role": "supervisor", "up_to": "3d"},
      \{"role": "manager"}
    ],
    "groups": [
      \{"name": "gas", "area": "deck", "devices": ["G1", "G2", "G3"], "minimum": 2,
        "patrol": \{"minimum": 1, "round_every": "60m"}},
      \{"name": "intake", "area": "deck", "devices": ["G3", "G4"], "minimum": 1},
      \{"name": "fire", "area": "deck", "devices": ["F1", "F2"], "minimum": 1}
    ]
  }
  """

fn complaint(good: Str, bad: Str) -> Text {
  _ = read_site(rules.replace(good, bad)) catch e { return e.message }
  "it was read"
}

test "a rules file gives the site that it describes" { expect read_site(rules) == platform() }

// Every number is drawn, so that none can be right by being the same as the fixture's.
test "each limit in a rules file is the one that the site has" (
  window: u32,
  round: u32,
  junior: u32,
  gap: u32,
  floor: u8,
  margin: u8,
) {
  (window_minutes, round_seconds) = (Int(window) + 1, Int(round) + 1)
  (junior_seconds, senior_seconds) = (Int(junior) + 1, Int(junior) + 1 + gap)
  minimum = Int(floor) + margin + 1
  devices: List<Label> = List.filled_by(minimum + 1, n => "D{n}")
  source = """
    \{
      "reapply_window": "{window_minutes}m",
      "authorities": [
        \{"role": "junior", "up_to": "{junior_seconds}s"},
        \{"role": "senior", "up_to": "{senior_seconds}s"},
        \{"role": "top"}
      ],
      "groups": [
        \{"name": "gas", "area": "hall", "devices": {json.encode(devices)}, "minimum": {minimum},
          "patrol": \{"minimum": {floor}, "round_every": "{round_seconds}s"}}
      ]
    }
    """

  site = read_site(source)
  patrol = PatrolTerms { minimum: floor, round_every: 1s * round_seconds }
  expect site.groups
    == [Group { name: "gas", area: "hall", devices: Set.of(devices), minimum, patrol }]
  expect site.authorities.map(authority => authority.up_to)
    == [1s * junior_seconds, 1s * senior_seconds, none]
  expect site.reapply_window == 1m * window_minutes
}

test "a bad rules file is rejected with the place and the reason" {
  expect complaint(`"up_to": "12h"`, `"upto": "12h"`)
    == `"authorities[0]": line 4: upto isn't allowed here. Did you mean up_to?`
  expect complaint(`"3d"`, `"3"`)
    == `"authorities[1].up_to": must be a length of time, such as 30m, 12h or 7d`
  expect complaint(`"F2"`, `"F1"`) == `"groups[2].devices": lists a device twice`
  expect complaint(`"minimum": 2`, `"minimum": -2`)
    == `"groups[0].minimum": must be at least 0, and not too large`
  expect complaint(`"minimum": 2`, `"minimum": 4`)
    == "the minimum of gas is more than its number of devices"
  expect complaint(`"reapply_window": "4h",`, "") == `"reapply_window": is needed`
}

test "a no-break space after a name doesn't make it another device's" {
  expect complaint(`["G3", "G4"]`, "[\"G3\u{a0}\", \"G4\"]")
    == `"groups[1].devices[0]": must be one line of text, with no space at either end`
}

// With G4 faulty, overriding G3 would leave intake with nothing, and yet it would be permitted.
test "a device that's in two groups isn't taken for two by a character that can't be seen" {
  expect complaint(`["G3", "G4"]`, "[\"G3\u{200b}\", \"G4\"]")
    == "G3\u{200b} in intake looks like the device G3, but isn't spelled the same"
}
