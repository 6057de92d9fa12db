{
  "reapply_window": "8h",
  "authorities": [
    {"role": "operator", "up_to": "12h"},
    {"role": "supervisor", "up_to": "72h"},
    {"role": "OIM"}
  ],
  "groups": [
    {
      "name": "wellhead-gas",
      "area": "Wellhead deck",
      "devices": ["GD-101", "GD-102", "GD-103", "GD-104"],
      "minimum": 3,
      "patrol": {"minimum": 1, "round_every": "1h"}
    },
    {"name": "hvac-intake", "area": "Living quarters", "devices": ["GD-104", "GD-201"], "minimum": 1},
    {"name": "turbine-flame", "area": "Turbine hall", "devices": ["FD-301", "FD-302", "FD-303"], "minimum": 2},
    {"name": "galley-smoke", "area": "Living quarters", "devices": ["SD-401", "SD-402"], "minimum": 1}
  ]
}
