{
  "degrees_per_second": 0.5,
  "cones": [
    {"name": "Sun", "axis": {"ra": 288.4, "dec": -22.4}, "half_angle": 45},
    {"name": "Moon", "axis": {"ra": 250.0, "dec": -26.0}, "half_angle": 15},
    {"name": "Earth", "axis": {"ra": 100.0, "dec": -35.0}, "half_angle": 68}
  ],
  "safe": {"ra": 0, "dec": 90},
  "start": {"ra": 213.9153, "dec": 19.1824},
  "targets": [
    {"name": "Spica", "direction": {"ra": 201.2983, "dec": -11.1613}},
    {"name": "Fomalhaut", "direction": {"ra": 344.4127, "dec": -29.6222}}
  ]
}
