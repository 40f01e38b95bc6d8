{
  "degrees_per_second": 0.5,
  "degrees_per_second_squared": 0.01,
  "settle_seconds": 15,
  "cones": [
    {"name": "Sun", "axis": {"ra": 288.4, "dec": -22.4}, "half_angle": 45},
    {"name": "Moon", "axis": {"ra": 250.0, "dec": -26.0}, "half_angle": 15},
    {"name": "Earth", "axis": {"ra": 100.0, "dec": -35.0}, "half_angle": 68}
  ],
  "safe": {"ra": 0, "dec": 90},
  "start": {"ra": 213.9153, "dec": 19.1824},
  "targets": [
    {"name": "Spica", "direction": {"ra": 201.2983, "dec": -11.1613}, "observe_seconds": 60},
    {"name": "Fomalhaut", "direction": {"ra": 344.4127, "dec": -29.6222}, "observe_seconds": 120,
     "not_before": 600, "finish_by": 900}
  ]
}
