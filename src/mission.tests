import ./samples { at, cone }

const sample = """
  \{
    "degrees_per_second": 0.5,
    "cones": [\{"name": "Sun", "axis": \{"ra": 90, "dec": 0}, "half_angle": 30}],
    "safe": \{"ra": 0, "dec": 90},
    "start": \{"ra": 40, "dec": 0},
    "targets": [\{"name": "Vega", "direction": \{"ra": 279.2347, "dec": 38.7837}}]
  }
  """

test "a mission is read" {
  mission = Mission.parse(sample)
  expect mission == Mission {
    degrees_per_second: 0.5,
    cones: [cone(90.0, 0.0, 30.0)],
    safe: at(0.0, 90.0),
    start: at(40.0, 0.0),
    targets: [Target { name: "Vega", direction: at(279.2347, 38.7837) }],
  }

  expect mission.stops().map(stop => stop.name).join(", ") == "start, Vega"
}

// Changes part of the sample, and returns what's then wrong with it.
fn complaint(part: Str, replacement: Str) -> Text {
  _ = Mission.parse(sample.replace(part, replacement)) catch e { return "{e}" }
  "nothing"
}

test complaint {
  "279.2347", "360.1" => `"targets[0].direction.ra": must be from 0 to 360`
  "279.2347", `"NaN"` => `"targets[0].direction.ra": must be from 0 to 360`
  "38.7837", "-91"    => `"targets[0].direction.dec": must be from -90 to 90`
  "30", "0"           => `"cones[0].half_angle": must be above 0 and below 180`
  "30", "180"         => `"cones[0].half_angle": must be above 0 and below 180`
  "0.5", "0"          => `"degrees_per_second": must be finite and at least 0.000001`
  "0.5", `"Infinity"` => `"degrees_per_second": must be finite and at least 0.000001`
  "Vega", " "         => `"targets[0].name": must be printable and not blank`
  "Vega", `Ve\nga`    => `"targets[0].name": must be printable and not blank`
}

test "cones can't be lost to a misspelling, a null or a second list" {
  cones = `"cones": [{"name": "Sun", "axis": {"ra": 90, "dec": 0}, "half_angle": 30}],`
  replacement = each("", `"cone": [],`, `"cones": null,`, cones + `"cones": [],`)
  expect Mission.parse(sample.replace(cones, replacement)) fails json.Error { .. }
}

test "an acceleration that's out of range is named" {
  value = each("0", "-1", "0.0000009", `"Infinity"`, `"NaN"`)
  expect complaint("0.5", `0.5, "degrees_per_second_squared": ` + value)
    == `"degrees_per_second_squared": must be finite and at least 0.000001`
}

// Each optional field, and one of the sample's that it can stand before.
const optional_fields = [
  (`"degrees_per_second_squared"`, `"cones"`),
  (`"settle_seconds"`, `"cones"`),
  (`"observe_seconds"`, `"direction"`),
  (`"not_before"`, `"direction"`),
  (`"finish_by"`, `"direction"`),
]

test "a time that's out of range is named" {
  (field, next) = each(optional_fields[1..])
  value = each("-0.001", "1000000000.001", `"Infinity"`, `"NaN"`)
  expect complaint(next, "{field}: {value}, {next}")
    .ends_with("{field[1..]}: must be from 0 to 1,000,000,000")
}

test "an optional field can't be null" {
  (field, next) = each(optional_fields)
  expect complaint(next, "{field}: null, {next}").contains(field[1..])
}

test "any one time asks for a timetable, even if it's 0" {
  ((field, next), value) = (each(optional_fields[1..]), each("0", "1000000000"))
  expect Mission.parse(sample.replace(next, "{field}: {value}, {next}")).asks_for_timetable()
  expect not Mission.parse(sample).asks_for_timetable()
}

test "a margin is from 0 to 10, and doesn't ask for a timetable" {
  degrees = each(0.0, 2.5, 10.0)
  mission = Mission.parse(sample.replace("0.5", "0.5, \"margin_degrees\": {degrees}"))
  expect mission.margin_degrees == degrees and not mission.asks_for_timetable()
}

test "any other margin is named" {
  value = each("-0.001", "10.001", "1e999", `"NaN"`, `"Infinity"`, `"2"`, "null", "true", "[2]")
  expect complaint("0.5", `0.5, "margin_degrees": ` + value).contains("margin_degrees")
}
