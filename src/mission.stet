// What the team asks for, as it's read from a JSON file.
import json { Json }
import ./margin { Margin }
import ./motion { Acceleration, Motion, Rate }
import ./sky { Cone, Direction, Name }

pub type GivenSeconds = F64 where 0.0 <= it <= 1e9, "must be from 0 to 1,000,000,000"

// `not_before` and `finish_by` count from the mission's start.
pub data Target {
  name: Name,
  direction: Direction,
  observe_seconds: GivenSeconds? = none,
  not_before: GivenSeconds? = none,
  finish_by: GivenSeconds? = none,
}

pub Target is Json { null_is_none = false }

// `cones` has no default, so that leaving it out can't make the Sun safe to look at.
pub data Mission {
  degrees_per_second: Rate,
  degrees_per_second_squared: Acceleration? = none,
  settle_seconds: GivenSeconds? = none,
  margin_degrees: Margin = 0.0,
  cones: List<Cone>,
  safe: Direction,
  start: Direction,
  targets: List<Target>,
}

pub Mission is Json { null_is_none = false }

pub fn Mission.parse(text: [u8]) -> Mission { json.decode_strict<Mission>(text) }

pub fn Mission.motion(self) -> Motion {
  Motion { rate: @degrees_per_second, acceleration: @degrees_per_second_squared }
}

// Whether any optional field but the margin was given, even as 0.
pub fn Mission.asks_for_timetable(self) -> Bool {
  @degrees_per_second_squared is not none or @settle_seconds is not none or @targets.any(target => {
    target.observe_seconds is not none
      or target.not_before is not none
      or target.finish_by is not none
  })
}

// Returns where the camera is before it turns to a target.
pub spec fn Mission.stop_before(self, index: Int) -> Target {
  @targets.get(index - 1) else Target { name: "start", direction: @start }
}

// Returns everywhere that the camera has to point, in order, beginning with where it is now.
pub fn Mission.stops(self) -> List<Target> {
  claim result.size == @targets.size + 1 and result[0].name == "start"
  claim identical(result[0].direction, @start) and identical(result[1..], @targets[..])

  var stops: List<Target> = [Target { name: "start", direction: @start }]
  stops.extend(@targets)
  stops
}
