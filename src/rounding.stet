// Rounds waypoints to the decimal places that are printed. That's done before a route is checked,
// so that the directions that are printed are the very ones that passed.
import ./sky { Direction, Vector }

// Rounding to the nearest of these moves a waypoint by less than 0.0001 degrees.
pub const usual_places = 4

// The middle of an arc of nearly 180 degrees moves hundreds of times as far as its ends, so the
// usual places may be too few to aim it through a gap.
pub const fine_places = 10

pub fn rounded(vector: Vector, places: Int = usual_places) -> Direction {
  ra = vector.y.atan2(vector.x).to_degrees().floor_mod(360.0)
  dec = vector.z.atan2(vector.x.hypot(vector.y)).to_degrees()

  // The sum turns -0 into 0.
  Direction { ra: ra.round_to(places), dec: dec.round_to(places) + 0.0 }
}

// Returns the four ways to round a direction's coordinates up or down, nearest first.
pub fn roundings(exact: Direction, places: Int) -> List<Direction> {
  down_and_up(exact.ra, places)
    .flat_map(ra => down_and_up(exact.dec, places).map(dec => Direction { ra, dec }))
    .sorted_by(corner => corner.angle_to(exact))
}

fn down_and_up(degrees: F64, places: Int) -> [F64; 2] {
  scale = 10.0.powi(places)

  // The sum turns -0 into 0.
  [(degrees * scale).floor() / scale, (degrees * scale).ceil() / scale + 0.0]
}
