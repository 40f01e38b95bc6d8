// Finds the shortest way through a graph of waypoints. An arc is only checked when it would shorten
// a route.
import ./graph { Graph }
import ./old_module { OldModule }
import ./route { Route }
import ./sky { Arc, Cone, Direction, angle_between }
import ./waypoints { Waypoint }

// Most routes stay close to the direct arc, so the search first allows them only a little more than
// its angle, and then more and more.
const slacks = [0.01, 0.03, 0.1, 0.3, 1.0, 3.0, 10.0, F64.infinity()]

pub fn shortest(cones: [Cone], waypoints: [Waypoint], from: Direction, to: Direction) -> Route? {
  claim if result is some(route) { route.joins(from, to) }

  if OldModule.check_arcs(cones, [Arc { from, to }])[0] { return Route(from, [], to) }

  (origin, goal) = (from.vector(), to.vector())
  least_angles =
    waypoints.map(point => angle_between(origin, point.vector) + angle_between(point.vector, goal))

  for slack in slacks {
    // A route of at most `limit` can only use waypoints in an ellipse around the direct arc.
    limit = angle_between(origin, goal) + slack
    var nearby: List<Waypoint> = [Waypoint(from), Waypoint(to)]
    for i, point in waypoints {
      if least_angles[i] <= limit { nearby.push(point) }
    }

    if nearby.size > 2 and a_star(cones, nearby, limit) is some(via) { return Route(from, via, to) }
  }

  none
}

// What the search knows of one waypoint.
data Node {
  to_goal: F64,                      // the angle to the goal, ignoring the cones
  from_start: F64 = F64.infinity(),  // the angle of the best route here so far
  previous: Size? = none,
}

const start_index = 0
const goal_index = 1

// Returns the waypoints of the shortest route from the first point to the second, if it's no
// longer than `limit`.
fn a_star(cones: [Cone], points: [Waypoint], limit: F64) -> List<Direction>? {
  graph = Graph(cones, points)
  goal = points[goal_index].vector
  var nodes = points.map(point => Node { to_goal: angle_between(point.vector, goal) })
  nodes[start_index].from_start = 0.0

  var open: List<Size> = [start_index]
  loop {
    nearest = try open.find_min_by(i => nodes[i].from_start + nodes[i].to_goal)
    current = open.swap_remove(nearest)
    if current == goal_index { return waypoints_before(goal_index, points, nodes) }

    (here, so_far) = (points[current].vector, nodes[current].from_start)
    shortcuts = graph.candidates(current).filter(i => {
      if nodes[i].from_start <= so_far { return false }
      angle = so_far + angle_between(here, points[i].vector)
      angle < nodes[i].from_start and angle + nodes[i].to_goal <= limit
    })

    for i in graph.in_sight(current, shortcuts) {
      if nodes[i].previous is none { open.push(i) }
      nodes[i].from_start = so_far + angle_between(here, points[i].vector)
      nodes[i].previous = current
    }
  }
}

fn waypoints_before(last: Size, points: [Waypoint], nodes: [Node]) -> List<Direction> {
  var via = List<Direction>(), current = last
  while nodes[current].previous is some(previous) and previous != start_index {
    via.push(points[previous].direction)
    current = previous
  }

  via.reversed()
}
