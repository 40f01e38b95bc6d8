// Finds the shortest way through a graph of waypoints. Two of them are joined if the old module's
// check passes the arc between them, and an arc is only checked when it would shorten a route.
import ./old_module { OldModule }
import ./route { Route }
import ./sky { Arc, Cone, Direction, Vector, angle_between }

data Node {
  direction: Direction,
  vector: Vector,
  to_goal: F64,                      // the angle to the goal, ignoring the cones
  from_start: F64 = F64.infinity(),  // the angle of the best route here so far
  previous: Size? = none,
}

fn Node.new(direction: Direction, goal: Vector) -> Node {
  vector = direction.vector()
  Node { direction, vector, to_goal: angle_between(vector, goal) }
}

// Most routes stay close to the direct arc, so the search first allows them only a little more than
// its angle, and then more and more.
const slacks = [0.01, 0.03, 0.1, 0.3, 1.0, 3.0, 10.0, 30.0, 100.0, F64.infinity()]

pub fn shortest(cones: [Cone], waypoints: [Direction], from: Direction, to: Direction) -> Route? {
  claim if result is some(route) { route.joins(from, to) }

  if OldModule.check_arcs(cones, [Arc { from, to }])[0] { return Route(from, [], to) }

  (origin, goal) = (from.vector(), to.vector())
  ends: List<Node> = [Node { ..Node(from, goal), from_start: 0.0 }, Node(to, goal)]
  nodes = waypoints.map(waypoint => Node(waypoint, goal))

  for slack in slacks {
    // A route of at most `limit` can only use waypoints in an ellipse around the direct arc.
    limit = angle_between(origin, goal) + slack
    nearby = nodes.filter(node => angle_between(origin, node.vector) + node.to_goal <= limit)
    if a_star(cones, (copy ends) + nearby, limit) is some(via) { return Route(from, via, to) }
  }

  none
}

const start_index = 0
const goal_index = 1

// Returns the waypoints of the shortest route from the first node to the second, if it's no
// longer than `limit`.
fn a_star(cones: [Cone], take nodes: List<Node>, limit: F64) -> List<Direction>? {
  var open = List.filled_by(nodes.size, i => i)
  loop {
    nearest = try open.find_min_by(i => nodes[i].from_start + nodes[i].to_goal)
    current = open.swap_remove(nearest)
    if not nodes[current].from_start.is_finite() { return none }
    if current == goal_index { return waypoints_before(goal_index, nodes) }
    relax(cones, edit nodes, current, open, limit)
  }
}

// The part of a cone that's well inside its edge. Most arcs between waypoints cross one, and it's
// much cheaper to see that here than to ask the old module.
data Core { axis: Vector, sine: F64 }

const cores_to_try = 3

fn Core.new(cone: Cone) -> Core {
  Core { axis: cone.axis.vector(), sine: cone.half_angle.to_radians().sin() - 1e-6 }
}

fn Core.lies_between(self, from: Vector, to: Vector) -> Bool {
  pole = from.cross(to - from)
  pole.dot(@axis).abs() < @sine * pole.length()
    and pole.cross(from).dot(@axis) > 0.0
    and to.cross(pole).dot(@axis) > 0.0
}

// Reroutes through `current` each open node that's nearer that way, and stays within the limit.
fn relax(cones: [Cone], edit nodes: [Node], current: Size, open: [Int], limit: F64) {
  here = nodes[current]
  var shortcuts = open.filter_map(i => {
    angle = here.from_start + angle_between(here.vector, nodes[i].vector)
    if angle < nodes[i].from_start and angle + nodes[i].to_goal <= limit {
      (i, angle)
    } else {
      none
    }
  })

  if shortcuts.is_empty() { return }

  // The old module stops at the first cone that blocks an arc, and that's usually a near one.
  nearest_first = cones.sorted_by(cone => cone.gap_to(here.direction))
  for cone in nearest_first.first_items(cores_to_try) {
    core = Core(cone)
    shortcuts.retain(((i, _)) => not core.lies_between(here.vector, nodes[i].vector))
  }

  if shortcuts.is_empty() { return }

  arcs = shortcuts.map(((i, _)) => Arc { from: here.direction, to: nodes[i].direction })
  is_clear = OldModule.check_arcs(nearest_first, arcs)
  for position, (i, angle) in shortcuts {
    if is_clear[position] {
      nodes[i].from_start = angle
      nodes[i].previous = current
    }
  }
}

fn waypoints_before(last: Size, nodes: [Node]) -> List<Direction> {
  var points = List<Direction>(), current = last
  while nodes[current].previous is some(previous) and previous != start_index {
    points.push(nodes[previous].direction)
    current = previous
  }

  points.reversed()
}
