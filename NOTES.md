# Notes

## Rules that must always hold
1. The camera never points into a forbidden cone, at a waypoint or anywhere between two.
2. My targets are all visited, in exactly the order that I gave, and each turn starts where the
   last one ended.
3. If a target is inside a cone, I get a refusal that names it, and no plan. One bad target spoils
   the whole mission, since skipping it would change my order.
4. No turn is slower or longer than a valid turn of the old module, even one that enters the margin.
   If the old module had a way, I'm never told that there's none.
5. The directions that are printed are the very ones that were checked.
6. The printed timetable can be flown. Every arc gets its full time, and every observation comes
   after settling, lasts in full, lies within its window and ends before the camera moves on.
7. A turn is marked exactly when it doesn't keep the margin, counting the whole of every arc.
8. A margin never gets my mission refused, except through a missed deadline.
9. With an acceleration and up to five cones, a turn takes at most 2% more time than any allowed
   route with two waypoints or fewer that keeps 0.01 degrees from every edge, in narrow bands too.
   For a rerouted turn, that's among the wider cones.
10. A turn is marked only if a stop is inside the margin, the margin closes every way, or keeping it
    would lose to a valid old turn.

Rules 9 and 10 allow for what README.md lists under "Limits of the search".

## Other rules
### The mission
- A cone's half-angle is above 0 and below 180 degrees, and the rate is at least 0.000001 degrees a
  second. Names are printable and not blank, and may repeat.
- A field that's unknown, repeated or `null` is bad input, even if it's optional.
- A cone's edge is forbidden, and a stop within 0.000000001 degrees of it is inside the cone. Routes
  may pass very close to the edge, and not every turn can keep a margin, so a cone's half-angle has
  to include the satellite's pointing error.
- A safe direction inside a cone isn't an error. It only blocks the old module's detours.
- A mission with no targets has an empty plan, unless its start is inside a cone.

### Routes
- The old module checks both arcs of its detour, and has no turn to offer if either is blocked.
- Without an acceleration, the plan uses the old turn if it's no longer than the searched one.
- The camera doesn't have to thread a gap or a notch that's only thousandths of a degree wide,
  whether it lies between the cones or between their margins. Following such a notch would take
  dozens of waypoints with more than four decimal places, as near as 0.0000001 degrees to an edge.
- Waypoints have four decimal places. With an acceleration, one gets up to ten if four can't keep
  its route allowed, as when an arc of nearly 180 degrees is aimed through a narrow gap.
- If the usual waypoints only just lose to the old turn, a rerouted turn follows the wider cones
  more closely, and may have up to eight times as many.
- A stop that's right on the margin, or within its 0.000001 degrees, doesn't prevent rerouting.

### What's printed
- The start, the targets and the safe direction are printed with all their digits, and never
  rounded.
- The old total and the saving leave out the turns that the old module can't make.
- Times are rounded only for printing, so two printed times may be 0.01 s closer than the true ones.
- The mark goes by the true clearance, so with a margin of 2, a line may say 2.0000 and be marked.
