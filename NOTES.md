# Notes

## Open questions
SPEC.md is a short brief, so these were decided without the team.

- **Is a cone's edge forbidden?** Yes. Routes may pass very close to the edge, and not every turn
  can keep a margin, so a cone's half-angle has to include the satellite's pointing error.
- **Does one bad target spoil the mission?** Yes. Skipping it would change the requested order, so
  the whole mission is refused.
- **Should the camera thread a gap or a notch that's only thousandths of a degree wide?** No. Such a
  turn may go the long way round, or be refused as having no clear route, though a way exists. The
  limits are under "Other rules". Following such a notch would take dozens of waypoints with more
  than four places, as near as 0.0000001 degrees to an edge.
- **Where is the old module?** None was supplied, so legacy/ was written from the brief. It checks
  both arcs of its detour, and has no turn to offer if either is blocked.

## Rules that must always hold
1. The camera never points into a forbidden cone, at a waypoint or anywhere between two.
2. My targets are all visited, in exactly the order that I gave, and each turn starts where the
   last one ended.
3. If a target is inside a cone, I get a refusal that names it, and no plan.
4. No turn is slower or longer than a valid turn of the old module, even one that enters the margin.
   If the old module had a way, I'm never told that there's none.
5. The directions that are printed are the very ones that were checked.
6. The printed timetable can be flown. Every arc gets its full time, and every observation comes
   after settling, lasts in full, lies within its window and ends before the camera moves on.
7. A turn is marked exactly when it doesn't keep the margin, counting the whole of every arc.
8. A margin never gets my mission refused, except through a missed deadline.
9. With an acceleration and up to five cones, a turn takes at most 2% more time than any allowed
   route with two waypoints or fewer that keeps 0.01 degrees from every edge, in narrow bands too.
   For a rerouted turn, that's among the wider cones.
10. A turn is marked only if a stop is inside the margin, the margin closes every way, or keeping it
    would lose to a valid old turn.

Rules 9 and 10 allow for the tolerances, thin gaps and rounding that README.md and the list below give.

## Other rules
- A cone's half-angle is above 0 and below 180 degrees, and the rate is at least 0.000001 degrees a
  second. Names are printable and not blank, and may repeat. An unknown or repeated field is an error.
- An optional field that's `null` is bad input.
- A stop within 0.000000001 degrees of a cone's edge is inside it. The C module keeps 0.0000001
  degrees away, so a stop between those two distances has no route.
- Waypoints have four decimal places, and routes through them pass about 0.001 degrees from a cone's
  edge. So a gap under 0.01 degrees may be missed, and the turn then goes round or is refused.
- A stop at an edge, or in the notch where two cones meet, has a way out. But if one of the two is
  wider than 90 degrees and the stop is within 0.002 degrees of both, the notch may be too thin for
  waypoints, and the turn is then refused.
- No arc is longer than 179.9 degrees, since no single arc joins opposite directions. A longer turn
  has a waypoint. Measuring an arc allows 0.000000001 degrees for rounding.
- The start, the targets and the safe direction are printed with all their digits, and never rounded.
- A safe direction inside a cone isn't an error. It only blocks the old module's detours.
- Without an acceleration, the plan uses the old turn if it's no longer than the searched one.
- The old total and the saving leave out the turns that the old module can't make.
- A mission with no targets has an empty plan, unless its start is inside a cone.
- With an acceleration, a turn is never slower than the route that it would take without one, flown
  with its stops. A route that's longer than a valid old turn isn't allowed, however quick it is.
- With an acceleration, a waypoint gets up to ten places if four can't keep its route allowed, as
  when an arc of nearly 180 degrees is aimed through a narrow gap.
- An acceleration doesn't change which turns get "no clear route".
- A missed deadline is only reported if the mission has no other refusal, even at a later target.
- Times are rounded only for printing, so two printed times may be 0.01 s closer than the true ones.
- A turn that's rerouted for the margin follows the rules above as if every cone were that much
  wider, but is still held to the old turn among the real cones. Where a gap or a notch between the
  wider cones is too thin, it goes round, or else keeps its route and is marked.
- If the usual waypoints only just lose to the old turn, a rerouted turn follows the wider cones more
  closely, and may have up to eight times as many.
- A stop that's right on the margin, or within its 0.000001 degrees, doesn't prevent rerouting.
- A turn that can't keep the whole margin from every cone isn't moved to keep part of it.
- The mark goes by the true clearance, so with a margin of 2, a line may say 2.0000 and be marked.
