# Notes

## Open questions
SPEC.md is a short brief, so these were decided without the team.

- **Does the satellite have to stop at a waypoint?** Times assume one steady turning rate, with no
  time for speeding up, settling or taking a picture.
- **Is a cone's edge forbidden?** Yes. Routes otherwise pass very close to the edge, so a cone's
  half-angle has to include the satellite's pointing error.
- **Does one bad target spoil the mission?** Yes. Skipping it would change the requested order, so
  the whole mission is refused.
- **Where is the old module?** None was supplied, so legacy/ was written from the brief. It checks
  both arcs of its detour, and has no turn to offer if either is blocked.

## Rules that must always hold
1. The camera never points into a forbidden cone, at a waypoint or anywhere between two.
2. My targets are all visited, in exactly the order that I gave, and each turn starts where the
   last one ended.
3. If a target is inside a cone, I get a refusal that names it, and no plan.
4. No turn is longer than a valid turn of the old module, and if the old module had a way, I'm never
   told that there's none.
5. The directions that are printed are the very ones that were checked.
