#include "keepout.h"

#include <math.h>

#define RADIANS_PER_DEGREE (3.14159265358979323846 / 180)

static double dot(keepout_vector a, keepout_vector b) { return a.x * b.x + a.y * b.y + a.z * b.z; }

static double length(keepout_vector a) { return sqrt(dot(a, a)); }

static keepout_vector cross(keepout_vector a, keepout_vector b) {
  return (keepout_vector){a.y * b.z - a.z * b.y, a.z * b.x - a.x * b.z, a.x * b.y - a.y * b.x};
}

keepout_vector keepout_direction(double ra, double dec) {
  ra *= RADIANS_PER_DEGREE;
  dec *= RADIANS_PER_DEGREE;
  return (keepout_vector){cos(dec) * cos(ra), cos(dec) * sin(ra), sin(dec)};
}

keepout_cone keepout_make_cone(keepout_vector axis, double half_angle) {
  double widened = fmin(half_angle + KEEPOUT_MARGIN, 180) * RADIANS_PER_DEGREE;
  return (keepout_cone){axis, sin(widened), cos(widened)};
}

/* Whether the angle with this sine and cosine is more than the cone's half-angle. This tests the
 * sine of their difference, since cosines alone are too coarse for a narrow cone. */
static bool exceeds(const keepout_cone *cone, double sine, double cosine) {
  return sine * cone->cosine > cosine * cone->sine;
}

static bool is_outside(const keepout_cone *cone, keepout_vector direction) {
  return exceeds(cone, length(cross(direction, cone->axis)), dot(direction, cone->axis));
}

bool keepout_arc_is_clear(const keepout_cone *cones, size_t count,
                          keepout_vector from, keepout_vector to) {
  if (dot(from, to) < cos(KEEPOUT_LONGEST_ARC * RADIANS_PER_DEGREE)) return false;

  /* Subtracting first keeps the normal accurate for a very short arc. */
  keepout_vector normal = cross(from, (keepout_vector){to.x - from.x, to.y - from.y, to.z - from.z});
  keepout_vector ahead_of_start = cross(normal, from), behind_end = cross(to, normal);

  for (const keepout_cone *cone = cones; cone < cones + count; cone++) {
    if (!is_outside(cone, from) || !is_outside(cone, to)) return false;

    /* If the axis is abreast of the arc, it's as far from the arc as from the arc's plane. */
    bool is_abreast = dot(ahead_of_start, cone->axis) > 0 && dot(behind_end, cone->axis) > 0;
    if (is_abreast
        && !exceeds(cone, fabs(dot(normal, cone->axis)), length(cross(normal, cone->axis)))) {
      return false;
    }
  }

  return true;
}

keepout_turn keepout_plan_turn(const keepout_cone *cones, size_t count, keepout_vector safe,
                               keepout_vector from, keepout_vector to) {
  if (keepout_arc_is_clear(cones, count, from, to)) return KEEPOUT_DIRECT;

  if (keepout_arc_is_clear(cones, count, from, safe)
      && keepout_arc_is_clear(cones, count, safe, to)) {
    return KEEPOUT_DETOUR;
  }

  return KEEPOUT_BLOCKED;
}
