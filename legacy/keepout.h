/* The old keep-out module: checks the camera's arcs against fixed forbidden cones, and detours
 * through one safe direction. It allocates nothing and keeps no state. Angles are in degrees. */
#ifndef KEEPOUT_H
#define KEEPOUT_H

#include <stdbool.h>
#include <stddef.h>

/* Every cone is widened by this much, so that rounding can't let an arc in. */
#define KEEPOUT_MARGIN 1e-7

/* No single arc joins opposite directions, so an arc that's longer than this is never clear. */
#define KEEPOUT_LONGEST_ARC 179.9

typedef struct { double x, y, z; } keepout_vector;
typedef struct { keepout_vector axis; double sine, cosine; } keepout_cone;
typedef enum { KEEPOUT_DIRECT, KEEPOUT_DETOUR, KEEPOUT_BLOCKED } keepout_turn;

/* Returns the unit vector for a right ascension and a declination. */
keepout_vector keepout_direction(double ra, double dec);

keepout_cone keepout_make_cone(keepout_vector axis, double half_angle);

/* Whether the shorter great-circle arc between two directions stays out of every cone. */
bool keepout_arc_is_clear(const keepout_cone *cones, size_t count,
                          keepout_vector from, keepout_vector to);

/* Turns directly if that's clear, and otherwise through `safe` if both of those arcs are. */
keepout_turn keepout_plan_turn(const keepout_cone *cones, size_t count, keepout_vector safe,
                               keepout_vector from, keepout_vector to);

#endif
