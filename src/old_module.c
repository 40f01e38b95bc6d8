// The C side of old_module.stet, which only converts its types to those of legacy/keepout.h.
// files: legacy
// cc: -Ilegacy legacy/keepout.c -lm
#include <stdlib.h>
#include "keepout.h"
#include "stet.h"

static keepout_vector to_vector(Direction direction) {
  return keepout_direction(direction.ra, direction.dec);
}

// Stet frees the result when the call ends.
static keepout_cone *to_cones(ConeList cones) {
  keepout_cone *converted = stet_allocate(cones.size * sizeof *converted);
  for (size_t i = 0; i < cones.size; i++) {
    converted[i] = keepout_make_cone(to_vector(cones.data[i].axis), cones.data[i].half_angle);
  }

  return converted;
}

static BoolList old_module_check_arcs(ConeList cones, ArcList arcs) {
  keepout_cone *converted = to_cones(cones);
  bool *is_clear = stet_allocate(arcs.size * sizeof *is_clear);
  for (size_t i = 0; i < arcs.size; i++) {
    Arc arc = arcs.data[i];
    is_clear[i] = keepout_arc_is_clear(converted, cones.size, to_vector(arc.from), to_vector(arc.to));
  }

  return (BoolList){is_clear, arcs.size};
}

static OldTurn old_module_turn(ConeList cones, Direction safe, Direction from, Direction to) {
  switch (keepout_plan_turn(to_cones(cones), cones.size, to_vector(safe), to_vector(from), to_vector(to))) {
    case KEEPOUT_DIRECT: return OldTurn_direct;
    case KEEPOUT_DETOUR: return OldTurn_detour;
    case KEEPOUT_BLOCKED: return OldTurn_blocked;
  }

  abort();
}
