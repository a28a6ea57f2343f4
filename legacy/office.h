/* The shore office's voyage routines. They know nothing of Stet, and allocate nothing.
 *
 * Speeds are in tenths of a knot, from 1 to 1000. Distances are in tenths of a nautical mile, up to
 * 250000. Fuel is in kilograms, up to 10000000 a day. Within those ranges nothing overflows.
 */
#ifndef OFFICE_H
#define OFFICE_H

#include <stddef.h>
#include <stdint.h>

struct office_ship {
  int64_t min_speed, max_speed;
  int64_t burn_at_max_speed; /* A day's fuel. */
};

/* A part of a leg, which is sailed at the leg's speed or at its own limit, whichever is lower. */
struct office_stretch {
  int64_t distance, limit;
};

struct office_route {
  const struct office_stretch *stretches;
  size_t count;
};

/* Estimates the fuel for a route. The speed mustn't be above the ship's highest. */
int64_t office_fuel(const struct office_ship *ship, struct office_route route, int64_t speed);

#endif
