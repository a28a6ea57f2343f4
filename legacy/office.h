/* The shore office's voyage routines. They know nothing of Stet, and allocate nothing.
 *
 * Speeds are in tenths of a knot, from 1 to 1000. Distances are in tenths of a nautical mile, up to
 * 250000. Fuel is in kilograms, up to 10000000 a day. Times are in minutes, in the years 0 to 9999.
 * Within those ranges nothing overflows.
 */
#ifndef OFFICE_H
#define OFFICE_H

#include <stddef.h>
#include <stdint.h>

struct office_ship {
  int64_t min_speed, max_speed;
  int64_t burn_at_max_speed; /* A day's fuel. */
};

/* A part of a leg, which is sailed at the leg's speed or at its own limit, whichever is lower. */
struct office_stretch {
  int64_t distance, limit;
};

struct office_route {
  const struct office_stretch *stretches;
  size_t count;
};

/* Both ends are inside the window. */
struct office_window {
  int64_t opens, closes;
};

struct office_windows {
  const struct office_window *items; /* In any order. */
  size_t count;
};

struct office_leg {
  struct office_route route;
  struct office_windows arrival;   /* When the port at its end lets the ship in. */
  struct office_windows departure; /* When it lets her out again. */
  int64_t min_stay;
};

struct office_passage {
  int64_t departs, speed, sailing_minutes, fuel, arrives, leaves;
};

/* Estimates the fuel for a route. The speed mustn't be above the ship's highest. */
int64_t office_fuel(const struct office_ship *ship, struct office_route route, int64_t speed);

/* Schedules one leg, with no thought for the next. It aims for the middle of the first window that
 * the ship can reach, at the lowest speed that gets her there, or at full speed if none does. She
 * leaves as soon as she may.
 *
 * It never refuses. If no window can be reached she arrives as soon as she can, and if there's no
 * time left to leave in she leaves when her stay is over. */
struct office_passage office_schedule(const struct office_ship *ship, const struct office_leg *leg,
                                      int64_t departs);

#endif
