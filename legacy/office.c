#include "office.h"

static int64_t speed_over(struct office_stretch stretch, int64_t speed) {
  return speed < stretch.limit ? speed : stretch.limit;
}

/* The cube law: a day's burn goes with the cube of the speed, so a mile's goes with its square.
 * Each stretch is rounded to the nearest kilogram. */
int64_t office_fuel(const struct office_ship *ship, struct office_route route, int64_t speed) {
  int64_t divisor = 24 * ship->max_speed * ship->max_speed * ship->max_speed;
  int64_t fuel = 0;
  for (size_t i = 0; i < route.count; i++) {
    int64_t v = speed_over(route.stretches[i], speed);
    fuel += (ship->burn_at_max_speed * route.stretches[i].distance * v * v + divisor / 2) / divisor;
  }
  return fuel;
}
