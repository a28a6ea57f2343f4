#include "office.h"

static int64_t speed_over(struct office_stretch stretch, int64_t speed) {
  return speed < stretch.limit ? speed : stretch.limit;
}

/* The cube law: a day's burn goes with the cube of the speed, so a mile's goes with its square.
 * Each stretch is rounded to the nearest kilogram. */
int64_t office_fuel(const struct office_ship *ship, struct office_route route, int64_t speed) {
  int64_t divisor = 24 * ship->max_speed * ship->max_speed * ship->max_speed;
  int64_t fuel = 0;
  for (size_t i = 0; i < route.count; i++) {
    int64_t v = speed_over(route.stretches[i], speed);
    fuel += (ship->burn_at_max_speed * route.stretches[i].distance * v * v + divisor / 2) / divisor;
  }
  return fuel;
}

/* Each stretch is rounded up to a whole minute. */
static int64_t sailing_minutes(struct office_route route, int64_t speed) {
  int64_t minutes = 0;
  for (size_t i = 0; i < route.count; i++) {
    int64_t v = speed_over(route.stretches[i], speed);
    minutes += (route.stretches[i].distance * 60 + v - 1) / v;
  }
  return minutes;
}

static int comes_before(struct office_window a, struct office_window b) {
  return a.opens < b.opens || (a.opens == b.opens && a.closes < b.closes);
}

/* Of the windows that haven't closed by this time, returns the first to open, or NULL. Of those that
 * open together it's the first to close, so that the order of the list doesn't matter. */
static const struct office_window *next_window(struct office_windows windows, int64_t time) {
  const struct office_window *next = NULL;
  for (size_t i = 0; i < windows.count; i++) {
    const struct office_window *window = &windows.items[i];
    if (window->closes >= time && (!next || comes_before(*window, *next))) next = window;
  }
  return next;
}

static int64_t middle(struct office_window window) {
  return window.opens + (window.closes - window.opens) / 2;
}

static int64_t later(int64_t a, int64_t b) { return a > b ? a : b; }

struct office_passage office_schedule(const struct office_ship *ship, const struct office_leg *leg,
                                      int64_t departs) {
  int64_t soonest = departs + sailing_minutes(leg->route, ship->max_speed);
  const struct office_window *window = next_window(leg->arrival, soonest);
  int64_t arrives = soonest, speed = ship->max_speed;
  if (window && middle(*window) >= soonest) {
    arrives = middle(*window);

    /* This ends, since full speed is fast enough. */
    speed = ship->min_speed;
    while (departs + sailing_minutes(leg->route, speed) > arrives) speed++;
  }

  int64_t leaves = arrives + leg->min_stay;
  const struct office_window *tide = next_window(leg->departure, leaves);
  if (tide) leaves = later(leaves, tide->opens);

  return (struct office_passage){
      .departs = departs,
      .speed = speed,
      .sailing_minutes = sailing_minutes(leg->route, speed),
      .fuel = office_fuel(ship, leg->route, speed),
      .arrives = arrives,
      .leaves = leaves,
  };
}
