// The C side of shore.stet. It only converts types, and legacy/office.c does the work.
// files: legacy
// cc: -Ilegacy legacy/office.c
#include "office.h"
#include "stet.h"

static struct office_ship ship_of(Ship ship) {
  return (struct office_ship){
      .min_speed = ship.min_speed,
      .max_speed = ship.max_speed,
      .burn_at_max_speed = ship.burn_at_max_speed,
  };
}

// To the office, open water is one more stretch, whose limit is the ship's own.
static struct office_route route_of(Ship ship, Leg leg) {
  size_t count = leg.slow_zones.size + 1;
  struct office_stretch *stretches = stet_allocate(count * sizeof *stretches);
  stretches[0] = (struct office_stretch){.distance = leg.open_water, .limit = ship.max_speed};
  for (size_t i = 0; i < leg.slow_zones.size; i++) {
    SlowZone zone = leg.slow_zones.data[i];
    stretches[i + 1] = (struct office_stretch){.distance = zone.distance, .limit = zone.limit};
  }
  return (struct office_route){.stretches = stretches, .count = count};
}

static struct office_windows windows_of(WindowList windows) {
  struct office_window *items = stet_allocate(windows.size * sizeof *items);
  for (size_t i = 0; i < windows.size; i++) {
    Window window = windows.data[i];
    items[i] = (struct office_window){.opens = window.opens, .closes = window.closes};
  }
  return (struct office_windows){.items = items, .count = windows.size};
}

static IntList shore_estimate(Ship ship, Leg leg, IntList speeds) {
  struct office_ship office_ship = ship_of(ship);
  struct office_route route = route_of(ship, leg);
  IntList fuels = {0};
  for (size_t i = 0; i < speeds.size; i++) {
    stet_push(&fuels, office_fuel(&office_ship, route, speeds.data[i]));
  }
  return fuels;
}

static Passage shore_schedule(Ship ship, Leg leg, WindowList allowed, int64_t departs) {
  struct office_ship office_ship = ship_of(ship);
  struct office_leg office_leg = {
      .route = route_of(ship, leg),
      .arrival = windows_of(allowed),
      .departure = windows_of(leg.to.departure_tides),
      .min_stay = leg.to.min_stay,
  };
  struct office_passage passage = office_schedule(&office_ship, &office_leg, departs);
  return (Passage){
      .departs = passage.departs,
      .pace = {.speed = passage.speed, .minutes = passage.sailing_minutes, .fuel = passage.fuel},
      .arrives = passage.arrives,
      .leaves = passage.leaves,
  };
}
