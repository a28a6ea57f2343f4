// The C side of shore.stet. It only converts types, and legacy/office.c does the work.
// files: legacy
// cc: -Ilegacy legacy/office.c
#include "office.h"
#include "stet.h"

static struct office_ship ship_of(Ship ship) {
  return (struct office_ship){
      .min_speed = ship.min_speed,
      .max_speed = ship.max_speed,
      .burn_at_max_speed = ship.burn_at_max_speed,
  };
}

// To the office, open water is one more stretch, whose limit is the ship's own.
static struct office_route route_of(Ship ship, Leg leg) {
  size_t count = leg.slow_zones.size + 1;
  struct office_stretch *stretches = stet_allocate(count * sizeof *stretches);
  stretches[0] = (struct office_stretch){.distance = leg.open_water, .limit = ship.max_speed};
  for (size_t i = 0; i < leg.slow_zones.size; i++) {
    SlowZone zone = leg.slow_zones.data[i];
    stretches[i + 1] = (struct office_stretch){.distance = zone.distance, .limit = zone.limit};
  }
  return (struct office_route){.stretches = stretches, .count = count};
}

static IntList shore_estimate(Ship ship, Leg leg, IntList speeds) {
  struct office_ship office_ship = ship_of(ship);
  struct office_route route = route_of(ship, leg);
  IntList fuels = {0};
  for (size_t i = 0; i < speeds.size; i++) {
    stet_push(&fuels, office_fuel(&office_ship, route, speeds.data[i]));
  }
  return fuels;
}
