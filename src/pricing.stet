// What each leg takes, in minutes and in fuel, at each speed that the ship can be ordered to sail.
import ./shore { Kilograms, Shore }
import ./voyage { Leg, Ship, Speed, Time, Voyage }

// One way to sail a leg.
pub data Pace { speed: Speed, minutes: Int, fuel: Kilograms }

pub data PricedLeg { leg: Leg, paces: List<Pace> }

pub type PricedVoyage {
  pub readonly ship: Ship,
  pub readonly departs: Time,
  pub readonly legs: List<PricedLeg>,
}
  claim every priced in @legs { has_every_pace(@ship, priced) }

// There's one pace for each tenth of a knot in the ship's range, with the time that the leg takes.
pub spec fn has_every_pace(ship: Ship, priced: PricedLeg) -> Bool {
  priced.paces.size == ship.max_speed - ship.min_speed + 1 and every step, pace in priced.paces {
    pace.speed == ship.min_speed + step and pace.minutes == priced.leg.sailing_minutes(pace.speed)
  }
}

// The estimator was asked about this ship on this leg, and each pace has its figure for that speed.
pub spec fn has_estimated_fuel(ship: Ship, priced: PricedLeg) -> Bool {
  any Shore.estimate(asked_ship, asked_leg, speeds) returned fuels {
    asked_ship == ship and asked_leg == priced.leg and every step, pace in priced.paces {
      speeds.get(step) == pace.speed and fuels.get(step) == pace.fuel
    }
  }
}

fn price_leg(ship: Ship, take leg: Leg) -> PricedLeg {
  claim result.leg == old leg and has_every_pace(ship, result)
  claim has_estimated_fuel(ship, result)

  speeds = List.filled_by(ship.max_speed - ship.min_speed + 1, step => Speed(ship.min_speed + step))
  fuels = Shore.estimate(ship, leg, speeds)
  var paces = List<Pace>()
  for step, speed in speeds {
    paces.push(Pace { speed, minutes: leg.sailing_minutes(speed), fuel: fuels[step] })
  }

  PricedLeg { leg, paces }
}

// It has the ship, the start and the legs that were asked for.
pub spec fn is_same_voyage(asked: Voyage, priced: PricedVoyage) -> Bool {
  priced.ship == asked.ship
    and priced.departs == asked.departs
    and priced.legs.size == asked.legs.size
    and every at, leg in asked.legs { priced.legs[at].leg == leg }
}

pub fn price(voyage: Voyage) -> PricedVoyage {
  claim is_same_voyage(voyage, result)
  claim every priced in result.legs { has_estimated_fuel(voyage.ship, priced) }

  var legs = List<PricedLeg>()
  for leg in voyage.legs { legs.push(price_leg(voyage.ship, leg)) }
  PricedVoyage { ship: voyage.ship, departs: voyage.departs, legs }
}
