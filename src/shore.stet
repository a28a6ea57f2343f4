// The shore office's old C module, which is in legacy/. shore.c connects it to this port.
import ./voyage { Leg, Ship, Speed }

pub type Kilograms = Int where it >= 0

pub port Shore {
  // The fuel that the leg burns at each of the speeds.
  estimate(ship: Ship, leg: Leg, speeds: [Speed]) readonly -> List<Kilograms>
    require speeds.all(speed => speed <= ship.max_speed)
    guarded claim result.size == speeds.size
}
