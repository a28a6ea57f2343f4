#!/usr/bin/env python3
"""Checks the built program's report, or its refusal, on small voyages that are drawn from a seed.

They have several windows and tides for a port, in any order and overlapping. Each is tried as
it's drawn, and again with limits on leaving.
"""
import random
from collections import Counter

from report_check import (
    call_at, check_report, date, file_of, first_within, fuel, local, minute_of, read,
    run, sailing, window,
)


def draw_windows(rng, count, earliest, latest, longest):
    # On a coarse grid, windows often open together or just touch.
    grid = rng.choice([1, 20])
    starts = [rng.randint(earliest, latest) // grid * grid for _ in range(count)]
    return [window(start, start + rng.randint(0, longest) // grid * grid) for start in starts]


def draw_file(rng):
    lowest = rng.randint(60, 100)
    highest = lowest + rng.choice([0, 5, 30, 50])
    legs, due = [], 0
    for index in range(rng.randint(1, 4)):
        zones = [rng.randint(1, 40) for _ in range(rng.choice([0, 0, 1, 2]))]
        distance = sum(zones) + (0 if zones and rng.random() < 0.3 else rng.randint(1, 400))
        due += distance * 120 // (lowest + highest)
        stay = rng.choice([0, rng.randint(1, 120)])
        leg = {
            "to": f"Port{index}",
            "miles": distance / 10,
            "slow_zones": [
                {"name": f"Zone{at}", "miles": zone / 10, "max_knots": rng.randint(50, 130) / 10}
                for at, zone in enumerate(zones)
            ],
            "windows": draw_windows(rng, rng.randint(1, 3), due - 80, due + 60, 160),
            "min_stay_minutes": stay,
        }
        if rng.random() < 0.4:
            leg["tides"] = draw_windows(rng, rng.randint(2, 6), due - 80, due + stay + 100, 80)
        legs.append(leg)
        due += stay + 20

    # At the lower burn, many speeds round to the same fuel.
    burn = rng.choice([170.125, 170.125, 0.1])
    ship = {"min_knots": lowest / 10, "max_knots": highest / 10, "tonnes_per_day_at_max": burn}
    return file_of(ship, legs)


def limit_leaving(rng, file):
    """Gives most bookings a leave_from, a leave_by or both, and each time an offset of its own."""
    for leg in file["legs"]:
        for booking in leg["windows"]:
            opens, grid = minute_of(booking["opens"]), rng.choice([1, 20])
            leave_from = (opens + leg["min_stay_minutes"] + rng.randint(-40, 100)) // grid * grid
            leave_by = max(opens, leave_from) + rng.randint(0, 120) // grid * grid
            limits = rng.sample([("leave_from", leave_from), ("leave_by", leave_by)], rng.randint(0, 2))
            for field, minute in [("opens", opens), *limits]:
                booking[field] = local(minute, rng.choice([0, 60, -30, 345, -1439]))


def refusal(voyage):
    """Why the voyage can't be sailed even flat out, or None if it can."""
    now = 0
    for number, leg in enumerate(voyage.legs, 1):
        start = f"steady-speeds: leg {number}, to {leg.to}, can't be sailed:"
        if not leg.allowed:
            return f"{start} none of its windows is on a tide\n"
        landfall = now + sailing(leg, voyage.speeds[-1])
        arrives = first_within(leg.allowed, landfall)
        if arrives is None:
            return f"{start} the ship can't get there before {date(landfall)} UTC, when no allowed window is left\n"
        ready = arrives + leg.min_stay
        if first_within(leg.exits, ready) is None:
            return f"{start} the stay can't end before {date(ready)} UTC, when no tide is left\n"
        call = call_at(leg, landfall)
        if call is None:
            return f"{start} no booking that she can reach lets her leave\n"
        now = call.leaves
    return None


def best(voyage):
    """The least fuel over every choice of speeds, and the soonest end for that fuel."""
    leaving = {0: 0}
    for leg in voyage.legs:
        paces = [(sailing(leg, knots), fuel(voyage, leg, knots)) for knots in voyage.speeds]
        departures, leaving = leaving, {}
        for departs, so_far in departures.items():
            for minutes, burn in paces:
                if call := call_at(leg, departs + minutes):
                    leaving[call.leaves] = min(leaving.get(call.leaves, so_far + burn), so_far + burn)
    return min((total, ends) for ends, total in leaving.items())


# The draws have to reach each way in which a run can end.
ENDINGS = [
    "Saved:",
    "already burns as little as it can",
    "misses every allowed window",
    "has no tide to leave on",
    "none of its windows is on a tide",
    "when no allowed window is left",
    "when no tide is left",
    "can't leave within its booking",
    "no booking that she can reach lets her leave",
]

seen = Counter()


def check(seed, file):
    voyage, result, call_list = read(file), run(file), run(file, "--calls")
    try:
        if reason := refusal(voyage):
            for each in (result, call_list):
                assert (each.returncode, each.stdout, each.stderr) == (1, "", reason), each
        else:
            assert check_report(voyage, result, call_list) == best(voyage), result
    except AssertionError as error:
        raise AssertionError(f"with seed {seed}: {file}") from error
    seen.update(ending for ending in ENDINGS if ending in result.stdout + result.stderr)


for seed in range(1000):
    rng = random.Random(seed)
    file = draw_file(rng)
    check(seed, file)
    limit_leaving(rng, file)
    check(seed, file)

assert all(seen[ending] >= 5 for ending in ENDINGS), seen
