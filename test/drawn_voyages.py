#!/usr/bin/env python3
"""Checks the built program's report, or its refusal, on small voyages that are drawn from a seed.

They have several windows and tides for a port, in any order and overlapping. Each is tried as
it's drawn and with limits on leaving, and each of those with margins too.
"""
import copy
import random
from collections import Counter
from functools import cache, partial

from report_check import (
    call_at, check_report, date, file_of, first_within, fuel, local, margins_to_keep, minute_of,
    old_timetable, read, run, sailing, window,
)


def draw_windows(rng, count, earliest, latest, longest):
    # On a coarse grid, windows often open together or just touch.
    grid = rng.choice([1, 20])
    starts = [rng.randint(earliest, latest) // grid * grid for _ in range(count)]
    return [window(start, start + rng.randint(0, longest) // grid * grid) for start in starts]


def draw_file(rng):
    lowest = rng.randint(60, 100)
    highest = lowest + rng.choice([0, 5, 30, 50])
    legs, due = [], 0
    for index in range(rng.randint(1, 4)):
        zones = [rng.randint(1, 40) for _ in range(rng.choice([0, 0, 1, 2]))]
        distance = sum(zones) + (0 if zones and rng.random() < 0.3 else rng.randint(1, 400))
        due += distance * 120 // (lowest + highest)
        stay = rng.choice([0, rng.randint(1, 120)])
        leg = {
            "to": f"Port{index}",
            "miles": distance / 10,
            "slow_zones": [
                {"name": f"Zone{at}", "miles": zone / 10, "max_knots": rng.randint(50, 130) / 10}
                for at, zone in enumerate(zones)
            ],
            "windows": draw_windows(rng, rng.randint(1, 3), due - 80, due + 60, 160),
            "min_stay_minutes": stay,
        }
        if rng.random() < 0.4:
            leg["tides"] = draw_windows(rng, rng.randint(2, 6), due - 80, due + stay + 100, 80)
        legs.append(leg)
        due += stay + 20

    # At the lower burn, many speeds round to the same fuel.
    burn = rng.choice([170.125, 170.125, 0.1])
    ship = {"min_knots": lowest / 10, "max_knots": highest / 10, "tonnes_per_day_at_max": burn}
    return file_of(ship, legs)


def limit_leaving(rng, file):
    """Gives most bookings a leave_from, a leave_by or both, and each time an offset of its own."""
    for leg in file["legs"]:
        for booking in leg["windows"]:
            opens, grid = minute_of(booking["opens"]), rng.choice([1, 20])
            leave_from = max(opens, (opens + leg["min_stay_minutes"] + rng.randint(-40, 100)) // grid * grid)
            leave_by = leave_from + rng.randint(0, 120) // grid * grid
            limits = rng.sample([("leave_from", leave_from), ("leave_by", leave_by)], rng.randint(0, 2))
            for field, minute in [("opens", opens), *limits]:
                booking[field] = local(minute, rng.choice([0, 60, -30, 345, -1439]))


def with_margins(rng, file):
    changed = copy.deepcopy(file)
    for leg in changed["legs"]:
        leg["margin_minutes"] = rng.choice([0, 20, rng.randint(1, 30), rng.randint(1, 120)])
    return changed


def refusal(voyage):
    """Why the voyage can't be sailed even flat out, or None if it can."""
    now = 0
    for number, leg in enumerate(voyage.legs, 1):
        start = f"steady-speeds: leg {number}, to {leg.to}, can't be sailed:"
        if not leg.allowed:
            return f"{start} none of its windows is on a tide\n"
        landfall = now + sailing(leg, voyage.speeds[-1])
        arrives = first_within(leg.allowed, landfall)
        if arrives is None:
            return f"{start} the ship can't get there before {date(landfall)} UTC, when no allowed window is left\n"
        ready = arrives + leg.min_stay
        if first_within(leg.exits, ready) is None:
            return f"{start} the stay can't end before {date(ready)} UTC, when no tide is left\n"
        call = call_at(leg, landfall)
        if call is None:
            return f"{start} no booking that she can reach lets her leave\n"
        now = call.leaves
    return None


def paces_of(voyage):
    """For each leg, the minutes and the fuel at each speed."""
    return [
        [(sailing(leg, knots), fuel(voyage, leg, knots)) for knots in voyage.speeds]
        for leg in voyage.legs
    ]


def best(voyage, paces, margins):
    """The least fuel over every choice of speeds and the soonest end for that fuel, or None."""
    leaving = {0: 0}
    for leg, leg_paces, margin in zip(voyage.legs, paces, margins):
        call_from = cache(partial(call_at, leg, margin=margin))
        departures, leaving = leaving, {}
        for departs, so_far in departures.items():
            for minutes, burn in leg_paces:
                if call := call_from(departs + minutes):
                    leaving[call.leaves] = min(leaving.get(call.leaves, so_far + burn), so_far + burn)
    return min(((total, ends) for ends, total in leaving.items()), default=None)


def affordable_margins(voyage, paces):
    """The margins that she keeps, if none may cost her the voyage or burn more than a valid old timetable."""
    old_speeds, old_fault = old_timetable(voyage)
    old_fuel = sum(fuel(voyage, leg, knots) for leg, knots in zip(voyage.legs, old_speeds))

    def can_keep(margins):
        found = best(voyage, paces, margins)
        if found is None:
            fate = "a margin can't be sailed"
        elif not old_fault and found[0] > old_fuel:
            fate = "a margin burns too much"
        else:
            fate = "a margin is kept"
        seen[fate] += 1
        return fate == "a margin is kept"

    return margins_to_keep(voyage, can_keep)


# The draws have to reach each way in which a run can end.
ENDINGS = [
    "Saved:",
    "already burns as little as it can",
    "misses every allowed window",
    "has no tide to leave on",
    "none of its windows is on a tide",
    "when no allowed window is left",
    "when no tide is left",
    "can't leave within its booking",
    "no booking that she can reach lets her leave",
    "is cut from",
    "to 0:00.",
    "ends off the listed tides",
]

MARGIN_FATES = ["a margin is kept", "a margin can't be sailed", "a margin burns too much"]

seen = Counter()


def check(seed, file, paces):
    voyage, result, call_list = read(file), run(file), run(file, "--calls")
    try:
        if reason := refusal(voyage):
            for each in (result, call_list):
                assert (each.returncode, each.stdout, each.stderr) == (1, "", reason), each
        else:
            margins = affordable_margins(voyage, paces)
            found = check_report(voyage, margins, result, call_list)
            assert found == best(voyage, paces, margins), result
    except AssertionError as error:
        raise AssertionError(f"with seed {seed}: {file}") from error
    seen.update(ending for ending in ENDINGS if ending in result.stdout + result.stderr + call_list.stdout)


for seed in range(1000):
    rng = random.Random(seed)
    file = draw_file(rng)
    limited = copy.deepcopy(file)
    limit_leaving(rng, limited)
    paces = paces_of(read(file))
    for drawn in (file, limited):
        check(seed, drawn, paces)
        check(seed, with_margins(rng, drawn), paces)

assert all(seen[ending] >= 5 for ending in ENDINGS + MARGIN_FATES), seen
