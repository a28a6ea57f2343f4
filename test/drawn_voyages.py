#!/usr/bin/env python3
"""Checks the built program's report, or its refusal, on small voyages that are drawn from a seed.

They have several windows and tides for a port, in any order and overlapping. Each is tried as
it's drawn and with limits on leaving, and each of those with margins too.
"""
import copy
import random
from collections import Counter
from concurrent.futures import ThreadPoolExecutor

from model import BURNS_TOO_MUCH, CANT_BE_SAILED, KEPT, affordable_margins, best, paces_of, read, refusal
from program import run
from report_check import check_report
from voyage_files import file_of, local, minute_of, window


def draw_windows(rng, count, earliest, latest, longest):
    # On a coarse grid, windows often open together or just touch.
    grid = rng.choice([1, 20])
    starts = [rng.randint(earliest, latest) // grid * grid for _ in range(count)]
    return [window(start, start + rng.randint(0, longest) // grid * grid) for start in starts]


def draw_file(rng):
    lowest = rng.randint(60, 100)
    highest = lowest + rng.choice([0, 5, 30, 50])
    legs, due = [], 0
    for index in range(rng.randint(1, 4)):
        zones = [rng.randint(1, 40) for _ in range(rng.choice([0, 0, 1, 2]))]
        distance = sum(zones) + (0 if zones and rng.random() < 0.3 else rng.randint(1, 400))
        due += distance * 120 // (lowest + highest)
        stay = rng.choice([0, rng.randint(1, 120)])
        leg = {
            "to": f"Port{index}",
            "miles": distance / 10,
            "slow_zones": [
                {"name": f"Zone{at}", "miles": zone / 10, "max_knots": rng.randint(50, 130) / 10}
                for at, zone in enumerate(zones)
            ],
            "windows": draw_windows(rng, rng.randint(1, 3), due - 80, due + 60, 160),
            "min_stay_minutes": stay,
        }
        if rng.random() < 0.4:
            leg["tides"] = draw_windows(rng, rng.randint(2, 6), due - 80, due + stay + 100, 80)
        legs.append(leg)
        due += stay + 20

    # At the lower burn, many speeds round to the same fuel.
    burn = rng.choice([170.125, 170.125, 0.1])
    ship = {"min_knots": lowest / 10, "max_knots": highest / 10, "tonnes_per_day_at_max": burn}
    return file_of(ship, legs)


def limit_leaving(rng, file):
    """Gives most bookings a leave_from, a leave_by or both, and each time an offset of its own."""
    for leg in file["legs"]:
        for booking in leg["windows"]:
            opens, grid = minute_of(booking["opens"]), rng.choice([1, 20])
            leave_from = max(opens, (opens + leg["min_stay_minutes"] + rng.randint(-40, 100)) // grid * grid)
            leave_by = leave_from + rng.randint(0, 120) // grid * grid
            limits = rng.sample([("leave_from", leave_from), ("leave_by", leave_by)], rng.randint(0, 2))
            for field, minute in [("opens", opens), *limits]:
                booking[field] = local(minute, rng.choice([0, 60, -30, 345, -1439]))


def with_drawn_margins(rng, file):
    changed = copy.deepcopy(file)
    for leg in changed["legs"]:
        leg["margin_minutes"] = rng.choice([0, 20, rng.randint(1, 30), rng.randint(1, 120)])
    return changed


# The draws have to reach each way in which a run can end.
ENDINGS = [
    "Saved:",
    "already burns as little as it can",
    "misses every allowed window",
    "has no tide to leave on",
    "none of its windows is on a tide",
    "when no allowed window is left",
    "when no tide is left",
    "can't leave within its booking",
    "no booking that she can reach lets her leave",
    "is cut from",
    "to 0:00.",
    "ends off the listed tides",
]

MARGIN_FATES = [KEPT, CANT_BE_SAILED, BURNS_TOO_MUCH]


def check(seed, file, paces):
    """Returns the endings and the fates of margins that this file reached."""
    voyage, result, call_list = read(file), run(file), run(file, "--calls")
    fates = []
    try:
        if reason := refusal(voyage):
            for each in (result, call_list):
                assert (each.returncode, each.stdout, each.stderr) == (1, "", reason), each
        else:
            margins, fates = affordable_margins(voyage, paces)
            found = check_report(voyage, margins, result, call_list)
            assert found == best(voyage, paces, margins), result
    except AssertionError as error:
        raise AssertionError(f"with seed {seed}: {file}") from error
    printed = result.stdout + result.stderr + call_list.stdout
    return fates + [ending for ending in ENDINGS if ending in printed]


def check_seed(seed):
    rng = random.Random(seed)
    file = draw_file(rng)
    limited = copy.deepcopy(file)
    limit_leaving(rng, limited)
    paces = paces_of(read(file))
    reached = []
    for drawn in (file, limited):
        reached += check(seed, drawn, paces)
        reached += check(seed, with_drawn_margins(rng, drawn), paces)
    return reached


# Most of the time goes on starting the program, so a few seeds are checked at once.
with ThreadPoolExecutor(4) as pool:
    seen = Counter(each for reached in pool.map(check_seed, range(1000)) for each in reached)

assert all(seen[ending] >= 5 for ending in ENDINGS + MARGIN_FATES), seen
