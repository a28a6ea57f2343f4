#!/usr/bin/env python3
"""Checks the built program's report on large voyages."""
import re
from functools import cache

from model import CANT_BE_SAILED, KEPT, call_at, margins_to_keep, read, sailing
from program import run, run_within
from report_check import check_report
from voyage_files import file_of, local, minute_of, window


def world_cruise(leg_count, window_minutes):
    """Every third port is tidal, and has a tide table for the whole voyage."""
    tides = [window(minute, minute + 300) for minute in range(0, leg_count * 3000, 745)]
    legs, due = [], 0
    for index in range(leg_count):
        miles = 300 + index * 37 % 400
        due += miles * 4
        leg = {
            "to": f"Port{index}",
            "miles": miles,
            "slow_zones": [{"name": "Approach", "miles": 12.5, "max_knots": 6 + index % 12}],
            "windows": [window(due - window_minutes // 2, due + window_minutes // 2)],
            "min_stay_minutes": 480,
        }
        legs.append(leg | {"tides": tides} if index % 3 == 0 else leg)
        due += 480
    return file_of({"min_knots": 8, "max_knots": 22, "tonnes_per_day_at_max": 170}, legs)


def booked_cruise(leg_count):
    """Each port has a second booking, which opens later and lets her leave sooner."""
    file = world_cruise(leg_count, window_minutes=24 * 60)
    for leg in file["legs"]:
        opens = minute_of(leg["windows"][0]["opens"])
        leg["windows"][0] |= {"leave_from": local(opens + 1500, 60), "leave_by": local(opens + 2400)}
        leg["windows"].append(window(opens + 300, opens + 900) | {"leave_by": local(opens + 1300, 120)})
    return file


def largest_numbers():
    """The longest leg, the widest range of speeds and the most fuel that a file can give."""
    leg = {"to": "Far", "miles": 25000, "min_stay_minutes": 0}
    legs = [leg | {"windows": [window(due - 600, due)]} for due in (15_300, 16_000_000)]
    return file_of({"min_knots": 0.1, "max_knots": 100, "tonnes_per_day_at_max": 10000}, legs)


def with_fixed_margins(file, too_long=()):
    """Each leg wants half an hour in hand, but those in `too_long` want a whole day."""
    for at, leg in enumerate(file["legs"]):
        leg["margin_minutes"] = 1440 if at in too_long else 30
    return file


def margins_flat_out(voyage):
    """The margins that she has at top speed. On these voyages, the fuel cuts none further."""
    @cache
    def next_call(at, departs, margin):
        leg = voyage.legs[at]
        return call_at(leg, departs + sailing(leg, voyage.speeds[-1]), margin)

    def fate_of(margins):
        now = 0
        for at, margin in enumerate(margins):
            if (call := next_call(at, now, margin)) is None:
                return CANT_BE_SAILED
            now = call.leaves
        return KEPT

    kept, _ = margins_to_keep(voyage, fate_of)
    return kept


def check(file, cuts=0):
    voyage, result = read(file), run(file)
    check_report(voyage, margins_flat_out(voyage), result, run(file, "--calls"))
    assert "\nSaved: " in result.stdout
    assert len(result.stderr.splitlines()) == cuts


def check_every_margin_cut():
    """The fuel runs out here, so the margins that she keeps are taken from what's printed."""
    file = with_fixed_margins(world_cruise(leg_count=100, window_minutes=24 * 60), too_long=range(100))

    # She's held in each port and can't make up much time, so she's never a whole day early.
    for leg in file["legs"]:
        leg.pop("tides", None)
        leg["windows"][0]["leave_from"] = local(minute_of(leg["windows"][0]["opens"]) + 720 + 480)
    file["ship"]["max_knots"] = 19

    result = run_within(5, file)
    kept = [60 * int(hours) + int(minutes) for hours, minutes in re.findall(r"(\d+):(\d+)\.", result.stderr)]
    assert len(kept) == 100, kept
    check_report(read(file), kept, result, run(file, "--calls"))


check(world_cruise(leg_count=300, window_minutes=24 * 60))
check(world_cruise(leg_count=100, window_minutes=7 * 24 * 60))
check(booked_cruise(leg_count=300))
check(largest_numbers())
check(with_fixed_margins(world_cruise(leg_count=300, window_minutes=24 * 60)))
check(with_fixed_margins(booked_cruise(leg_count=300), too_long=range(0, 300, 7)), cuts=13)
check_every_margin_cut()
