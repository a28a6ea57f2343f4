#!/usr/bin/env python3
"""Checks the built program's report on large voyages."""
from report_check import check_report, file_of, local, minute_of, read, run, window


def world_cruise(leg_count, window_minutes):
    """Every third port is tidal, and has a tide table for the whole voyage."""
    tides = [window(minute, minute + 300) for minute in range(0, leg_count * 3000, 745)]
    legs, due = [], 0
    for index in range(leg_count):
        miles = 300 + index * 37 % 400
        due += miles * 4
        leg = {
            "to": f"Port{index}",
            "miles": miles,
            "slow_zones": [{"name": "Approach", "miles": 12.5, "max_knots": 6 + index % 12}],
            "windows": [window(due - window_minutes // 2, due + window_minutes // 2)],
            "min_stay_minutes": 480,
        }
        legs.append(leg | {"tides": tides} if index % 3 == 0 else leg)
        due += 480
    return file_of({"min_knots": 8, "max_knots": 22, "tonnes_per_day_at_max": 170}, legs)


def booked_cruise(leg_count):
    """Each port has a second booking, which opens later and lets her leave sooner."""
    file = world_cruise(leg_count, window_minutes=24 * 60)
    for leg in file["legs"]:
        opens = minute_of(leg["windows"][0]["opens"])
        leg["windows"][0] |= {"leave_from": local(opens + 1500, 60), "leave_by": local(opens + 2400)}
        leg["windows"].append(window(opens + 300, opens + 900) | {"leave_by": local(opens + 1300, 120)})
    return file


def largest_numbers():
    """The longest leg, the widest range of speeds and the most fuel that a file can give."""
    leg = {"to": "Far", "miles": 25000, "min_stay_minutes": 0}
    legs = [leg | {"windows": [window(due - 600, due)]} for due in (15_300, 16_000_000)]
    return file_of({"min_knots": 0.1, "max_knots": 100, "tonnes_per_day_at_max": 10000}, legs)


def check(file):
    result = run(file)
    check_report(read(file), result, run(file, "--calls"))
    assert "\nSaved: " in result.stdout


check(world_cruise(leg_count=300, window_minutes=24 * 60))
check(world_cruise(leg_count=100, window_minutes=7 * 24 * 60))
check(booked_cruise(leg_count=300))
check(largest_numbers())
