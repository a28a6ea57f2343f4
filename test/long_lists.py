#!/usr/bin/env python3
"""Checks that no list in the file costs the square of its length.

Each run needs a second or two of processor time, where the square would take half a minute or more.
"""
from program import run_within
from voyage_files import date, file_of, local, window

COUNT = 100_000
CPU_SECONDS = 15

# She takes an hour and 100 kg over each leg.
SHIP = {"min_knots": 10, "max_knots": 10, "tonnes_per_day_at_max": 2.4}
LEG = {"to": "Port", "miles": 10, "min_stay_minutes": 0}


def check(legs, ends, tonnes, cuts=0):
    result = run_within(CPU_SECONDS, file_of(SHIP, legs))
    lines = result.stderr.splitlines()
    assert (result.returncode, len(lines)) == (0, cuts), lines[:5]
    assert all(line.endswith("is cut from 0:01 to 0:00.") for line in lines), lines[:5]
    assert f"It ends at {date(ends)}.\n\nNew fuel: {tonnes:.3f} t\n" in result.stdout


def many_windows_and_tides():
    windows = [window(10 * at, 10 * at + 5) for at in range(COUNT)]
    tides = [window(10 * at + 3, 10 * at + 8) for at in reversed(range(COUNT))]
    check([LEG | {"windows": windows, "tides": tides}], ends=63, tonnes=0.1)


def many_bookings_and_tides():
    """Every booking is open on every tide, and only the last one lets her leave on a tide."""
    tides = [window(10 * at + 3, 10 * at + 8) for at in reversed(range(COUNT))]
    windows = [
        window(0, 10 * COUNT) | {"leave_from": local(10 * at + 9), "leave_by": local(10 * at + 12)}
        for at in range(COUNT)
    ]
    windows[-1] |= {"leave_from": local(10 * COUNT - 2)}
    last = LEG | {"windows": [window(0, 20 * COUNT)]}
    check([LEG | {"windows": windows, "tides": tides}, last], ends=10 * COUNT + 58, tonnes=0.2)


def many_legs():
    hours = range(1, 2 * COUNT + 1)
    legs = [LEG | {"windows": [window(60 * hour, 60 * hour)]} for hour in hours]
    check(legs, ends=60 * len(legs), tonnes=len(legs) / 10)


def many_margins():
    """Every other leg has no time to spare, so its margin is cut."""
    legs = [
        LEG | {"windows": [window(60 * hour, 60 * hour + hour % 2)], "margin_minutes": 1}
        for hour in range(1, COUNT + 1)
    ]
    check(legs, ends=60 * COUNT, tonnes=COUNT / 10, cuts=COUNT // 2)


def many_slow_zones():
    zones = [{"name": "Zone", "miles": 0.1, "max_knots": 10}] * (2 * COUNT)
    leg = LEG | {"miles": len(zones) / 10, "slow_zones": zones, "windows": [window(0, len(zones))]}
    check([leg], ends=len(zones), tonnes=len(zones) / 1000)


many_windows_and_tides()
many_bookings_and_tides()
many_legs()
many_margins()
many_slow_zones()
