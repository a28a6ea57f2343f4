#!/usr/bin/env python3
"""Runs the built program, $PROGRAM, on large voyages, and checks what it prints against the file.

It uses nothing of the program's, so it also covers the reading and printing that no proof does.
"""
import json
import math
import os
import re
import subprocess
from datetime import datetime, timedelta, timezone
from fractions import Fraction

START = datetime(2027, 1, 1, tzinfo=timezone.utc)
MINUTE = timedelta(minutes=1)


def window(opens, closes):
    def local(minute):
        return (START + minute * MINUTE).astimezone(timezone(timedelta(hours=-9.5))).isoformat()

    return {"opens": local(opens), "closes": local(closes)}


def voyage_of(ship, legs):
    return {"ship": ship, "from": "Home", "departs": START.isoformat(), "legs": legs}


def world_cruise(leg_count, window_minutes):
    """Every third port is tidal, and has a tide table for the whole voyage."""
    tides = [window(minute, minute + 300) for minute in range(0, leg_count * 3000, 745)]
    legs, due = [], 0
    for index in range(leg_count):
        miles = 300 + index * 37 % 400
        due += miles * 4
        leg = {
            "to": f"Port{index}",
            "miles": miles,
            "slow_zones": [{"name": "Approach", "miles": 12.5, "max_knots": 6 + index % 12}],
            "windows": [window(due - window_minutes // 2, due + window_minutes // 2)],
            "min_stay_minutes": 480,
        }
        legs.append(leg | {"tides": tides} if index % 3 == 0 else leg)
        due += 480
    return voyage_of({"min_knots": 8, "max_knots": 22, "tonnes_per_day_at_max": 170}, legs)


def largest_numbers():
    """The longest leg, the widest range of speeds and the most fuel that a file can give."""
    leg = {"to": "Far", "miles": 25000, "min_stay_minutes": 0}
    legs = [leg | {"windows": [window(due - 600, due)]} for due in (15_300, 16_000_000)]
    return voyage_of({"min_knots": 0.1, "max_knots": 100, "tonnes_per_day_at_max": 10000}, legs)


def minutes(text):
    hours, rest = text.split(":")
    return int(hours) * 60 + int(rest)


def moment(text):
    return datetime.fromisoformat(text + "+00:00")


def is_within(windows, time):
    parse = datetime.fromisoformat
    return any(parse(each["opens"]) <= time <= parse(each["closes"]) for each in windows)


def check(voyage):
    run = subprocess.run(
        [os.environ["PROGRAM"]], input=json.dumps(voyage), stdout=subprocess.PIPE, text=True, check=True
    )
    rows = [re.split(r" {2,}", line) for line in run.stdout.split("\n\n")[1].splitlines()[1:]]
    ship, legs = voyage["ship"], voyage["legs"]
    assert len(rows) == len(legs)

    now, sums, new_fuel, old_fuel = START, [0, 0, 0], 0, 0
    for leg, row in zip(legs, rows):
        name, departs, knots, sailing, waiting, arrives, stay, fuel, _, old = row
        knots, arrives = Fraction(knots), moment(arrives)
        sailing, waiting, stay = minutes(sailing), minutes(waiting), minutes(stay)
        assert name == leg["to"] and moment(departs) == now, row
        assert Fraction(str(ship["min_knots"])) <= knots <= ship["max_knots"], row

        zones = leg.get("slow_zones", [])
        stretches = [(Fraction(zone["miles"]), min(knots, zone["max_knots"])) for zone in zones]
        stretches.append((leg["miles"] - sum(miles for miles, _ in stretches), knots))
        assert sailing == sum(math.ceil(miles * 60 / speed) for miles, speed in stretches), row
        full_speed_days = sum(m / v / 24 * (Fraction(v) / ship["max_knots"]) ** 3 for m, v in stretches)
        assert abs(Fraction(fuel) - ship["tonnes_per_day_at_max"] * full_speed_days) <= 0.001, row

        assert waiting >= 0 and arrives == now + (sailing + waiting) * MINUTE, row
        assert is_within(leg["windows"], arrives) and stay >= leg["min_stay_minutes"], row
        now = arrives + stay * MINUTE
        if "tides" in leg:
            assert is_within(leg["tides"], arrives), row
            assert leg is legs[-1] or is_within(leg["tides"], now), row

        sums = [total + part for total, part in zip(sums, (sailing, waiting, stay))]
        new_fuel += Fraction(fuel)
        old_fuel += Fraction(old)

    summary = re.search(r"takes (\S+): (\S+) sailing, (\S+) waiting and (\S+) in port", run.stdout)
    assert [minutes(part) for part in summary.groups()] == [(now - START) // MINUTE] + sums
    totals = re.search(r"New fuel: (\S+) t\nOld fuel: (\S+) t\nSaved: (\S+) t", run.stdout)
    assert [Fraction(part) for part in totals.groups()] == [new_fuel, old_fuel, old_fuel - new_fuel]


check(world_cruise(leg_count=300, window_minutes=24 * 60))
check(world_cruise(leg_count=100, window_minutes=7 * 24 * 60))
check(largest_numbers())
