"""Runs the built program, $PROGRAM, and checks what it prints against the file that it was given.

It's written from README.md and NOTES.md, and uses nothing of the program's, so it also covers the
reading and printing that no proof does. Times are minutes from START, and fuel is in kilograms.
"""
import json
import math
import os
import re
import subprocess
from collections import namedtuple
from datetime import datetime, timedelta, timezone
from decimal import ROUND_HALF_UP, Decimal
from fractions import Fraction

START = datetime(2027, 1, 1, tzinfo=timezone.utc)
MINUTE = timedelta(minutes=1)
ANY_TIME = [(-math.inf, math.inf)]

# `allowed` is when she may arrive, and `exits` is when she may leave. `stretches` has the miles and
# the limit of the open water, and then of each slow zone.
Leg = namedtuple("Leg", "to zone_names stretches allowed exits min_stay")
Voyage = namedtuple("Voyage", "speeds tonnes_per_day legs")


def window(opens, closes):
    def local(minute):
        return (START + minute * MINUTE).astimezone(timezone(timedelta(hours=-9.5))).isoformat()

    return {"opens": local(opens), "closes": local(closes)}


def file_of(ship, legs):
    return {"ship": ship, "from": "Home", "departs": START.isoformat(), "legs": legs}


def exact(number):
    return Fraction(str(number))


def spans(windows):
    def minute(text):
        return (datetime.fromisoformat(text) - START) // MINUTE

    return [(minute(each["opens"]), minute(each["closes"])) for each in windows]


def read(file):
    ship, legs = file["ship"], []
    for leg in file["legs"]:
        zones = leg.get("slow_zones", [])
        slow = [(exact(zone["miles"]), exact(zone["max_knots"])) for zone in zones]
        open_water = exact(leg["miles"]) - sum(miles for miles, _ in slow)
        tides = spans(leg["tides"]) if "tides" in leg else ANY_TIME
        meetings = [(max(a, c), min(b, d)) for a, b in spans(leg["windows"]) for c, d in tides]
        legs.append(Leg(
            to=leg["to"],
            zone_names=[zone["name"] for zone in zones],
            stretches=[(open_water, math.inf)] + slow,
            allowed=[(opens, closes) for opens, closes in meetings if opens <= closes],
            exits=ANY_TIME if leg is file["legs"][-1] else tides,
            min_stay=leg["min_stay_minutes"],
        ))

    tenths = range(int(exact(ship["min_knots"]) * 10), int(exact(ship["max_knots"]) * 10) + 1)
    return Voyage([Fraction(each, 10) for each in tenths], exact(ship["tonnes_per_day_at_max"]), legs)


def first_within(windows, time):
    return min((max(opens, time) for opens, closes in windows if closes >= time), default=None)


def sailing(leg, knots):
    return sum(math.ceil(miles * 60 / min(knots, limit)) for miles, limit in leg.stretches)


def fuel(voyage, leg, knots):
    def kilograms(miles, speed):
        return 1000 * voyage.tonnes_per_day * (speed / voyage.speeds[-1]) ** 3 * miles / speed / 24

    burns = [kilograms(miles, min(knots, limit)) for miles, limit in leg.stretches]
    return sum(math.floor(burn + Fraction(1, 2)) for burn in burns)


def highest_speed(leg, knots):
    return max(min(knots, limit) for miles, limit in leg.stretches if miles > 0)


def old_timetable(voyage):
    """Returns each leg's speed, and the first rule that's broken, or None."""
    now, speeds, faults = 0, [], []
    for number, leg in enumerate(voyage.legs, 1):
        knots = voyage.speeds[-1]
        arrives = now + sailing(leg, knots)
        reachable = [span for span in leg.allowed if span[1] >= arrives]
        if not reachable:
            faults.append(f"leg {number}, to {leg.to}, misses every allowed window")
        elif (middle := sum(min(reachable)) // 2) >= arrives:
            knots = next(speed for speed in voyage.speeds if now + sailing(leg, speed) <= middle)
            arrives = middle

        now = first_within(leg.exits, arrives + leg.min_stay)
        if now is None:
            faults.append(f"leg {number}, to {leg.to}, has no tide to leave on")
            now = arrives + leg.min_stay
        speeds.append(knots)
    return speeds, faults[0] if faults else None


def date(minute):
    return f"{START + minute * MINUTE:%Y-%m-%d %H:%M}"


def hours(minutes):
    return f"{minutes // 60}:{minutes % 60:02}"


def tonnes(kilograms):
    return f"{kilograms // 1000}.{kilograms % 1000:03}"


def tenths(number):
    return f"{float(number):.1f}"


def cells(table):
    return [re.split(r" {2,}", line) for line in table.splitlines()[1:]]


def run(file):
    return subprocess.run([os.environ["PROGRAM"]], input=json.dumps(file), capture_output=True, text=True)


def check_report(voyage, result):
    """Takes only the new speeds from the report, and works out every other figure for itself.

    Returns the new timetable's fuel and its end.
    """
    assert (result.returncode, result.stderr) == (0, ""), result
    _, passages, *zone_tables, time_summary, fuel_summary = result.stdout.split("\n\n")
    rows = cells(passages)
    assert len(rows) == len(voyage.legs)
    old_speeds, old_fault = old_timetable(voyage)

    now, sums, new_fuel, old_fuel, zone_rows = 0, [0, 0, 0], 0, 0, []
    for leg, row, old_knots in zip(voyage.legs, rows, old_speeds):
        # A leg that's all slow zone may be shown below the ship's lowest speed at sea.
        knots = max(Fraction(row[2]), voyage.speeds[0])
        assert knots <= voyage.speeds[-1], row
        landfall = now + sailing(leg, knots)
        arrives = first_within(leg.allowed, landfall)
        assert arrives is not None, row
        leaves = first_within(leg.exits, arrives + leg.min_stay)
        assert leaves is not None, row

        burn, old_burn = fuel(voyage, leg, knots), fuel(voyage, leg, old_knots)
        expected = [
            leg.to, date(now), tenths(highest_speed(leg, knots)), hours(landfall - now),
            hours(arrives - landfall), date(arrives), hours(leaves - arrives), tonnes(burn),
            tenths(highest_speed(leg, old_knots)), tonnes(old_burn),
        ]
        assert row == expected, (row, expected)
        for name, (miles, limit) in zip(leg.zone_names, leg.stretches[1:]):
            zone_rows.append([leg.to, name, tenths(miles), tenths(min(knots, limit))])

        parts = (landfall - now, arrives - landfall, leaves - arrives)
        sums = [total + part for total, part in zip(sums, parts)]
        now, new_fuel, old_fuel = leaves, new_fuel + burn, old_fuel + old_burn

    assert [cells(table) for table in zone_tables] == ([zone_rows] if zone_rows else [])
    assert time_summary == (
        f"The voyage takes {hours(now)}: {hours(sums[0])} sailing, {hours(sums[1])} waiting and "
        f"{hours(sums[2])} in port. It ends at {date(now)}."
    ), time_summary

    saved = old_fuel - new_fuel
    if old_fault:
        verdict = f"The old timetable isn't valid: {old_fault}."
    elif saved == 0:
        verdict = "The old timetable already burns as little as it can."
    else:
        assert saved > 0
        percent = Decimal(100 * saved / old_fuel).quantize(Decimal("0.1"), ROUND_HALF_UP)
        verdict = f"Saved: {tonnes(saved)} t ({percent}%)"
    expected = f"New fuel: {tonnes(new_fuel)} t\nOld fuel: {tonnes(old_fuel)} t\n{verdict}\n"
    assert fuel_summary == expected, (fuel_summary, expected)
    return new_fuel, now
