"""Runs the built program, $PROGRAM, and checks what it prints against the file that it was given.

It's written from README.md and NOTES.md, and uses nothing of the program's, so it also covers the
reading and printing that no proof does. Times are minutes from START, and fuel is in kilograms.
"""
import bisect
import json
import math
import os
import re
import subprocess
from collections import namedtuple
from datetime import datetime, timedelta, timezone
from decimal import ROUND_HALF_UP, Decimal
from fractions import Fraction
from functools import partial

START = datetime(2027, 1, 1, tzinfo=timezone.utc)
MINUTE = timedelta(minutes=1)
ANY_TIME = [(-math.inf, math.inf)]

# `allowed` is when she may arrive, and `exits` is when the tide lets her stay end. `stretches` has
# the miles and the limit of the open water, and then of each slow zone.
Leg = namedtuple("Leg", "to zone_names stretches allowed tides exits min_stay bookings margin")
# Here `allowed` has a span for each tide that meets this booking, and `zones` are for the list of calls.
Booking = namedtuple("Booking", "opens closes allowed leave_from leave_by zones")
Call = namedtuple("Call", "leaves arrives number")
Voyage = namedtuple("Voyage", "speeds tonnes_per_day legs")


def local(minute, offset=-570):
    return (START + minute * MINUTE).astimezone(timezone(offset * MINUTE)).isoformat()


def window(opens, closes):
    return {"opens": local(opens), "closes": local(closes)}


def file_of(ship, legs):
    return {"ship": ship, "from": "Home", "departs": START.isoformat(), "legs": legs}


def exact(number):
    return Fraction(str(number))


def minute_of(text):
    return (datetime.fromisoformat(text) - START) // MINUTE


def spans(windows):
    return [(minute_of(each["opens"]), minute_of(each["closes"])) for each in windows]


def read_booking(entry, tides):
    opens, closes = minute_of(entry["opens"]), minute_of(entry["closes"])
    meetings = [(max(opens, start), min(closes, end)) for start, end in tides]
    departure = entry.get("leave_from") or entry.get("leave_by") or entry["opens"]
    return Booking(
        opens=opens,
        closes=closes,
        allowed=[(start, end) for start, end in meetings if start <= end],
        leave_from=minute_of(entry["leave_from"]) if "leave_from" in entry else -math.inf,
        leave_by=minute_of(entry["leave_by"]) if "leave_by" in entry else math.inf,
        zones=[datetime.fromisoformat(text).tzinfo for text in (entry["opens"], departure)],
    )


def read(file):
    ship, legs = file["ship"], []
    for leg in file["legs"]:
        zones = leg.get("slow_zones", [])
        slow = [(exact(zone["miles"]), exact(zone["max_knots"])) for zone in zones]
        open_water = exact(leg["miles"]) - sum(miles for miles, _ in slow)
        tides = spans(leg["tides"]) if "tides" in leg else ANY_TIME
        bookings = [read_booking(entry, tides) for entry in leg["windows"]]
        legs.append(Leg(
            to=leg["to"],
            zone_names=[zone["name"] for zone in zones],
            stretches=[(open_water, math.inf)] + slow,
            allowed=[span for booking in bookings for span in booking.allowed],
            tides=tides,
            exits=ANY_TIME if leg is file["legs"][-1] else tides,
            min_stay=leg["min_stay_minutes"],
            bookings=bookings,
            margin=leg.get("margin_minutes", 0),
        ))

    tenths = range(int(exact(ship["min_knots"]) * 10), int(exact(ship["max_knots"]) * 10) + 1)
    return Voyage([Fraction(each, 10) for each in tenths], exact(ship["tonnes_per_day_at_max"]), legs)


def first_within(windows, time):
    return min((max(opens, time) for opens, closes in windows if closes >= time), default=None)


def first_exit(leg, booking, arrives):
    leaves = first_within(leg.exits, max(arrives + leg.min_stay, booking.leave_from))
    return leaves if leaves is not None and leaves <= booking.leave_by else None


def call_under(leg, number, span, landfall):
    booking = leg.bookings[number - 1]
    arrives = first_within([span], landfall)
    if arrives is not None and (leaves := first_exit(leg, booking, arrives)) is not None:
        return Call(leaves, arrives, number)
    return None


def call_at(leg, landfall, margin=0):
    """The call with the margin that leaves soonest, enters soonest and is listed first, or None."""
    return min((
        call_under(leg, number, span, landfall)
        for number, booking in enumerate(leg.bookings, 1)
        for span in booking.allowed
        if call_under(leg, number, span, landfall + margin)
    ), default=None)


def sailing(leg, knots):
    return sum(math.ceil(miles * 60 / min(knots, limit)) for miles, limit in leg.stretches)


def fuel(voyage, leg, knots):
    def kilograms(miles, speed):
        return 1000 * voyage.tonnes_per_day * (speed / voyage.speeds[-1]) ** 3 * miles / speed / 24

    burns = [kilograms(miles, min(knots, limit)) for miles, limit in leg.stretches]
    return sum(math.floor(burn + Fraction(1, 2)) for burn in burns)


def highest_speed(leg, knots):
    return max(min(knots, limit) for miles, limit in leg.stretches if miles > 0)


def old_timetable(voyage):
    """Returns each leg's speed, and the first rule that's broken, or None."""
    now, speeds, faults = 0, [], []
    for number, leg in enumerate(voyage.legs, 1):
        knots = voyage.speeds[-1]
        arrives = now + sailing(leg, knots)
        reachable = [span for span in leg.allowed if span[1] >= arrives]
        if not reachable:
            faults.append(f"leg {number}, to {leg.to}, misses every allowed window")
        elif (middle := sum(min(reachable)) // 2) >= arrives:
            knots = next(speed for speed in voyage.speeds if now + sailing(leg, speed) <= middle)
            arrives = middle

        now = first_within(leg.exits, arrives + leg.min_stay)
        if now is None:
            faults.append(f"leg {number}, to {leg.to}, has no tide to leave on")
            now = arrives + leg.min_stay

        exits = [first_exit(leg, each, arrives) for each in leg.bookings if each.opens <= arrives <= each.closes]
        if exits := [leaves for leaves in exits if leaves is not None]:
            now = min(exits)
        else:
            faults.append(f"leg {number}, to {leg.to}, can't leave within its booking")
        speeds.append(knots)
    return speeds, faults[0] if faults else None


def date(minute):
    return f"{START + minute * MINUTE:%Y-%m-%d %H:%M}"


def hours(minutes):
    return f"{minutes // 60}:{minutes % 60:02}"


def tonnes(kilograms):
    return f"{kilograms // 1000}.{kilograms % 1000:03}"


def tenths(number):
    return f"{float(number):.1f}"


def cells(table):
    return [re.split(r" {2,}", line) for line in table.splitlines()[1:]]


def run(file, *options):
    command = [os.environ["PROGRAM"], *options]
    return subprocess.run(command, input=json.dumps(file), capture_output=True, text=True)


def call_row(leg, call):
    def shown(minute, zone):
        return (START + minute * MINUTE).astimezone(zone).isoformat(" ", "minutes")

    times = map(shown, (call.arrives, call.leaves), leg.bookings[call.number - 1].zones)
    spaced = [f"{text[:-6]} {text[-6:]}" for text in times]
    return [leg.to, str(call.number), *spaced, hours(call.leaves - call.arrives)]


def tide_note(leg, call):
    """No agent is given a time to leave that's off the tide, without being told so."""
    if first_within(leg.tides, call.leaves) == call.leaves:
        return []
    return [f"The stay at {leg.to} ends off the listed tides, so she can't sail then.\n"]


def margins_to_keep(voyage, can_keep):
    """The whole margins that `can_keep` allows, in order, and then the most of each of the others."""
    kept = [0] * len(voyage.legs)

    def is_too_much(at, margin):
        return not can_keep(kept[:at] + [margin] + kept[at + 1:])

    for at, leg in enumerate(voyage.legs):
        if leg.margin > 0 and not is_too_much(at, leg.margin):
            kept[at] = leg.margin
    for at, leg in enumerate(voyage.legs):
        if kept[at] < leg.margin:
            kept[at] = bisect.bisect_left(range(1, leg.margin), True, key=partial(is_too_much, at))
    return kept


def cut_lines(voyage, margins):
    return [
        f"The margin on leg {number}, to {leg.to}, is cut from {hours(leg.margin)} to {hours(margin)}.\n"
        for number, (leg, margin) in enumerate(zip(voyage.legs, margins), 1)
        if margin != leg.margin
    ]


def check_report(voyage, margins, result, call_list):
    """Takes only the new speeds from the report, and works out every other figure for itself.

    `margins` are those that she should keep, and `call_list` is the run with --calls. Returns the
    new timetable's fuel and its end.
    """
    cuts = cut_lines(voyage, margins)
    for each in (result, call_list):
        assert (each.returncode, each.stderr) == (0, "".join(f"steady-speeds: {cut}" for cut in cuts)), each
    sections = result.stdout.split("\n\n")
    if cuts:
        assert sections.pop() == "".join(cuts), (result.stdout, cuts)
        sections[-1] += "\n"
    _, passages, *zone_tables, time_summary, fuel_summary = sections
    rows = cells(passages)
    assert len(rows) == len(voyage.legs)
    old_speeds, old_fault = old_timetable(voyage)

    now, sums, new_fuel, old_fuel, zone_rows, call_rows, tide_notes = 0, [0, 0, 0], 0, 0, [], [], []
    for leg, margin, row, old_knots in zip(voyage.legs, margins, rows, old_speeds):
        # A leg that's all slow zone may be shown below the ship's lowest speed at sea.
        knots = max(Fraction(row[2]), voyage.speeds[0])
        assert knots <= voyage.speeds[-1], row
        landfall = now + sailing(leg, knots)
        call = call_at(leg, landfall, margin)
        assert call is not None, row
        arrives, leaves = call.arrives, call.leaves
        call_rows.append(call_row(leg, call))
        tide_notes += tide_note(leg, call)

        burn, old_burn = fuel(voyage, leg, knots), fuel(voyage, leg, old_knots)
        expected = [
            leg.to, date(now), tenths(highest_speed(leg, knots)), hours(landfall - now),
            hours(arrives - landfall), date(arrives), hours(leaves - arrives), tonnes(burn),
            tenths(highest_speed(leg, old_knots)), tonnes(old_burn),
        ]
        assert row == expected, (row, expected)
        for name, (miles, limit) in zip(leg.zone_names, leg.stretches[1:]):
            zone_rows.append([leg.to, name, tenths(miles), tenths(min(knots, limit))])

        parts = (landfall - now, arrives - landfall, leaves - arrives)
        sums = [total + part for total, part in zip(sums, parts)]
        now, new_fuel, old_fuel = leaves, new_fuel + burn, old_fuel + old_burn

    call_table, *notes = call_list.stdout.split("\n\n")
    assert (cells(call_table), notes) == (call_rows, tide_notes), (call_list.stdout, call_rows, tide_notes)
    assert [cells(table) for table in zone_tables] == ([zone_rows] if zone_rows else [])
    assert time_summary == (
        f"The voyage takes {hours(now)}: {hours(sums[0])} sailing, {hours(sums[1])} waiting and "
        f"{hours(sums[2])} in port. It ends at {date(now)}."
    ), time_summary

    saved = old_fuel - new_fuel
    if old_fault:
        verdict = f"The old timetable isn't valid: {old_fault}."
    elif saved == 0:
        verdict = "The old timetable already burns as little as it can."
    else:
        assert saved > 0
        percent = Decimal(100 * saved / old_fuel).quantize(Decimal("0.1"), ROUND_HALF_UP)
        verdict = f"Saved: {tonnes(saved)} t ({percent}%)"
    expected = f"New fuel: {tonnes(new_fuel)} t\nOld fuel: {tonnes(old_fuel)} t\n{verdict}\n"
    assert fuel_summary == expected, (fuel_summary, expected)
    return new_fuel, now
