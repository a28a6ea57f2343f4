"""Checks what the built program printed against model.py.

It uses nothing of the program's, so it also covers the reading and printing that no proof does.
"""
import re
from decimal import ROUND_HALF_UP, Decimal
from fractions import Fraction

from model import call_at, first_within, fuel, highest_speed, old_timetable, sailing
from voyage_files import MINUTE, START, date


def hours(minutes):
    return f"{minutes // 60}:{minutes % 60:02}"


def tonnes(kilograms):
    return f"{kilograms // 1000}.{kilograms % 1000:03}"


def tenths(number):
    return f"{float(number):.1f}"


def cells(table):
    return [re.split(r" {2,}", line) for line in table.splitlines()[1:]]


def call_row(leg, call):
    def shown(minute, zone):
        return (START + minute * MINUTE).astimezone(zone).isoformat(" ", "minutes")

    times = map(shown, (call.arrives, call.leaves), leg.bookings[call.number - 1].zones)
    spaced = [f"{text[:-6]} {text[-6:]}" for text in times]
    return [leg.to, str(call.number), *spaced, hours(call.leaves - call.arrives)]


def tide_note(leg, call):
    """No agent is given a time to leave that's off the tide, without being told so."""
    if first_within(leg.tides, call.leaves) == call.leaves:
        return []
    return [f"The stay at {leg.to} ends off the listed tides, so she can't sail then.\n"]


def cut_lines(voyage, margins):
    return [
        f"The margin on leg {number}, to {leg.to}, is cut from {hours(leg.margin)} to {hours(margin)}.\n"
        for number, (leg, margin) in enumerate(zip(voyage.legs, margins), 1)
        if margin != leg.margin
    ]


def check_report(voyage, margins, result, call_list):
    """Takes only the new speeds from the report, and works out every other figure for itself.

    `margins` are those that she should keep, and `call_list` is the run with --calls. Returns the
    new timetable's fuel and its end.
    """
    cuts = cut_lines(voyage, margins)
    for each in (result, call_list):
        assert (each.returncode, each.stderr) == (0, "".join(f"steady-speeds: {cut}" for cut in cuts)), each
    sections = result.stdout.split("\n\n")
    if cuts:
        assert sections.pop() == "".join(cuts), (result.stdout, cuts)
        sections[-1] += "\n"
    _, passages, *zone_tables, time_summary, fuel_summary = sections
    rows = cells(passages)
    assert len(rows) == len(voyage.legs)
    old_speeds, old_fault = old_timetable(voyage)

    now, sums, new_fuel, old_fuel, zone_rows, call_rows, tide_notes = 0, [0, 0, 0], 0, 0, [], [], []
    for leg, margin, row, old_knots in zip(voyage.legs, margins, rows, old_speeds):
        # A leg that's all slow zone may be shown below the ship's lowest speed at sea.
        knots = max(Fraction(row[2]), voyage.speeds[0])
        assert knots <= voyage.speeds[-1], row
        landfall = now + sailing(leg, knots)
        call = call_at(leg, landfall, margin)
        assert call is not None, row
        arrives, leaves = call.arrives, call.leaves
        call_rows.append(call_row(leg, call))
        tide_notes += tide_note(leg, call)

        burn, old_burn = fuel(voyage, leg, knots), fuel(voyage, leg, old_knots)
        expected = [
            leg.to, date(now), tenths(highest_speed(leg, knots)), hours(landfall - now),
            hours(arrives - landfall), date(arrives), hours(leaves - arrives), tonnes(burn),
            tenths(highest_speed(leg, old_knots)), tonnes(old_burn),
        ]
        assert row == expected, (row, expected)
        for name, (miles, limit) in zip(leg.zone_names, leg.stretches[1:]):
            zone_rows.append([leg.to, name, tenths(miles), tenths(min(knots, limit))])

        parts = (landfall - now, arrives - landfall, leaves - arrives)
        sums = [total + part for total, part in zip(sums, parts)]
        now, new_fuel, old_fuel = leaves, new_fuel + burn, old_fuel + old_burn

    call_table, *notes = call_list.stdout.split("\n\n")
    assert (cells(call_table), notes) == (call_rows, tide_notes), (call_list.stdout, call_rows, tide_notes)
    assert [cells(table) for table in zone_tables] == ([zone_rows] if zone_rows else [])
    assert time_summary == (
        f"The voyage takes {hours(now)}: {hours(sums[0])} sailing, {hours(sums[1])} waiting and "
        f"{hours(sums[2])} in port. It ends at {date(now)}."
    ), time_summary

    saved = old_fuel - new_fuel
    if old_fault:
        verdict = f"The old timetable isn't valid: {old_fault}."
    elif saved == 0:
        verdict = "The old timetable already burns as little as it can."
    else:
        assert saved > 0
        percent = Decimal(100 * saved / old_fuel).quantize(Decimal("0.1"), ROUND_HALF_UP)
        verdict = f"Saved: {tonnes(saved)} t ({percent}%)"
    expected = f"New fuel: {tonnes(new_fuel)} t\nOld fuel: {tonnes(old_fuel)} t\n{verdict}\n"
    assert fuel_summary == expected, (fuel_summary, expected)
    return new_fuel, now
