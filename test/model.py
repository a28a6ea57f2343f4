"""A slow, plain model of what the program should decide for a voyage file.

It's written from README.md and NOTES.md, and uses nothing of the program's. Times are minutes from
the voyage's start, and fuel is in kilograms.
"""
import bisect
import math
from collections import namedtuple
from datetime import datetime
from fractions import Fraction
from functools import cache, partial

from voyage_files import date, minute_of

ANY_TIME = [(-math.inf, math.inf)]

# `allowed` is when she may arrive, and `exits` is when the tide lets her stay end. `stretches` has
# the miles and the limit of the open water, and then of each slow zone.
Leg = namedtuple("Leg", "to zone_names stretches allowed tides exits min_stay bookings margin")
# Here `allowed` has a span for each tide that meets this booking, and `zones` are for the list of calls.
Booking = namedtuple("Booking", "opens closes allowed leave_from leave_by zones")
Call = namedtuple("Call", "leaves arrives number")
Voyage = namedtuple("Voyage", "speeds tonnes_per_day legs")

# What becomes of a choice of margins.
KEPT = "a margin is kept"
CANT_BE_SAILED = "a margin can't be sailed"
BURNS_TOO_MUCH = "a margin burns too much"


def exact(number):
    return Fraction(str(number))


def spans(windows):
    return [(minute_of(each["opens"]), minute_of(each["closes"])) for each in windows]


def read_booking(entry, tides):
    opens, closes = minute_of(entry["opens"]), minute_of(entry["closes"])
    meetings = [(max(opens, start), min(closes, end)) for start, end in tides]
    departure = entry.get("leave_from") or entry.get("leave_by") or entry["opens"]
    return Booking(
        opens=opens,
        closes=closes,
        allowed=[(start, end) for start, end in meetings if start <= end],
        leave_from=minute_of(entry["leave_from"]) if "leave_from" in entry else -math.inf,
        leave_by=minute_of(entry["leave_by"]) if "leave_by" in entry else math.inf,
        zones=[datetime.fromisoformat(text).tzinfo for text in (entry["opens"], departure)],
    )


def read(file):
    ship, legs = file["ship"], []
    for leg in file["legs"]:
        zones = leg.get("slow_zones", [])
        slow = [(exact(zone["miles"]), exact(zone["max_knots"])) for zone in zones]
        open_water = exact(leg["miles"]) - sum(miles for miles, _ in slow)
        tides = spans(leg["tides"]) if "tides" in leg else ANY_TIME
        bookings = [read_booking(entry, tides) for entry in leg["windows"]]
        legs.append(Leg(
            to=leg["to"],
            zone_names=[zone["name"] for zone in zones],
            stretches=[(open_water, math.inf)] + slow,
            allowed=[span for booking in bookings for span in booking.allowed],
            tides=tides,
            exits=ANY_TIME if leg is file["legs"][-1] else tides,
            min_stay=leg["min_stay_minutes"],
            bookings=bookings,
            margin=leg.get("margin_minutes", 0),
        ))

    tenths = range(int(exact(ship["min_knots"]) * 10), int(exact(ship["max_knots"]) * 10) + 1)
    return Voyage([Fraction(each, 10) for each in tenths], exact(ship["tonnes_per_day_at_max"]), legs)


def first_within(windows, time):
    return min((max(opens, time) for opens, closes in windows if closes >= time), default=None)


def first_exit(leg, booking, arrives):
    leaves = first_within(leg.exits, max(arrives + leg.min_stay, booking.leave_from))
    return leaves if leaves is not None and leaves <= booking.leave_by else None


def call_under(leg, number, span, landfall):
    booking = leg.bookings[number - 1]
    arrives = first_within([span], landfall)
    if arrives is not None and (leaves := first_exit(leg, booking, arrives)) is not None:
        return Call(leaves, arrives, number)
    return None


def call_at(leg, landfall, margin=0):
    """The call with the margin that leaves soonest, enters soonest and is listed first, or None."""
    return min((
        call_under(leg, number, span, landfall)
        for number, booking in enumerate(leg.bookings, 1)
        for span in booking.allowed
        if call_under(leg, number, span, landfall + margin)
    ), default=None)


def sailing(leg, knots):
    return sum(math.ceil(miles * 60 / min(knots, limit)) for miles, limit in leg.stretches)


def fuel(voyage, leg, knots):
    def kilograms(miles, speed):
        return 1000 * voyage.tonnes_per_day * (speed / voyage.speeds[-1]) ** 3 * miles / speed / 24

    burns = [kilograms(miles, min(knots, limit)) for miles, limit in leg.stretches]
    return sum(math.floor(burn + Fraction(1, 2)) for burn in burns)


def highest_speed(leg, knots):
    return max(min(knots, limit) for miles, limit in leg.stretches if miles > 0)


def old_timetable(voyage):
    """Returns each leg's speed, and the first rule that's broken, or None."""
    now, speeds, faults = 0, [], []
    for number, leg in enumerate(voyage.legs, 1):
        knots = voyage.speeds[-1]
        arrives = now + sailing(leg, knots)
        reachable = [span for span in leg.allowed if span[1] >= arrives]
        if not reachable:
            faults.append(f"leg {number}, to {leg.to}, misses every allowed window")
        elif (middle := sum(min(reachable)) // 2) >= arrives:
            knots = next(speed for speed in voyage.speeds if now + sailing(leg, speed) <= middle)
            arrives = middle

        now = first_within(leg.exits, arrives + leg.min_stay)
        if now is None:
            faults.append(f"leg {number}, to {leg.to}, has no tide to leave on")
            now = arrives + leg.min_stay

        exits = [first_exit(leg, each, arrives) for each in leg.bookings if each.opens <= arrives <= each.closes]
        if exits := [leaves for leaves in exits if leaves is not None]:
            now = min(exits)
        else:
            faults.append(f"leg {number}, to {leg.to}, can't leave within its booking")
        speeds.append(knots)
    return speeds, faults[0] if faults else None


def refusal(voyage):
    """Why the voyage can't be sailed even flat out, or None if it can."""
    now = 0
    for number, leg in enumerate(voyage.legs, 1):
        start = f"steady-speeds: leg {number}, to {leg.to}, can't be sailed:"
        if not leg.allowed:
            return f"{start} none of its windows is on a tide\n"
        landfall = now + sailing(leg, voyage.speeds[-1])
        arrives = first_within(leg.allowed, landfall)
        if arrives is None:
            return f"{start} the ship can't get there before {date(landfall)} UTC, when no allowed window is left\n"
        ready = arrives + leg.min_stay
        if first_within(leg.exits, ready) is None:
            return f"{start} the stay can't end before {date(ready)} UTC, when no tide is left\n"
        call = call_at(leg, landfall)
        if call is None:
            return f"{start} no booking that she can reach lets her leave\n"
        now = call.leaves
    return None


def paces_of(voyage):
    """For each leg, the minutes and the fuel at each speed."""
    return [
        [(sailing(leg, knots), fuel(voyage, leg, knots)) for knots in voyage.speeds]
        for leg in voyage.legs
    ]


def best(voyage, paces, margins):
    """The least fuel over every choice of speeds and the soonest end for that fuel, or None."""
    leaving = {0: 0}
    for leg, leg_paces, margin in zip(voyage.legs, paces, margins):
        call_from = cache(partial(call_at, leg, margin=margin))
        departures, leaving = leaving, {}
        for departs, so_far in departures.items():
            for minutes, burn in leg_paces:
                if call := call_from(departs + minutes):
                    leaving[call.leaves] = min(leaving.get(call.leaves, so_far + burn), so_far + burn)
    return min(((total, ends) for ends, total in leaving.items()), default=None)


def margins_to_keep(voyage, fate_of):
    """The whole margins that can be kept, in order, and then the most of each of the others.

    Returns those, and the fate of each choice of margins that was tried.
    """
    kept, fates = [0] * len(voyage.legs), []

    def is_too_much(at, margin):
        fates.append(fate_of(kept[:at] + [margin] + kept[at + 1:]))
        return fates[-1] != KEPT

    for at, leg in enumerate(voyage.legs):
        if leg.margin > 0 and not is_too_much(at, leg.margin):
            kept[at] = leg.margin
    for at, leg in enumerate(voyage.legs):
        if kept[at] < leg.margin:
            kept[at] = bisect.bisect_left(range(1, leg.margin), True, key=partial(is_too_much, at))
    return kept, fates


def affordable_margins(voyage, paces):
    """As `margins_to_keep`, if none may cost her the voyage or burn more than a valid old timetable."""
    old_speeds, old_fault = old_timetable(voyage)
    old_fuel = sum(fuel(voyage, leg, knots) for leg, knots in zip(voyage.legs, old_speeds))

    def fate_of(margins):
        found = best(voyage, paces, margins)
        if found is None:
            return CANT_BE_SAILED
        return BURNS_TOO_MUCH if not old_fault and found[0] > old_fuel else KEPT

    return margins_to_keep(voyage, fate_of)
