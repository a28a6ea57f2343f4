"""Builds voyage files, and reads and writes their times. A time is a number of minutes from START."""
from datetime import datetime, timedelta, timezone

START = datetime(2027, 1, 1, tzinfo=timezone.utc)
MINUTE = timedelta(minutes=1)


def local(minute, offset=-570):
    return (START + minute * MINUTE).astimezone(timezone(offset * MINUTE)).isoformat()


def date(minute):
    return f"{START + minute * MINUTE:%Y-%m-%d %H:%M}"


def minute_of(text):
    return (datetime.fromisoformat(text) - START) // MINUTE


def window(opens, closes):
    return {"opens": local(opens), "closes": local(closes)}


def file_of(ship, legs):
    return {"ship": ship, "from": "Home", "departs": START.isoformat(), "legs": legs}
