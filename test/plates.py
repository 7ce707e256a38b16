"""The kitchen of plates that the timing scripts plan. It has no #! line, so it isn't run itself.

Times are in minutes from the plan's start, which is midnight on 1 January 2027.
"""
import json
import os
import subprocess
from datetime import datetime, timedelta

HOUR = 60
DAY = 24 * HOUR


def clock(minutes):
    return f"{datetime(2027, 1, 1) + timedelta(minutes=minutes):%Y-%m-%d %H:%M}"


def span(start, end):
    return {"from": clock(start), "until": clock(end)}


def hours(day, start, length):
    """A span that begins at an hour of a day of January."""
    begins = (day - 1) * DAY + start * HOUR
    return span(begins, begins + length * HOUR)


def procedure(old, new, **times):
    return {"name": "Immerse", "kinds": ["plate"], "from": old, "to": new, "work": "1m", **times}


def lot(name, plates, pieces=()):
    return {"name": name, "kind": "plate", "status": "meat", "quantity": plates, "pieces": pieces}


def event(name, when, plates, food="dairy", priority=1):
    needs = [{"kind": "plate", "food": food, "quantity": plates}]
    return {"name": name, "priority": priority, "needs": needs, **when}


def all_day(day, plates):
    return event(f"Day {day}", hours(day, 0, 24), plates)


def plan(owned, procedures, shifts, events, time_limit, no_work=(), exit_code=0):
    """Returns the page that $PROGRAM prints. It has to come within the limit, in seconds."""
    uses = [{"kinds": ["plate"], "status": food, "foods": [food]} for food in ["meat", "dairy"]]
    kitchen = {
        "time_zone": "UTC",
        "start": clock(0),
        "rules": {"uses": uses, "procedures": procedures, "no_work": no_work},
        "supervisors": [{"name": "Levi", "available": shifts}],
        "owned": owned,
        "events": events,
    }
    run = subprocess.run(
        [os.environ["PROGRAM"]],
        input=json.dumps(kitchen),
        capture_output=True,
        text=True,
        timeout=time_limit,
    )
    assert run.returncode == exit_code, run.stderr
    return run.stdout


MONTH = [hours(1, 0, 29 * 24)]
DIRECT = [procedure("meat", "dairy")]
CHAIN = [procedure("meat", "neutral"), procedure("neutral", "dairy")]
