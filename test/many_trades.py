#!/usr/bin/env python3
"""Has $PROGRAM free thousands of plates that each have a task of their own, by trading."""
import json
import os
import subprocess
from datetime import datetime, timedelta

PLATES = 3000
TIME_LIMIT = 40  # in seconds, and many times what's needed


def clock(minutes):
    return f"{datetime(2027, 1, 1) + timedelta(minutes=minutes):%Y-%m-%d %H:%M}"


def span(start, end):
    return {"from": clock(start), "until": clock(end)}


def event(name, priority, food, start, end):
    needs = [{"kind": "plate", "food": food, "quantity": PLATES}]
    return {"name": name, "priority": priority, "needs": needs, **span(start, end)}


def shortages(returns):
    """Plans for one lot that's there from the start, and another that's back at these minutes.

    The first is converted for a brunch during the wedding, a plate a minute from minute 10,000.
    """
    lot = {"kind": "plate", "status": "meat", "quantity": PLATES}
    late = [{"first": at + 1, "idle_since": clock(minute)} for at, minute in enumerate(returns)]
    uses = [{"kinds": ["plate"], "status": food, "foods": [food]} for food in ["meat", "dairy"]]
    immerse = {"name": "Immerse", "kinds": ["plate"], "from": "meat", "to": "dairy", "work": "1m"}
    kitchen = {
        "time_zone": "UTC",
        "start": clock(0),
        "rules": {"uses": uses, "procedures": [immerse], "no_work": []},
        "supervisors": [{"name": "Levi", "available": [span(10_000, 10_000 + PLATES)]}],
        "owned": [{"name": "Early", **lot}, {"name": "Late", **lot, "pieces": late}],
        "events": [
            event("Brunch", 1, "dairy", 30_000, 31_000),
            event("Wedding", 2, "meat", 0, 20_000),
        ],
    }
    run = subprocess.run(
        [os.environ["PROGRAM"]],
        input=json.dumps(kitchen),
        capture_output=True,
        text=True,
        timeout=TIME_LIMIT,
    )
    assert run.stdout.count("Immerse") == PLATES, run.stderr
    return run.stdout.split("SHORTAGES\n")[1]


# The late plates come back together, or each just in time for one task, in either order.
JUST_IN_TIME = range(10_000, 10_000 + PLATES)
for returns in [[5000] * PLATES, JUST_IN_TIME, reversed(JUST_IN_TIME)]:
    assert shortages(returns) == "none\n"

# Nor may it be slow if half of the tasks are too early for any of them.
HALFWAY = 10_000 + PLATES // 2
assert shortages([HALFWAY] * PLATES) == f"Wedding: {PLATES // 2} x plate for meat food\n"
