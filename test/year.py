#!/usr/bin/env python3
"""Plans an overbooked year with $PROGRAM, and checks that every need is met or reported.

An argument sets the number of events.
"""
import json
import os
import random
import re
import subprocess
import sys
from datetime import datetime, timedelta

EVENT_COUNT = int(sys.argv[1]) if len(sys.argv) > 1 else 1000
STATUSES = ["meat", "dairy", "neutral"]
OWNED = {"oven": 8, "warmer": 20, "dish set": 1200}
KINDS = list(OWNED)
rng = random.Random(1)


def hours(start, end):
    def clock(hour):
        return f"{datetime(2027, 1, 1) + timedelta(hours=hour):%Y-%m-%d %H:%M} -0500"

    return {"from": clock(start), "until": clock(end)}


def lots(label):
    return [
        {"name": f"{label} {status} {kind}", "kind": kind, "status": status, "quantity": quantity}
        for kind, quantity in OWNED.items()
        for status in STATUSES
    ]


def event(number):
    start = rng.randrange(363 * 24)
    food = rng.choice(["meat", "meat", "dairy"])
    needs = [
        {"kind": kind, "food": food, "quantity": rng.randint(1, most)}
        for kind, most in OWNED.items()
    ]
    span = hours(start, start + rng.randint(8, 36))
    return {"name": f"Event {number}", "priority": rng.randrange(100), "needs": needs, **span}


kitchen = {
    "time_zone": "America/New_York",
    "start": "2027-01-01 00:00",
    "rules": {
        "uses": [{"kinds": KINDS, "status": status, "foods": [status]} for status in STATUSES],
        "procedures": [
            {"name": "Convert", "kinds": [kind], "from": old, "to": new,
             "wait_before": "24h", "work": "1h", "batch": quantity // 8}
            for kind, quantity in OWNED.items()
            for old in STATUSES
            for new in STATUSES
            if (old == "neutral") != (new == "neutral")
        ],
        "no_work": [{"day": "saturday", "from_eve": "14:00", "until": "21:30"}],
    },
    "supervisors": [
        {"name": name, "available": [hours(day * 24 + 9, day * 24 + 17) for day in range(365)]}
        for name in ["Levi", "Stern"]
    ],
    "owned": lots("Our"),
    "rentals": [{**lot, **hours(0, 365 * 24)} for lot in lots("Acme")],
    "events": [event(number) for number in range(EVENT_COUNT)],
}

run = subprocess.run(
    [os.environ["PROGRAM"]], input=json.dumps(kitchen), capture_output=True, text=True
)
assert run.returncode == (0 if run.stdout.endswith("SHORTAGES\nnone\n") else 1), run.stderr

equipment, conversions, shortages = run.stdout.split("\n\n")
accounted = sum(int(count) for count in re.findall(r"(\d+) x ", equipment + shortages))
assert accounted == sum(need["quantity"] for each in kitchen["events"] for need in each["needs"])
assert "Levi" in conversions and "Stern" in conversions
