#!/usr/bin/env python3
"""Has $PROGRAM convert thousands of plates one at a time, which should take it seconds."""
import json
import os
import subprocess

PLATES = 6000
TIME_LIMIT = 40  # in seconds, and many times what's needed


def days(first, last):
    return {"from": f"2027-01-{first:02} 00:00", "until": f"2027-01-{last:02} 00:00"}


def procedure(old, new, **times):
    return {"name": "Immerse", "kinds": ["plate"], "from": old, "to": new, "work": "1m", **times}


def event(day, food, plates=PLATES):
    needs = [{"kind": "plate", "food": food, "quantity": plates}]
    return {"name": f"Day {day}", "priority": 1, "needs": needs, **days(day, day + 1)}


def plan(procedures, shifts, events):
    uses = [{"kinds": ["plate"], "status": food, "foods": [food]} for food in ["meat", "dairy"]]
    kitchen = {
        "time_zone": "UTC",
        "start": "2027-01-01 00:00",
        "rules": {"uses": uses, "procedures": procedures, "no_work": []},
        "supervisors": [{"name": "Levi", "available": shifts}],
        "owned": [{"name": "China", "kind": "plate", "status": "meat", "quantity": PLATES}],
        "events": events,
    }
    run = subprocess.run(
        [os.environ["PROGRAM"]],
        input=json.dumps(kitchen),
        capture_output=True,
        text=True,
        timeout=TIME_LIMIT,
        check=True,
    )
    return run.stdout


def count_tasks(procedures, shifts, events):
    return plan(procedures, shifts, events).count("Immerse")


DIRECT = [procedure("meat", "dairy")]
assert count_tasks(DIRECT, [days(1, 30)], [event(20, "dairy")]) == PLATES

# Nor may it be slow to look past full shifts, to chain procedures, or to move every task.
SHIFTS = [days(day, day + 1) for day in range(1, 30, 2)]
CHAIN = [procedure("meat", "neutral"), procedure("neutral", "dairy")]
assert count_tasks(DIRECT, SHIFTS, [event(20, "dairy")]) == PLATES
assert count_tasks(CHAIN, [days(1, 30)], [event(20, "dairy")]) == 2 * PLATES
assert count_tasks(DIRECT, [days(1, 30)], [event(20, "dairy"), event(10, "dairy")]) == PLATES

# A shorter way that can't be used changes neither the plan nor how soon it comes.
MOVED = [event(20, "dairy", 2000), event(10, "dairy", 2000)]
usual = plan(CHAIN, [days(1, 30)], MOVED)
assert usual.count("Immerse") == 2 * 2000
for times in [{"wait_before": "8760h"}, {"work": "720h"}]:
    assert plan(CHAIN + [procedure("meat", "dairy", **times)], [days(1, 30)], MOVED) == usual
