#!/usr/bin/env python3
"""Lists a direct procedure that $PROGRAM can't use while it moves thousands of chained tasks.

Whatever stands in that procedure's way, the plan has to come in seconds.
"""
import json
import os
import subprocess

PLATES = 2000
TIME_LIMIT = 20  # in seconds, and many times what's needed


def hours(day, start, length):
    def clock(hour):
        return f"2027-01-{day + hour // 24:02} {hour % 24:02}:00"

    return {"from": clock(start), "until": clock(start + length)}


def procedure(old, new, **times):
    return {"name": "Immerse", "kinds": ["plate"], "from": old, "to": new, "work": "1m", **times}


def event(day):
    needs = [{"kind": "plate", "food": "dairy", "quantity": PLATES}]
    return {"name": f"Day {day}", "priority": 1, "needs": needs, **hours(day, 0, 24)}


def plan(procedures, shifts, no_work, earlier_day, pieces=()):
    """Returns the page for events on the 20th and an earlier day, which has to have no shortage."""
    uses = [{"kinds": ["plate"], "status": "dairy", "foods": ["dairy"]}]
    lot = {"name": "China", "kind": "plate", "status": "meat", "quantity": PLATES, "pieces": pieces}
    kitchen = {
        "time_zone": "UTC",
        "start": "2027-01-01 00:00",
        "rules": {"uses": uses, "procedures": procedures, "no_work": no_work},
        "supervisors": [{"name": "Levi", "available": shifts}],
        "owned": [lot],
        "events": [event(20), event(earlier_day)],
    }
    return subprocess.run(
        [os.environ["PROGRAM"]],
        input=json.dumps(kitchen),
        capture_output=True,
        text=True,
        timeout=TIME_LIMIT,
        check=True,
    ).stdout


MONTH = [hours(1, 0, 29 * 24)]
DAILY = [hours(day, 4, 16) for day in range(1, 30)]
SABBATHS = [{"day": "saturday", "from_eve": "14:00", "until": "18:00"}]

# The direct procedure's times, the supervisor's shifts and the days off.
OBSTACLES = [
    ({"wait_before": "8760h"}, MONTH, []),
    ({"wait_after": "8760h"}, MONTH, []),
    ({"wait_before": "240h", "wait_after": "240h"}, MONTH, []),
    ({"work": "17h"}, DAILY, []),
    ({"work": "17h"}, DAILY + [hours(22, 0, 48)], []),
    ({"work": "144h"}, MONTH, SABBATHS),
]

# The earlier event moves both of each plate's tasks. With a long wait between the two, the first
# is already before that event.
for wait, day in [("0m", 10), ("192h", 18)]:
    chain = [procedure("meat", "neutral", wait_after=wait), procedure("neutral", "dairy")]
    for times, shifts, no_work in OBSTACLES:
        usual = plan(chain, shifts, no_work, day)
        assert plan(chain + [procedure("meat", "dairy", **times)], shifts, no_work, day) == usual

# Nor may it be slow if the procedure only suits the later event, or has run out of time.
chain = [procedure("meat", "neutral"), procedure("neutral", "dairy")]
plan(chain + [procedure("meat", "dairy", wait_before="300h")], MONTH, [], 10)
plan(chain + [procedure("meat", "dairy", work="481m")], DAILY, [], 10)

# Nor if every plate is ready at a time of its own.
STAGGERED = [
    {"first": number, "ready_at": f"2027-01-{1 + number // 1440:02} {number // 60 % 24}:{number % 60:02}"}
    for number in range(1, PLATES + 1)
]
usual = plan(chain, DAILY, [], 10, STAGGERED)
assert plan(chain + [procedure("meat", "dairy", work="17h")], DAILY, [], 10, STAGGERED) == usual
