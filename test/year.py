#!/usr/bin/env python3
"""Plans an overbooked year with $PROGRAM, and holds the printed page to the rules in NOTES.md.

An argument sets the number of events.
"""
import json
import os
import random
import re
import subprocess
import sys
from collections import Counter, defaultdict
from datetime import date, datetime, time, timedelta

EVENT_COUNT = int(sys.argv[1]) if len(sys.argv) > 1 else 1000
STATUSES = ["meat", "dairy", "neutral"]
OWNED = {"oven": 8, "warmer": 20, "dish set": 1200}
KINDS = list(OWNED)
FESTIVALS = [date(2027, 4, 22), date(2027, 6, 11), date(2027, 10, 11)]
rng = random.Random(1)


def hours(start, end):
    def clock(hour):
        return f"{datetime(2027, 1, 1) + timedelta(hours=hour):%Y-%m-%d %H:%M} -0500"

    return {"from": clock(start), "until": clock(end)}


def lots(label):
    return [
        {"name": f"{label} {status} {kind}", "kind": kind, "status": status, "quantity": quantity}
        for kind, quantity in OWNED.items()
        for status in STATUSES
    ]


def event(number):
    start = rng.randrange(363 * 24)
    food = rng.choice(["meat", "meat", "dairy"])
    needs = [
        {"kind": kind, "food": food, "quantity": rng.randint(1, most)}
        for kind, most in OWNED.items()
    ]
    span = hours(start, start + rng.randint(8, 36))
    return {"name": f"Event {number}", "priority": rng.randrange(100), "needs": needs, **span}


kitchen = {
    "time_zone": "America/New_York",
    "start": "2027-01-01 00:00",
    "rules": {
        "uses": [{"kinds": KINDS, "status": status, "foods": [status]} for status in STATUSES],
        "procedures": [
            {"name": "Convert", "kinds": [kind], "from": old, "to": new,
             "wait_before": "24h", "work": "1h", "batch": quantity // 8}
            for kind, quantity in OWNED.items()
            for old in STATUSES
            for new in STATUSES
            if (old == "neutral") != (new == "neutral")
        ],
        "no_work": [
            {"day": str(day), "from_eve": "14:00", "until": "21:30"}
            for day in ["saturday", *FESTIVALS]
        ],
    },
    "supervisors": [
        {"name": name, "available": [hours(day * 24 + 9, day * 24 + 17) for day in range(365)]}
        for name in ["Levi", "Stern"]
    ],
    "owned": lots("Our"),
    "rentals": [{**lot, **hours(0, 365 * 24)} for lot in lots("Acme")],
    "events": [event(number) for number in range(EVENT_COUNT)],
}

run = subprocess.run(
    [os.environ["PROGRAM"]], input=json.dumps(kitchen), capture_output=True, text=True
)
assert run.returncode == (0 if run.stdout.endswith("SHORTAGES\nnone\n") else 1), run.stderr

equipment, conversions, shortages = run.stdout.split("\n\n")
accounted = sum(int(count) for count in re.findall(r"(\d+) x ", equipment + shortages))
assert accounted == sum(need["quantity"] for each in kitchen["events"] for need in each["needs"])
assert "Levi" in conversions and "Stern" in conversions

# The rest reads the page. Its times are turned into standard time, which the input is written in.
SUMMER = (datetime(2027, 3, 14, 3), datetime(2027, 11, 7, 2))
HOUR = timedelta(hours=1)
LOTS = {lot["name"]: lot for lot in kitchen["owned"] + kitchen["rentals"]}


def standard(day, clock, offset=None):
    shown = datetime.fromisoformat(f"{day} {clock}")
    is_summer = offset == "-0400" if offset else SUMMER[0] <= shown < SUMMER[1]
    return shown - HOUR if is_summer else shown


def entries(section):
    """Yields each heading's title, start and end, with the rows below it."""
    stamp = r"(?:\w+ ([\d-]{10}) )?(\d\d:\d\d)(?: (-0\d00))?"
    for heading, rows in re.findall(r"^(\S.*: .*)((?:\n .*)*)", section, re.M):
        title, day, *times = re.fullmatch(f"(.*): {stamp} to {stamp}", heading).groups()
        start, end = standard(day, *times[:2]), standard(times[2] or day, *times[3:])
        yield title, start, end, [read_row(row) for row in rows.splitlines()[1:]]


def read_row(row):
    count, description, name, ranges = re.fullmatch(r" +(\d+) x  (.*?)  +(.*?) (#.*)", row).groups()
    numbers = []
    for written in ranges.split(", "):
        first, last = re.fullmatch(r"#(\d+)(?:-(\d+))?", written).groups()
        numbers.extend(range(int(first), int(last or first) + 1))
    assert len(numbers) == int(count)
    assert 1 <= min(numbers) and max(numbers) <= LOTS[name]["quantity"]
    return description, LOTS[name], numbers


# Each piece's steps: the start, the end, the status that it needs and the one that it leaves.
steps = defaultdict(list)
events = {each["name"]: each for each in kitchen["events"]}
supplied = Counter()
for name, start, end, rows in entries(equipment):
    for moment, field in [(start, "from"), (end, "until")]:
        assert f"{moment:%Y-%m-%d %H:%M} -0500" == events[name][field]
    food = events[name]["needs"][0]["food"]
    for description, lot, numbers in rows:
        assert description == f"{'rented ' if 'until' in lot else ''}{food} {lot['kind']}"
        supplied[name, lot["kind"], food] += len(numbers)
        step = (start, end, food, food)
        for number in numbers:
            steps[lot["name"], number].append(step)

for name, count, kind, food in re.findall(r"(.*): (\d+) x (.*) for (\w+) food", shortages):
    supplied[name, kind, food] += int(count)
assert supplied == {
    (name, need["kind"], need["food"]): need["quantity"]
    for name, each in events.items()
    for need in each["needs"]
}

busy_until = defaultdict(lambda: datetime.min)
for title, start, end, rows in entries(conversions):
    old, new, supervisor = re.fullmatch(r"Convert \((\w+) to (\w+)\), (Levi|Stern)", title).groups()
    assert (old == "neutral") != (new == "neutral") and end - start == HOUR
    assert time(9) <= start.time() <= time(16) and start >= busy_until[supervisor]
    busy_until[supervisor] = end
    for day in [start.date(), start.date() + timedelta(days=1)]:
        if day.weekday() == 5 or day in FESTIVALS:
            stops, resumes = standard(day - timedelta(days=1), "14:00"), standard(day, "21:30")
            assert end <= stops or start >= resumes, title
    (kind,) = {lot["kind"] for _, lot, _ in rows}
    assert sum(len(numbers) for _, _, numbers in rows) <= OWNED[kind] // 8
    for description, lot, numbers in rows:
        assert description == kind and "until" not in lot
        for number in numbers:
            steps[lot["name"], number].append((start, end, old, new))

for piece, history in steps.items():
    status = LOTS[piece[0]]["status"]
    free_at = last_used = datetime(2027, 1, 1)
    for start, end, old, new in sorted(history):
        assert start >= free_at and old == status, (piece, start)
        if old == new:
            last_used = end
        else:
            assert start >= last_used + 24 * HOUR, (piece, start)
        status, free_at = new, end
