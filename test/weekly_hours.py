#!/usr/bin/env python3
"""Has $PROGRAM plan and save with daily shifts that run to the end of the calendar."""
import json
import os
import subprocess
from datetime import datetime, timedelta
from pathlib import Path

ABSENCES = 100_000
TIME_LIMIT = 40  # in seconds, and many times what's needed
WEEK = Path(__file__).parent.parent / "demo" / "week.json"
DAYS = ["monday", "tuesday", "wednesday", "thursday", "friday", "saturday", "sunday"]


def conversions(*args, **options):
    command = [os.environ["PROGRAM"], *args]
    run = subprocess.run(
        command, capture_output=True, text=True, timeout=TIME_LIMIT, check=True, **options
    )
    return [line for line in run.stdout.splitlines() if "Rabbi Levi" in line]


def afternoon(days_before):
    day = datetime(9999, 12, 28) - timedelta(days=days_before)
    return {"from": f"{day:%Y-%m-%d} 13:00", "until": f"{day:%Y-%m-%d} 18:00"}


kitchen = json.loads(WEEK.read_text())
levi = {
    "name": "Rabbi Levi",
    "weekly": [{"day": day, "from": "09:00", "until": "17:00"} for day in DAYS],
    "away": [afternoon(days_before) for days_before in range(ABSENCES)],
}
kitchen["supervisors"] = [levi]
kitchen["events"] = [
    {**kitchen["events"][2], "from": "9999-12-29 07:00", "until": "9999-12-29 16:00"}
]

expected = [
    "Burn out (meat to neutral), Rabbi Levi: Tue 9999-12-28 09:45 to 11:45",
    "Seal for dairy (neutral to dairy), Rabbi Levi: Tue 9999-12-28 12:45 to 13:00",
]
save = ["--as-of", "2027-01-15 12:00", "--save", "next.json"]
assert conversions(*save, input=json.dumps(kitchen)) == expected
assert conversions("next.json") == expected
assert json.loads(Path("next.json").read_text())["supervisors"] == [{**levi, "available": []}]
