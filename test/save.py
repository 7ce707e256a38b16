#!/usr/bin/env python3
"""Has $PROGRAM save on a real disk, and carry forward a kitchen where no two pieces are alike."""
import json
import os
import resource
import subprocess
from datetime import datetime, timedelta
from pathlib import Path

PLATES = 100_000
LOTS = 20_000
TIME_LIMIT = 40  # in seconds, and many times what's needed
WEEK = Path(__file__).parent.parent / "demo" / "week.json"
AS_OF = ["--as-of", "2027-01-15 12:00"]


def run(*args, **options):
    command = [os.environ["PROGRAM"], *args]
    return subprocess.run(command, capture_output=True, text=True, timeout=TIME_LIMIT, **options)


def expect_refusal(target, exit_code, **options):
    before = sorted(os.listdir())
    outcome = run(WEEK, *AS_OF, "--save", target, **options)
    assert (outcome.returncode, outcome.stdout) == (exit_code, ""), outcome
    assert target in outcome.stderr and sorted(os.listdir()) == before


def allow_only_small_files():
    resource.setrlimit(resource.RLIMIT_FSIZE, (100, 100))


os.mkdir("folder")
os.symlink("nowhere", "link")
expect_refusal("folder", 2)
expect_refusal("link", 2)
expect_refusal("missing/next.json", 3)
expect_refusal("next.json", 3, preexec_fn=allow_only_small_files)


def minutes_later(count):
    return f"{datetime(2027, 1, 16) + timedelta(minutes=count):%Y-%m-%d %H:%M}"


kitchen = json.loads(WEEK.read_text())
kitchen["time_zone"] = "UTC"
kitchen["owned"][3]["quantity"] = PLATES
kitchen["owned"][3]["pieces"] = [
    {"first": number, "ready_at": minutes_later(number)} for number in range(PLATES, 0, -1)
]
kitchen["owned"] += [
    {"name": f"Pot {number}", "kind": "pot", "status": "meat", "quantity": 1}
    for number in range(LOTS)
]
first = run(*AS_OF, "--save", "next.json", input=json.dumps(kitchen))
second = run("next.json", *AS_OF)
assert (first.returncode, second.returncode) == (1, 0)

# The saved input has the same stock, except that no piece has changed its status since.
stock = first.stdout.split("\n\n")[-1]
assert stock.count("Blue china") == PLATES and stock.count("Pot") == LOTS
assert second.stdout.split("\n\n")[-1] == stock.replace(" (was meat)", "")
