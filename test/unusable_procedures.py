#!/usr/bin/env python3
"""Lists a direct procedure that $PROGRAM can't use while it moves thousands of chained tasks.

Whatever stands in that procedure's way, the plan has to come in seconds.
"""
from plates import CHAIN, MONTH, all_day, clock, hours, lot, plan, procedure

PLATES = 2000
TIME_LIMIT = 20  # in seconds, and many times what's needed


def page(procedures, shifts, no_work, earlier_day, pieces=()):
    """Returns the page for events on the 20th and an earlier day, which has to have no shortage."""
    events = [all_day(20, PLATES), all_day(earlier_day, PLATES)]
    return plan([lot("China", PLATES, pieces)], procedures, shifts, events, TIME_LIMIT, no_work)


DAILY = [hours(day, 4, 16) for day in range(1, 30)]
SABBATHS = [{"day": "saturday", "from_eve": "14:00", "until": "18:00"}]

# The direct procedure's times, the supervisor's shifts and the days off.
OBSTACLES = [
    ({"wait_before": "8760h"}, MONTH, []),
    ({"wait_after": "8760h"}, MONTH, []),
    ({"wait_before": "240h", "wait_after": "240h"}, MONTH, []),
    ({"work": "17h"}, DAILY, []),
    ({"work": "17h"}, DAILY + [hours(22, 0, 48)], []),
    ({"work": "144h"}, MONTH, SABBATHS),
]

# The earlier event moves both of each plate's tasks. With a long wait between the two, the first
# is already before that event.
for wait, day in [("0m", 10), ("192h", 18)]:
    chain = [procedure("meat", "neutral", wait_after=wait), procedure("neutral", "dairy")]
    for times, shifts, no_work in OBSTACLES:
        usual = page(chain, shifts, no_work, day)
        assert page(chain + [procedure("meat", "dairy", **times)], shifts, no_work, day) == usual

# Nor may it be slow if the procedure only suits the later event, or has run out of time.
page(CHAIN + [procedure("meat", "dairy", wait_before="300h")], MONTH, [], 10)
page(CHAIN + [procedure("meat", "dairy", work="481m")], DAILY, [], 10)

# Nor if every plate is ready at a time of its own.
STAGGERED = [{"first": number, "ready_at": clock(number)} for number in range(1, PLATES + 1)]
usual = page(CHAIN, DAILY, [], 10, STAGGERED)
assert page(CHAIN + [procedure("meat", "dairy", work="17h")], DAILY, [], 10, STAGGERED) == usual
