#!/usr/bin/env python3
"""Has $PROGRAM free thousands of plates that each have a task of their own, by trading."""
from plates import DIRECT, clock, event, lot, plan, span

PLATES = 3000
TIME_LIMIT = 40  # in seconds, and many times what's needed


def shortages(returns, exit_code=0):
    """Plans for one lot that's there from the start, and another that's back at these minutes.

    The first is converted for a brunch during the wedding, a plate a minute from minute 10,000.
    """
    late = [{"first": at + 1, "idle_since": clock(minute)} for at, minute in enumerate(returns)]
    owned = [lot("Early", PLATES), lot("Late", PLATES, late)]
    shifts = [span(10_000, 10_000 + PLATES)]
    events = [
        event("Brunch", span(30_000, 31_000), PLATES),
        event("Wedding", span(0, 20_000), PLATES, food="meat", priority=2),
    ]
    page = plan(owned, DIRECT, shifts, events, TIME_LIMIT, exit_code=exit_code)
    assert page.count("Immerse") == PLATES
    return page.split("SHORTAGES\n")[1]


# The late plates come back together, or each just in time for one task, in either order.
JUST_IN_TIME = range(10_000, 10_000 + PLATES)
for returns in [[5000] * PLATES, JUST_IN_TIME, reversed(JUST_IN_TIME)]:
    assert shortages(returns) == "none\n"

# Nor may it be slow if half of the tasks are too early for any of them.
HALFWAY = 10_000 + PLATES // 2
lacking = shortages([HALFWAY] * PLATES, exit_code=1)
assert lacking == f"Wedding: {PLATES // 2} x plate for meat food\n"
