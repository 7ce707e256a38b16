#!/usr/bin/env python3
"""Has $PROGRAM convert thousands of plates one at a time, which should take it seconds."""
from plates import CHAIN, DIRECT, MONTH, all_day, hours, lot, plan, procedure

PLATES = 6000
TIME_LIMIT = 40  # in seconds, and many times what's needed


def page(procedures, shifts, days, plates=PLATES):
    events = [all_day(day, plates) for day in days]
    return plan([lot("China", PLATES)], procedures, shifts, events, TIME_LIMIT)


def count_tasks(procedures, shifts, days):
    return page(procedures, shifts, days).count("Immerse")


assert count_tasks(DIRECT, MONTH, [20]) == PLATES

# Nor may it be slow to look past full shifts, to chain procedures, or to move every task.
ODD_DAYS = [hours(day, 0, 24) for day in range(1, 30, 2)]
assert count_tasks(DIRECT, ODD_DAYS, [20]) == PLATES
assert count_tasks(CHAIN, MONTH, [20]) == 2 * PLATES
assert count_tasks(DIRECT, MONTH, [20, 10]) == PLATES

# A shorter way that can't be used changes neither the plan nor how soon it comes.
usual = page(CHAIN, MONTH, [20, 10], plates=2000)
assert usual.count("Immerse") == 2 * 2000
for times in [{"wait_before": "8760h"}, {"work": "720h"}]:
    unusable = procedure("meat", "dairy", **times)
    assert page(CHAIN + [unusable], MONTH, [20, 10], plates=2000) == usual
