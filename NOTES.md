# Notes

## Open questions
- **Should a day off be able to end after midnight?** `until` is a time on the day itself, so a Saturday with `"until": "00:30"` ends early on Saturday, and work is planned for the rest of that day with no warning. README.md says how to write it. The alternative is to refuse an `until` before noon, or to read it as the next day.
- **Does a neutral piece that serves meat become meat?** The spec says that only a listed procedure changes a status, so here it stays neutral. A supervisor who holds otherwise should list a procedure from neutral to meat, and not permit that use.
- **What stops on a day of no work?** Only conversion work. Waiting times run on, and equipment can go out, be at an event and come back.
- **May rented equipment be converted?** It belongs to someone else, so never.
- **Does an event that is short keep what it did get?** Yes. Nothing is handed down to a lower priority.
- **Should an event that is short get a second turn?** It doesn't. If a later event moves one of its tasks, the freed time could sometimes convert another piece for it, and yet it stays short. A second turn would mend that, but what it gets would then depend on events of lower priority.
- **How hard should the planner try before it reports a shortage?** Each of these gives one that a person could plan away, and avoiding them all would take a search of whole plans:
  - One oven takes the only hour at which a second is rested, though an earlier hour would have done for the first.
  - A neutral event takes the only meat oven where a dairy one was permitted too, and a meat event of lower priority goes without.
  - Two ovens would be enough if they traded bookings, but they're in different rental lots, or the trade would only make time for a conversion.
  - A slow procedure that's listed first uses up time in which another would have converted more.
- **Should the plan list each piece's status at its end?** It doesn't, so the staff have to work that out from the tasks for the next plan's input. If they reuse the old file, a converted oven is planned in its old status.

## Rules that must always hold
1. A piece only serves food that the supervisor permits for the status that it has at the time.
2. Only the supervisor's listed procedures change a status, and no waiting time is cut short.
3. We never have more pieces out at once than we own or have rented.
4. Every conversion has a supervisor who is available, and busy with nothing else, for all of its work.
5. No conversion work is done on a day of no work.
6. An event never loses equipment to an event of lower priority.
7. An event gets our own equipment as it is before any is converted, and converted before any is rented. Whatever it still lacks is reported.

## Other rules
- Of events with the same priority, the one that's listed first is served first.
- Any piece of a kind can stand in for any other. China patterns that mustn't be mixed need kinds of their own.
- A need for a kind that no rule or lot names is a shortage, and not an error.
- A piece can go out again at the very moment that it's back.
- Among ready pieces, one that's designated for the food comes before a permitted substitute, and then lots go in the order listed.
- An event's conversions go first to what it couldn't rent, of any kind, and then to saving rentals. Within each of those, kinds go in the order that the event first lists them.
- For each need, the conversion that adds the fewest procedures is chosen, a batch at a time, counting any that bring a piece back for its next event.
- If moving one piece's task frees a supervisor, the event that's being served can use that time for any of its needs.
- A piece isn't converted back after its last event, so the next plan's input has to give its new status.
- A piece joins a planned task that has room. Otherwise a new task goes as late as it can, by the first listed procedure that fits.
- When two procedures are chained, both count `wait_before` from the piece's last use.
- One supervisor sees a task through, with no handover. Their own spans count as one if they touch.
- Waits are elapsed time, whatever the clocks do. A time that the clocks skip or repeat needs an offset, as in `2027-11-07 01:30 -0500`, except at the edge of a day off, which takes the longer reading.
- Input is refused if it has an unknown field, an event that begins before `start`, a length of time that isn't whole minutes, a quantity outside 1 to 4,294,967,295, or two supervisors, lots or events whose names match, ignoring case.
