# Notes

## Open questions
None.

## Rules that must always hold
1. A piece only serves food that the supervisor permits for the status that it has at the time.
2. Only the supervisor's listed procedures change a status, and no waiting time is cut short, even by a trade.
3. We never have more pieces out at once than we own or have rented.
4. For all of its work, a conversion has a supervisor who is available, isn't away and has no other task, whatever hours are added to a saved file.
5. No conversion work is done on a day of no work, right up to its end, even when that's after midnight.
6. Within one plan, an event never loses equipment to an event of lower priority, and a trade takes nothing from any event.
7. An event gets our own equipment as it is before any is converted, and converted before any is rented. Whatever it still lacks is reported.
8. A time in the input is either planned as it was written or refused.
9. A piece doesn't go out, and isn't worked on, before its `ready_at`.
10. Weekly hours give just the plan that the same shifts would give if typed date by date.
11. What was carried out before `--as-of`, followed by any plan from the saved input, is as safe as one plan: no wrong status, no wait cut short, and no piece or supervisor in two places.
12. Saving loses no piece and no free hour, and lengthens no wait. Whatever an event would lose in planning the unedited file is shown when it's saved.
13. Saving never replaces a file, and never leaves part of one. Bad input prints no plan and writes nothing.

## Other rules

### Equipment
- A neutral piece stays neutral whatever it serves.
- Any piece of a kind can stand in for any other. China patterns that mustn't be mixed need kinds of their own.
- A piece can go out again at the very moment that it's back.
- A need for a kind that no rule or lot names is a shortage, and not an error.
- A lot's `pieces` can be in any order. A plan depends on what they say of each piece, and not on how the numbers are divided among them.

### The planner's choices
- Of events with the same priority, the one that's listed first is served first.
- An event that's short keeps what it got. It gets no second turn, even if a later event frees time that it could have used.
- Among ready pieces, one that's designated for the food comes before a permitted substitute, and then lots go in the order listed.
- Two of our own pieces of a kind, from any lots, trade all of their events and tasks from some point on if that frees one as it is. A task before that point stays with its piece, and no task changes its time. A piece that the event can already use is never given up for another.
- An event's conversions go first to what it couldn't rent, of any kind, and then to saving rentals. Within each of those, kinds go in the order that the event first lists them. A rental that could serve either of two needs is counted for one of them before anything is converted, so the event can still go short, as README.md's limits say.
- For each need, the conversion that adds the fewest procedures is chosen, a batch at a time, counting any that bring a piece back for its next event.
- A piece joins a planned task that has room. Otherwise a new task goes as late as it can.
- If moving one piece's task frees a supervisor, the event that's being served can use that time for any of its needs.

### Tasks and hours
- One supervisor sees a task through, with no handover. One with neither `available` nor `weekly` has no hours, and isn't an error.
- When two procedures are chained, both count `wait_before` from the piece's last use.
- A day of no work stops only conversion work. Waiting times run on, and equipment can go out, be at an event and come back.
- Waits are elapsed time, whatever the clocks do. If they skip or repeat an edge of a day off, it takes the reading that makes it longer.
- Each weekly shift is shortened by itself, so two that meet at a time which the clocks skip or repeat have a break between them that night.

### Reading the input
- Input is refused if it has an unknown field, a length of time that isn't whole minutes, or a quantity outside 1 to 4,294,967,295.
- A time's hour, day and month can have one digit, except in a day off or a weekly shift.
- A day off's times can have seconds. Of the others, only a `ready_at` can, so that a task which is planned against such a day off has its wait saved exactly. The stock shows them. If that task is under way, its supervisor is free from the next whole minute.
- An event is refused if it reaches outside the years 0 to 9999, locally or in UTC, since it couldn't be printed. A shift or a rental can last until `9999-12-31 23:59` in any zone.
- In a name, the invisible characters are Unicode's format, control and default ignorable ones, but a tab or a line break is a space. Accents and Hebrew vowel points count.

### The stock and the saved file
- A shift, a time away or a rental is over if it ends at `--as-of` or earlier. One that has begun keeps its `from` in the saved input. A rental that's over is still in the stock while it has a later `ready_at`.
- A `ready_at` that has passed, or is no later than `idle_since`, can still change which pieces are chosen. It isn't saved.
- A saved lot's entries follow the lines of the stock, so two that touch can say the same.
- A saved `available` is written even if it's empty, and an empty `away` is left out. The `away` for a task that's under way comes after the supervisor's others.
- A time is saved in UTC if no local time can stand for it. `--as-of` is refused if the stock would have a time outside the local years 0 to 9999, and `--save` if the saved input would be refused.
- The file is saved before the plan is printed. If it can't be written there's no plan, and if the plan's output is lost the file stays.
