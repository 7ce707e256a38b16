# kosher-plan

A library, with a small command, that shares a caterer's ovens, warmers and dish sets among overlapping events. It serves events by priority: first with owned equipment as it is, then by conversions, then with rentals. It returns each event's equipment list, the supervised conversion tasks and the shortages.

No rule of kashrut is built in. The supervisor lists what is permitted, and the rules in the demo are only an illustration.

## The command

    stet build
    tmp/main demo/week.json

That plans [demo/week.json](demo/week.json) and prints [demo/week.txt](demo/week.txt). With no file, it reads standard input. It exits with 0 if every need is met, 1 if the plan has a shortage, 2 for bad input and 3 if output was lost or the next input couldn't be saved.

| Field | What it holds (? marks what can be left out) |
|-|-|
| `time_zone` | A name such as `America/New_York` |
| `start` | When the plan begins |
| `rules.uses` | For some `kinds` in one `status`, the `foods` that they may serve |
| `rules.procedures`? | `name`, `kinds`, the statuses `from` and `to`, time out of use (`wait_before`?), supervised time (`work`), time left alone (`wait_after`?), and the most pieces in a task (`batch`?, or 1). List them in the supervisor's order of preference: a new task uses the first that fits |
| `rules.no_work` | A `day` (a weekday or a date), when work stops on the day before (`from_eve`), and when it resumes (`until`, see below) |
| `supervisors`? | `name`, their `weekly`? shifts (see below), and when they're also `available`? or are `away`?, each as a list of `from` and `until` |
| `owned`? | Lots of like pieces: `name`, `kind`, `status`, `quantity`, when their last use ends (`idle_since`?, or `start`), and any `pieces`? that differ |
| `rentals`? | Lots on offer: `name`, `kind`, `status`, `quantity`, `from`, `until` and `pieces`? |
| `events` | `name`, `priority` (lowest first), when equipment leaves (`from`) and is back and clean (`until`), and `needs`, each a `kind`, a `food` and a `quantity` |

A status or a food is `meat`, `dairy` or `neutral`. A kind is any name, spelled the same way everywhere. A time is `2027-01-12 18:30`, with two digits for the minutes, and a length of time is `24h` or `1h30m`.

No two supervisors, lots or events can have the same name. That ignores case and invisible characters, such as the direction marks in pasted Hebrew, and counts any run of spaces as one. Look-alike letters, such as a Latin and a Cyrillic `a`, aren't caught. A supervisor, lot, event or procedure whose name shows nothing is refused too.

A day off's `until` that's before 12:00 falls on the next date. So `00:00` is the midnight that ends the day, and a Saturday until `00:30` ends on Sunday at 00:30. From 12:00 on, it's on the day itself. A day off therefore can't end on its own morning: for a shorter break, leave that time out of the supervisors' hours.

### Weekly hours and time away

    {"name": "Rabbi Levi",
     "weekly": [{"day": "tuesday", "from": "09:00", "until": "13:00"}],
     "available": [{"from": "2027-01-26 14:00", "until": "2027-01-26 17:00"}],
     "away": [{"from": "2027-01-26 12:00", "until": "2027-01-26 18:00"}]}

Each `weekly` entry is a shift that begins on that weekday, every week, without end. One that began before `start` counts from `start`. Its times have two digits each for the hour and the minutes, from `00:00` to `23:59`, and can't be equal. An `until` that's earlier than `from` falls on the next date.

The hours follow the local clocks all year. If the clocks skip or repeat an edge of a shift, it takes the reading that makes it shorter, and is dropped if nothing is left.

Weekly shifts add to `available`, and hours that touch or overlap count as one. While a supervisor is `away` they can't work, whatever their other hours say. A task may end just as that time begins, or begin just as it ends.

### Pieces that differ from their lot

A lot's `pieces` is a list of entries. Each has `first`, `last`? (or `first`), and any of `status`, `idle_since` and `ready_at`. What's left out is as for the lot.

    "pieces": [{"first": 2, "last": 3, "status": "dairy"}, {"first": 5, "ready_at": "2027-01-20 08:00"}]

Before its `ready_at`, a piece can't go out or be worked on, though `wait_before` still counts from `idle_since`. A rental's entry can't give `status` or `idle_since`. Entries can't overlap, or have numbers outside the lot.

### From one plan to the next

A piece isn't converted back after its last event, so each plan has to start from what the last one left.

1. **Save from the unedited input.** It's planned again to see what was done, and after any edit that may not be the plan that the kitchen followed.

       tmp/main demo/week.json --as-of "2027-01-15 12:00" --save next.json

2. **Correct whatever wasn't done as planned,** in next.json. If an oven's task was skipped, put its `status` back, and if that task would be under way, delete its `away` to free the supervisor. If it came back late, move its `idle_since`. Change or add the piece's entry in `pieces`, which overrides the lot. An entry only gives what differs from the lot, so correcting the lot's own `status` or `idle_since` corrects every piece that doesn't differ. In a file from an older version, delete what the entries repeat first.
3. **Then add new bookings,** extra shifts and time away, and plan with `tmp/main next.json`. The remaining events are planned afresh, so their lists may change.

`--as-of TIME` prints the same plan, and then the stock. An event or a task that begins before TIME counts as carried out in full, and the others don't count. TIME can't be before `start`.

    STOCK at Fri 2027-01-15 12:00
    Convection oven #1: neutral (was meat), idle from Wed 2027-01-13 10:00, ready at Fri 2027-01-15 13:45
    Convection oven #2: meat, idle from Wed 2027-01-13 10:00

It has every owned piece, and then the rented ones that aren't back or ready. `was` is the status in the input, `idle from` is the end of the last use, and `ready at` is when a task's wait or a `ready_at` ends, if that's later than both TIME and `idle from`.

`--save FILE` also writes a complete input that starts at TIME, even if there are shortages. Each lot keeps its own values, and lists in `pieces` those that the stock shows to differ. It leaves out the events that began, and the dated shifts, time away and rentals that are over. It keeps `weekly` and the other shifts as they were. A task that's under way is saved as an `away`, from TIME until it ends. A FILE that exists is never replaced, and is bad input.

The next plan starts afresh, and the planner doesn't try every arrangement. So even unedited, the saved file can leave an event shorter than this plan does, whatever its priority. `--save` plans that file too, which can take as long again, and if any event would lose, the page ends with how many more it would lack:

    SHORTER IF PLANNED AGAIN
    Wedding: 1 x oven for dairy food

The file is still written, and the exit code is still this plan's. To avoid the loss, keep to this plan for now, and save with a later `--as-of`, once the tasks that the event depends on have begun.

## The library

In your own project, run `stet add DIR caterer/kosher_plan`, where DIR is this folder, and write `import caterer/kosher_plan`. Pass a `Kitchen` to `make_plan`, and read the `Plan`. A `Lot` can list `pieces` that differ from it. `carry_forward(kitchen, as_of)` returns the same `plan`, with the `stock` at that moment and the `next` kitchen. It doesn't warn of losses, so pass `next` to `make_plan`, and compare the two plans' `shortages` yourself. `no_work` turns days off into spans of time, and `weekly_hours` turns `WeeklyShift`s into spans for a `Supervisor`'s `weekly`. The next kitchen keeps both as they were given, so extend them when you add later events. [kosher_plan.stet](kosher_plan.stet) lists the types, and [demo/one_oven.stet](demo/one_oven.stet) is a whole example.

## How sure it is

**Proved,** of every `Plan` that `make_plan` returns, also for pieces that differ from their lot:
- A piece only serves food that its status at the time permits.
- A status only changes by procedures listed for that kind, with all their waits, and each of those is among the plan's tasks. A rental's never changes.
- Every piece that's named exists in its lot. None is at two events that overlap, and a rental is only out while it's on offer.
- Every task has a supervisor who is available and has no other task for all of its work. It's outside the times of no work, and within its batch size.
- No part of a task falls in its supervisor's time away.
- The plan is the same whether a span of time is in a supervisor's `weekly` or in their `available`.
- No task or event is before the start. No piece goes out or is worked on before its own `idle_since` or `ready_at`.
- Each event has one list. For each kind and food, what's on it and what's reported short add up to just what the event asked for. That no piece is on one list twice is only tested.
- Events are served by priority. Serving one, with any trades that it makes, never changes how many owned pieces, or how many rentals, another has.
- An event only rents or goes short if, at its turn, no owned piece was free for it or could be converted in time. That's without moving another piece's task or another event's booking, so a better plan may exist.
- A kitchen is refused for these faults, and no others: two supervisors, lots or events have the same name; one of those, or a procedure, has a blank name; an event is before the start; or a lot's entries overlap, go outside it, or give a rental a status or a last use. The command also refuses a file that it can't read as a kitchen.

**Proved,** of what `carry_forward` returns for a given time:
- The plan is the one that `make_plan` gives. It refuses the same kitchens, and a time before the start, and nothing else.
- The next kitchen has the same lots in the same order, but for rentals that are over. It has the same rules, and just the events that haven't begun.
- In the stock and in the next kitchen, each owned piece has the status and the last use that it's left with by the events and tasks that have begun.
- The next kitchen's entries give only what differs from their lot, and none is empty. So correcting a lot's status or last use corrects every piece that had the same.
- A piece is free again just when those events and tasks are over, their waits have passed and its `ready_at` has come.
- Each supervisor keeps just the hours that they had from that time on, less a task that's under way. Their weekly spans are unchanged. Their dated spans and time away are kept unless they're over.
- The rest of a task that's under way is time away. So whatever hours are added to the next kitchen, its plan gives that supervisor no other task then.

**Where the proofs stop:**
- They're about one plan at a time. The next plan starts afresh, so it can leave an event short that the last one served in full, even the event of highest priority. The command's warning of that is only tested.
- They take days off and weekly hours as the spans of time that the `Kitchen` lists. Working those out from weekdays and dates is only tested. In the library, work can be planned on a day off that those spans don't reach.
- Which names count as the same, or as blank, is only tested. Any others are taken to be different supervisors or lots, even if look-alike letters make them print the same.
- They don't cover reading, printing or saving, and don't say that the planner finishes or never panics.

The main claims are on `make_plan` and `serve` (src/planner.stet), `carry_forward` (src/handover.stet) and `Schedule` (src/schedule.stet), and in src/guarantees.stet. Their terms are defined there and in src/laws.stet, src/serving.stet, src/showing.stet, src/safety.stet and src/carrying.stet.

**Checked on every call:** a booking that would give an event more than it asked for stops the planner with a panic. So would a trade that was chosen though a piece couldn't make its new bookings, with all their waits. The next input is read back before it's saved, to see that it's well formed.

**Only tested:**
- Reading the file, and turning days off and weekly hours into times. Random kitchens are written as JSON and read back, and random days off and weekly shifts are held to the clocks of six time zones as they change.
- That a file's weekly hours give the plan that typed shifts would, even after saving. 1,000 random kitchens are written both ways, and each is saved up to four times, with new bookings added.
- That what was carried out and the plans after it are, taken together, as safe as one plan. 5,000 random kitchens are each carried forward twelve times, with urgent bookings added, and audited as one plan.
- That a save shows just what planning its file would lose. 2,500 random kitchens are saved, and the two plans' lists compared.
- That the next kitchen is always one that `make_plan` accepts.
- The stock's `was`, its order, which pieces share a line and when `ready at` is shown. 10,000 random stocks are compared with a replay of the plan.
- Writing the next input, which is read back around changes of the clocks, and that a crash, a failing disk or a second run never leaves part of a file or replaces one.
- That a time is planned and printed as it was written, or else refused.
- Printing. Random plans are read back from their pages, and test/year.py replays the page for a year of 1,000 events a piece at a time.
- That owned pieces are used as they are before any is converted, and that no rental is overlooked. A brute-force search tries every piece for every event of 10,000 random kitchens, half of them with pieces that differ.
- That, within one plan, an event of lower priority has no say in how much the others are given at their turns.
- That conversions go first to what can't be rented, and that each adds the fewest procedures.
- That no event converts or goes short while a trade between two of our pieces would free one. A brute-force search tries every such trade in 20,000 random kitchens.
- The other choices among pieces, procedures and times, trades among rented pieces, and that a task can run on across a supervisor's spans that touch.

An independent audit also replays 15,000 random plans a piece at a time.

The planner doesn't try every arrangement. It moves a piece's own conversions. Before it converts, rents or goes short, it has like pieces trade their later bookings, with the tasks at the same times, if that lets one go out as it is. But it won't move another piece's task to free a supervisor. So a tight week may show a rental or a shortage that a person could plan away. NOTES.md has examples.

A usual week takes milliseconds, 6,000 tasks or 3,000 trades for one event a few seconds, and an overbooked year of 1,000 events about fifteen. Listing a procedure that can't be used adds little to that. Moving thousands of tasks can still take minutes if a direct procedure would fit but for other tasks, and the pieces' own tasks are in the same stretch of time.

Weekly hours are worked out up to the last event, so time and memory grow with how far off it is. Daily shifts up to the year 9999 take about a second for each supervisor. If days off block all of someone's shifts, an event a thousand years off takes seconds, and one in 9999 over a minute.
