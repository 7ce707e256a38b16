# kosher-plan

A library, with a small command, that shares a caterer's ovens, warmers and dish sets among overlapping events. It serves events by priority: first with owned equipment as it is, then by conversions, then with rentals. It returns each event's equipment list, the supervised conversion tasks and the shortages.

No rule of kashrut is built in. The supervisor lists what is permitted, and the rules in the demo are only an illustration.

## The command

    stet build
    tmp/main demo/week.json

That plans [demo/week.json](demo/week.json) and prints [demo/week.txt](demo/week.txt). With no file, it reads standard input. It exits with 0 if every need is met, 1 if the plan has a shortage, 2 for bad input and 3 if output was lost.

| Field | What it holds (? marks what can be left out) |
|-|-|
| `time_zone` | A name such as `America/New_York` |
| `start` | When the plan begins |
| `rules.uses` | For some `kinds` in one `status`, the `foods` that they may serve |
| `rules.procedures`? | `name`, `kinds`, the statuses `from` and `to`, time out of use (`wait_before`?), supervised time (`work`), time left alone (`wait_after`?), and the most pieces in a task (`batch`?, or 1) |
| `rules.no_work` | A `day` (a weekday or a date), when work stops on the day before (`from_eve`), and when it resumes on the day (`until`) |
| `supervisors`? | `name`, and when they're `available`, as a list of `from` and `until` |
| `owned`? | Lots of like pieces: `name`, `kind`, `status`, `quantity`, and when their last use ends (`idle_since`?, or `start`) |
| `rentals`? | Lots on offer: `name`, `kind`, `status`, `quantity`, `from` and `until` |
| `events` | `name`, `priority` (lowest first), when equipment leaves (`from`) and is back and clean (`until`), and `needs`, each a `kind`, a `food` and a `quantity` |

A status or a food is `meat`, `dairy` or `neutral`. A kind is any name, spelled the same way everywhere. A time is `2027-01-12 18:30`, and a length of time is `24h` or `1h30m`.

## The library

Pass a `Kitchen` (src/kitchen.stet) to `planner.make_plan`, and read the `Plan` (src/plan.stet). `calendar.no_work` turns days off into spans of time. [demo/one_oven.stet](demo/one_oven.stet) is a whole example.

## How sure it is

**Proved,** of every schedule that the planner builds:
- A piece only serves food that its status at the time permits.
- A status only changes by procedures listed for that kind, with all their waits. A rental's never changes.
- At no moment are more of a lot's pieces out than it has, and a rental is only out while it's on offer.
- Every conversion has a supervisor who is available and has no other task for all of its work. It's outside the times of no work, and within its batch size.

**Only tested:**
- Reading the file, looking up a use in the supervisor's list, turning days off into times, turning the schedule into lists, tasks and shortages, and printing them. An independent audit replays 5,000 random plans a piece at a time.
- That priority is respected, that owned equipment comes before conversions and rentals, that nothing is planned before the start, and that the planner finishes without a panic.

The planner doesn't try every arrangement. It moves a piece's own conversions, and trades bookings between like pieces, but it won't move another piece's task to free a supervisor. So a tight week may show a rental or a shortage that a person could plan away.

A week takes milliseconds, and an overbooked year of 1,000 events about ten seconds.
