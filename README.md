# kosher-plan

Several weddings in one week can all need the same ovens, warmers and dish sets, and a kosher caterer keeps each piece for meat, for dairy or for neither. This program decides which pieces go to which event. It's a library, with a small command that drives it.

It serves events by priority. Each gets the caterer's own equipment as it is, then pieces that a supervisor can convert in time, and then rentals. The plan gives each event's equipment list, the supervised conversion tasks and whatever is still short.

No rule of kashrut is built in. The supervisor lists what is permitted, and the rules in these examples are only an illustration.

## A first plan

A caterer owns two meat ovens, and needs two dairy ones for a brunch. The supervisor has time to convert one. Save this as `brunch.json`:

```json
{
  "time_zone": "America/New_York",
  "start": "2027-01-10 08:00",
  "rules": {
    "uses": [{"kinds": ["oven"], "status": "dairy", "foods": ["dairy"]}],
    "procedures": [{"name": "Burn out", "kinds": ["oven"], "from": "meat", "to": "dairy",
                    "wait_before": "24h", "work": "2h"}],
    "no_work": [{"day": "saturday", "from_eve": "14:00", "until": "18:00"}]
  },
  "supervisors": [{"name": "Rabbi Levi",
                   "available": [{"from": "2027-01-12 09:00", "until": "2027-01-12 12:00"}]}],
  "owned": [{"name": "Oven", "kind": "oven", "status": "meat", "quantity": 2}],
  "events": [{"name": "Brunch", "priority": 1, "from": "2027-01-13 08:00", "until": "2027-01-13 14:00",
              "needs": [{"kind": "oven", "food": "dairy", "quantity": 2}]}]
}
```

Build the command, and run it:

    stet build
    tmp/main brunch.json

It prints this plan:

```text
EQUIPMENT
Brunch: Wed 2027-01-13 08:00 to 14:00
  1 x  dairy oven  Oven #1

CONVERSIONS
Burn out (meat to dairy), Rabbi Levi: Tue 2027-01-12 10:00 to 12:00
  1 x  oven  Oven #1

SHORTAGES
Brunch: 1 x oven for dairy food
```

With no file, the command reads standard input. It exits with 0 if every need is met, and with 1 if the plan has a shortage, as this one does. It exits with 2 for bad input, and with 3 if output was lost or the next input couldn't be saved.

For a larger example, [demo/week.json](demo/week.json) has three events and a rental, and [demo/week.txt](demo/week.txt) is its plan.

## The input

A question mark shows what can be left out.

| Field | What it holds |
|-|-|
| `time_zone` | It's a name such as `America/New_York`. |
| `start` | The plan begins at this time, and no event can begin before it. |
| `rules.uses` | Each entry lists the `foods` that some `kinds` may serve while they have a `status`. |
| `rules.procedures`? | Each has a `name`, and takes some `kinds` `from` one status `to` another. It gives the time out of use (`wait_before`?), the supervised time (`work`), the time left alone (`wait_after`?) and the most pieces in a task (`batch`?, or 1). List them in the supervisor's order of preference, since a new task uses the first that fits. |
| `rules.no_work` | Each gives a `day`, which is a weekday or a date, when work stops on the day before (`from_eve`) and when it resumes (`until`). |
| `supervisors`? | Each has a `name`, `weekly`? shifts, and the times when they're also `available`? or are `away`?. |
| `owned`? | Each lot of like pieces has a `name`, a `kind`, a `status` and a `quantity`. It can say when its last use ends (`idle_since`?, or `start`), and list `pieces`? that differ. |
| `rentals`? | Each lot has a `name`, a `kind`, a `status`, a `quantity` and `pieces`?, and is on offer `from` one time `until` another. Rentals are never converted. |
| `events` | Each has a `name` and a `priority`, of which the lowest is served first. It gives when equipment leaves (`from`) and is back and clean (`until`), and `needs`, each with a `kind`, a `food` and a `quantity`. |

A status or a food is `meat`, `dairy` or `neutral`. A kind is any name, spelled the same way everywhere. A time is written as `2027-01-12 18:30`, with two digits for the minutes. If the clocks skip or repeat it, add an offset, as in `2027-11-07 01:30 -0500`. A length of time is written as `24h` or `1h30m`.

No two supervisors, lots or events can have the same name. That ignores case and invisible characters, such as the direction marks in pasted Hebrew, and counts any run of spaces as one. Look-alike letters, such as a Latin and a Cyrillic `a`, aren't caught. A supervisor, lot, event or procedure whose name shows nothing is refused too.

### Days off

A day off's `until` that's before 12:00 falls on the next date. So `00:00` is the midnight that ends the day, and a Saturday until `00:30` ends on Sunday at 00:30. From 12:00 on, it's on the day itself. A day off therefore can't end on its own morning. For a shorter break, leave that time out of the supervisors' hours.

### Weekly hours and time away

    {"name": "Rabbi Levi",
     "weekly": [{"day": "tuesday", "from": "09:00", "until": "13:00"}],
     "available": [{"from": "2027-01-26 14:00", "until": "2027-01-26 17:00"}],
     "away": [{"from": "2027-01-26 12:00", "until": "2027-01-26 18:00"}]}

Each `weekly` entry is a shift that begins on that weekday, every week, without end. One that began before `start` counts from `start`. Its times have two digits each for the hour and the minutes, from `00:00` to `23:59`, and can't be equal. An `until` that's earlier than `from` falls on the next date.

The hours follow the local clocks all year. If the clocks skip or repeat an edge of a shift, it takes the reading that makes it shorter, and is dropped if nothing is left.

Weekly shifts add to `available`, and hours that touch or overlap count as one. While a supervisor is `away` they can't work, whatever their other hours say. A task may end just as that time begins, or begin just as it ends.

### Pieces that differ from their lot

A lot's pieces are numbered from 1. Each entry in its `pieces` covers the numbers from `first` to `last`, or just `first`, and gives any of `status`, `idle_since` and `ready_at`. What's left out is as for the lot.

    "pieces": [{"first": 2, "last": 3, "status": "dairy"}, {"first": 5, "ready_at": "2027-01-20 08:00"}]

Before its `ready_at`, a piece can't go out or be worked on, though `wait_before` still counts from `idle_since`. A rental's entry can't give `status` or `idle_since`. Entries can't overlap, or have numbers outside the lot.

## From one plan to the next

A piece isn't converted back after its last event, so each plan has to start from what the last one left.

1. **Save from the unedited input.** It's planned again to see what was done, and after any edit that may not be the plan that the kitchen followed.

       tmp/main demo/week.json --as-of "2027-01-15 12:00" --save next.json

2. **Correct whatever wasn't done as planned,** in next.json. If an oven's task was skipped, put its `status` back, and if that task would be under way, delete its `away` to free the supervisor. If it came back late, move its `idle_since`. Change or add the piece's entry in `pieces`, which overrides the lot. An entry only gives what differs from the lot, so correcting the lot's own `status` or `idle_since` corrects every piece that doesn't differ. In a file from an older version, delete what the entries repeat first.
3. **Then add new bookings,** extra shifts and time away, and plan with `tmp/main next.json`. If you add pieces to a lot, give them an entry with their own `idle_since`. The remaining events are planned afresh, so their lists may change.

`--as-of TIME` prints the same plan, and then the stock. An event or a task that begins before TIME counts as carried out in full, and the others don't count. TIME can't be before `start`.

    STOCK at Fri 2027-01-15 12:00
    Convection oven #1: neutral (was meat), idle from Wed 2027-01-13 10:00, ready at Fri 2027-01-15 13:45
    Convection oven #2: meat, idle from Wed 2027-01-13 10:00

The stock has every owned piece, and then the rented ones that aren't back or ready. `was` is the status in the input, and `idle from` is the end of the last use. `ready at` is when a task's wait or a `ready_at` ends, if that's later than both TIME and `idle from`.

`--save FILE` also writes a complete input that starts at TIME, even if there are shortages. Each lot keeps its own values, and lists in `pieces` those that the stock shows to differ. The file leaves out the events that began, and the dated shifts, time away and rentals that are over. It keeps `weekly` and the other shifts as they were. A task that's under way is saved as an `away`, from TIME until it ends. A FILE that exists is never replaced, and is bad input.

The next plan starts afresh, so even unedited, the saved file can leave an event shorter than this plan does, whatever its priority. `--save` plans that file too, which can take as long again. If any event would lose, the page ends with how many more it would lack:

    SHORTER IF PLANNED AGAIN
    Wedding: 1 x oven for dairy food

The file is still written, and the exit code is still this plan's. To avoid the loss, keep to this plan for now, and save with a later `--as-of`, once the tasks that the event depends on have begun.

## The library

In your own project, run `stet add DIR caterer/kosher_plan`, where DIR is this folder, and write `import caterer/kosher_plan`. [kosher_plan.stet](kosher_plan.stet) lists the types, and [demo/one_oven.stet](demo/one_oven.stet) is a whole example.

- `make_plan` takes a `Kitchen`, and returns its `Plan`.
- `carry_forward(kitchen, as_of)` returns the same `plan`, with the `stock` at that moment and the `next` kitchen. It doesn't warn of losses, so pass `next` to `make_plan`, and compare the two plans' `shortages` yourself.
- `no_work` turns days off into spans of time, and `weekly_hours` does that for a supervisor's weekly shifts. The next kitchen keeps both as they were given. Extend them when you add later events, or work can be planned on a day off that they don't reach.

## How sure it is

These promises are proved of every plan, for any kitchen:

1. **No piece serves the wrong food.** It only serves what the supervisor permits for its status at the time.
2. **No conversion is skipped or hurried.** A status only changes by the listed procedures, with all their waits, and each is among the plan's tasks.
3. **No piece is at two events at once.** Every piece on a list exists, and a rental is only out while it's on offer.
4. **Every task is supervised.** Its supervisor is available, isn't away and has no other task, and it's outside the times of no work.
5. **Nothing that an event needs goes unmentioned.** Its list and its shortages add up to just what it asked for.
6. **Priority holds within a plan.** Events are served in order of priority, and serving one never changes how many owned pieces, or how many rentals, another has.

The proofs begin with the kitchen as it was read, and end with the plan before it's printed. Reading the file, turning days off and weekly hours into times, printing and saving are only tested. Nothing proves that the plan is the best there is, or that the planner finishes and never panics.

### What else is proved

No task or event is before the start, no task exceeds its batch, and no piece is used before its `idle_since` or `ready_at`. It makes no difference whether a span of time is in a supervisor's `weekly` or `available`. An event only rents or goes short if, at its turn, no owned piece was free or could be converted in time, without moving another piece's task or another event's booking.

The library refuses a kitchen just for a repeated or blank name, an event before the start, or entries in `pieces` that break the rules above. `carry_forward` also refuses a time before the start, and otherwise gives the plan that `make_plan` does.

In the stock and the next kitchen, each owned piece has the status, the last use and the wait that it's left with by the events and tasks that have begun. The next kitchen has the same rules, the same lots but for rentals that are over, and just the events that haven't begun. Its entries give only what differs from their lots. Each supervisor keeps just the hours that they had left, less a task that's under way, and no hours that are added can give them another task during that one.

The main claims are on `make_plan` and `serve` (src/planner.stet), `carry_forward` (src/handover.stet) and `Schedule` (src/schedule.stet), and in src/guarantees.stet. Their terms are defined there and in src/laws.stet, src/serving.stet, src/showing.stet, src/safety.stet and src/carrying.stet.

### What is checked on every call

The planner stops with a panic before it gives an event more than it asked for, or has two pieces trade bookings that they couldn't keep. The next input is read back before it's saved, to see that it's well formed.

### What is only tested

- **Reading and printing are tested by reading back.** That's done for random kitchens, pages and saved files, and days off and weekly shifts are held to the clocks of six time zones as they change. Tests also cover which names count as the same or as blank, that a time is planned as it was written or else refused, and that a file's weekly hours give the plan that typed shifts would.
- **The planner's choices are tested by brute force, on thousands of random kitchens.** Owned pieces go out as they are before any is converted, and no rental is overlooked. No event converts or goes short while a trade between two of our pieces would free one. Conversions go first to what can't be rented, within the limits below, and each adds the fewest procedures. An event of lower priority has no say in how much the others are given. Other tests cover the finer choices among pieces, procedures and times, trades among rented pieces, and a task that runs across hours that touch.
- **A run of plans is tested to be as safe as one.** The proofs are about one plan at a time. So 5,000 random kitchens are each carried forward twelve times, with urgent bookings added, and audited as one plan. That also tests that each next kitchen is accepted. Other tests cover how the stock is laid out, and the warning of what an event would lose.
- **Saving is tested against crashes.** A crash, a failing disk or a second run never leaves part of a file, or replaces one.

An independent audit also replays 15,000 random plans a piece at a time, and is what shows that no piece is on one list twice. Another replays the printed page for a year of 1,000 events.

To run the proofs and the tests, use `stet prove --thorough` and `stet test --thorough --scripts`.

## Limits

### Shortages that a person could plan away

The planner doesn't try every arrangement. It moves a piece's own conversions. Before it converts, rents or goes short, it also has like pieces trade their later bookings and tasks, if that lets one go out as it is. But it won't move another piece's task to free a supervisor. So a tight week may show a needless rental or shortage, as in these cases:

- One rental could serve either of two needs. The supervisor's only free hour can then go to saving another rental, while the same event goes short.
- An event takes the only rested oven as it is, and then lacks one to convert.
- One oven takes the only hour at which a second is rested, though an earlier hour would have done for the first.
- A neutral event takes the only meat oven where a dairy one was permitted too, and a meat event of lower priority goes without.
- Two ovens would be enough if they traded bookings, but they're in different rental lots, or the trade would only make time for a conversion, or it would leave one with a task and no later event.
- A slow procedure that's listed first uses up time in which another would have converted more.

### Slips that give no warning

- Pieces that are added to a saved lot take its old `idle_since`, and so count as rested. Give them their own, in an entry in `pieces`.
- `09:00-13:00` after a date is read as 09:00 with an offset of 13 hours, and not as a range.
- A day off with last year's date is ignored.
- A weekly shift from `09:00` until `05:00` lasts 20 hours.

### What the plan leaves out

The plan doesn't show a task's waits, so procedures that share a name can't be told apart. Give each a name of its own.

### Speed

A usual week takes milliseconds. One event with 6,000 tasks or 3,000 trades takes a few seconds, and an overbooked year of 1,000 events about fifteen. Two things can take far longer:

- **Moving thousands of unbatched tasks can take minutes,** even if no direct procedure is listed between the statuses. Tasks are moved when an event is earlier than one of higher priority that needs the same pieces. Three events that share 3,000 pieces, converted one at a time, have taken from one to two minutes. With a `batch` of five they took a second.
- **With weekly hours, one far-off event slows the planning of all the others,** since the hours are worked out up to the last event. A plan of 4,000 tasks went from under a second to about a minute when an event in the year 9999 was added. So leave out a booking that has no date yet, and look for a mistyped year if a plan is slow.
