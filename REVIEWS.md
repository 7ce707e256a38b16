# Reviews

## 2027-01-08, at d9867a4

Three bugs. In the command, I found no way to get a wrong status, a short wait, or work in time away or on a day off, from a file that says what its writer meant.

**What I tried.**
- 8,000 random kitchens around clock changes, each saved three times, often in the middle of a task. A separate audit replayed the printed pages as one plan, and all passed. Each kitchen's weekly hours gave the page that typed shifts did.
- 10,000 kitchens with one status. Every event got all that the events ahead of it left.
- Odd times, lengths, zones and names, the largest quantities, repeated and null fields, and a file that's cut short or doubled.
- Saving onto the input, links, folders and devices, six saves at once, a full output, and piping the program into itself.
- The library from another project, and timings of up to 400 events and 2,000 pieces.

### Bugs, worst first

**1. After a save, an event loses an oven that it lent to one of lower priority.** Run `tmp/main in.json --as-of "2027-01-15 12:00" --save next.json` on this, and then `tmp/main next.json`, with no edit.

    {"time_zone": "America/New_York", "start": "2027-01-10 08:00",
     "rules": {"no_work": [],
      "uses": [{"kinds": ["oven"], "status": "meat", "foods": ["meat"]},
               {"kinds": ["oven"], "status": "dairy", "foods": ["dairy"]}],
      "procedures": [
       {"name": "Seal for meat", "kinds": ["oven"], "from": "neutral", "to": "meat", "work": "1h"},
       {"name": "Seal for dairy", "kinds": ["oven"], "from": "neutral", "to": "dairy", "work": "1h"},
       {"name": "Burn out", "kinds": ["oven"], "from": "meat", "to": "neutral",
        "wait_before": "24h", "work": "2h", "wait_after": "1h"}]},
     "supervisors": [{"name": "Levi", "weekly": [{"day": "tuesday", "from": "09:00", "until": "13:00"}]}],
     "owned": [{"name": "Oven", "kind": "oven", "status": "neutral", "quantity": 2}],
     "events": [
      {"name": "Wedding", "priority": 1, "from": "2027-01-20 12:00", "until": "2027-01-20 23:00",
       "needs": [{"kind": "oven", "food": "dairy", "quantity": 2}]},
      {"name": "Lunch", "priority": 2, "from": "2027-01-13 10:00", "until": "2027-01-13 16:00",
       "needs": [{"kind": "oven", "food": "meat", "quantity": 1}]}]}

- Right: the wedding keeps both ovens. NOTES.md's rule 6 says that an event never loses equipment to one of lower priority. The first plan has no shortage, and its three tasks for Tuesday the 19th are all still possible.
- Seen: the second plan exits with 1 and `Wedding: 1 x oven for dairy food`. Take the lunch out of in.json, and the wedding has both ovens after the same save.
- README.md says that lists may change, and NOTES.md that whole plans aren't searched. Neither makes an exception to rule 6. A search of 20,000 small random kitchens found 18 such losses.

**2. A name with an invisible direction mark gets past the check for repeats.** Such marks come with names that are pasted from Hebrew text. In the file above, keep only the wedding, move `start` to `2027-01-17 08:00`, and replace the supervisors with `"Levi"` and `"Levi\u200f"`, each on Tuesdays from 09:00 to 10:00.
- Right: exit 2 and "is listed twice", as for `"Levi"` and `"Levi "`. NOTES.md refuses names that match, and rules 3 and 4 allow no piece or supervisor in two places.
- Seen: exit 0, and two tasks that are both headed `Seal for dairy (neutral to dairy), Levi: Tue 2027-01-19 09:00 to 10:00`. Likewise, lots `"Oven"` and `"Oven\u200f"` put `Oven #1` on the lists of two events at the same time.

**3. With weekly hours, one far-off event slows the planning of all the others.** Take 2,000 meat plates, procedures from meat to neutral and from neutral to dairy of `1m` each, and Saturdays off from 14:00 on the eve until 21:00. Two supervisors work from 09:00 to 17:00, Sunday to Friday. The plan starts on 2027-01-10, and events on the 20th (priority 1) and the 18th (priority 2) each need all the plates for dairy. Then add an event with no needs on 9999-06-01, as for a booking that has no date yet.
- Right: the same tasks in a few seconds. README.md says that daily shifts up to 9999 take about a second for each supervisor, unless days off block them all.
- Seen: the same tasks in 54 s, against 0.3 s without that event. A random year of 400 events, with batches of 25, went from 0.2 s to 184 s, or to 22 s with the year mistyped as 3027.

### For the owner to decide

These follow README.md or NOTES.md, but could hurt. I saw each of them, and none gives a warning.

- **Planning again can turn a full plan into a short one,** apart from bug 1. Two neutral ovens are to be made dairy for two events that overlap. Once the oven for the earlier, lesser event is converted and the kitchen is saved, the other event takes it, and it's too late to convert the second. Of the 8,000 kitchens, about 1 in 100 left some event shorter after a save with no edit. Should the next plan keep what the last one promised?
- **Changing a lot's `status` in a saved file does nothing,** since every piece has an entry that overrides it. I saved the demo week and changed Blue china to `meat`, and all 150 sets still went out for dairy. Should a saved file leave out what's the same as the lot?
- **Saving from an edited input can record a wrong status.** An oven was made dairy on Tuesday and used on Wednesday. With an `away` added for that Tuesday, the stock on Thursday calls it meat and unused. README.md says to save from the unedited input, but nothing checks it.
- **In the library, a later booking can put work on the Sabbath.** I added an event to `carry_forward`'s next kitchen, past the end of its `no_work` spans but within its weekly hours, and got a task on Friday from 18:00 to 20:00. README.md says to extend the spans, but a kitchen doesn't know how far they reach.
- **A range of hours is read as an offset.** An `away` from `2027-01-26 09:00-13:00` until the next evening begins at 17:00 in New York, and a task was planned from 11:00 to 13:00. Should an offset that the zone never has be refused, other than UTC's?
- **A weekly shift from `09:00` until `05:00`,** meant as nine to five, lasts 20 hours, and a task was planned at 03:00. The ticket asks for that reading.
- **Two weekly shifts that meet at 01:30 have a break** on the night that the clocks go back. A supervisor on from 23:00 to 01:30 and from 01:30 to 03:00 couldn't take a three-hour task, and the event went short.
- **Moving thousands of tasks is slow,** as README.md says. It took 14 s for 1,000 plates and 31 s for 2,000.

## 2027-01-08, second review, at 8eb29b8

Three more bugs: two needless shortages, and a slow plan. None breaks a safety rule. The code hasn't changed since the review above, so I looked elsewhere: mostly at the planner's choices when statuses, trades and rentals meet.

**What I tried.**
- Kitchens built by hand against the rules for choosing in NOTES.md, and 20,000 random ones with one event. If that went short, I planned it again without each lot, and with its needs reversed.
- Timings of about 390 kitchens, with up to three kinds, mixed foods, events that last months, and 2,000 lots of one piece. With batches of five or more, the slowest that converted anything took 6 s.
- A year of 52 weekly saves, which stayed small and fast, and editing a saved file as README.md describes.
- 20,000 files with odd values, saved and read again if they were accepted. None panicked, and each kept its stock, but for a rental that was over.
- Every time zone against Python's, in 2027, 2028 and 2040. They differ only in Morocco, Western Sahara, Cuba, Moldova and western Canada. The program's zone data is newer, so I didn't count that.
- A byte order mark, other encodings, escapes in names, huge priorities, odd flags and file names, and a limit on the size of the saved file. I didn't call the library directly.

### Bugs, worst first

**1. An event goes short, or rents, though one trade would free our own oven as it is.** Ovens 2 and 3 are out until Monday evening, as they might be after a save.

    {"time_zone": "America/New_York", "start": "2027-01-10 08:00",
     "rules": {"no_work": [],
      "uses": [{"kinds": ["oven"], "status": "meat", "foods": ["meat"]},
               {"kinds": ["oven"], "status": "dairy", "foods": ["dairy"]}],
      "procedures": [{"name": "Kasher", "kinds": ["oven"], "from": "meat", "to": "dairy", "work": "1h"}]},
     "supervisors": [{"name": "Levi", "available": [{"from": "2027-01-12 12:00", "until": "2027-01-12 13:00"}]}],
     "owned": [{"name": "Oven", "kind": "oven", "status": "meat", "quantity": 3,
                "pieces": [{"first": 2, "last": 3, "idle_since": "2027-01-11 18:00"}]}],
     "events": [
      {"name": "Lunch", "priority": 1, "from": "2027-01-12 10:00", "until": "2027-01-12 16:00",
       "needs": [{"kind": "oven", "food": "meat", "quantity": 1}]},
      {"name": "Brunch", "priority": 2, "from": "2027-01-13 08:00", "until": "2027-01-13 14:00",
       "needs": [{"kind": "oven", "food": "dairy", "quantity": 1}]},
      {"name": "Wedding", "priority": 3, "from": "2027-01-11 12:00", "until": "2027-01-12 14:00",
       "needs": [{"kind": "oven", "food": "meat", "quantity": 1}]}]}

- Right: no shortage. The wedding has #1, the lunch #3 and the brunch #2, and the task stays where it is. README.md says that the planner "trades bookings between like pieces so that one can go out as it is", and rule 7 puts our own equipment first. NOTES.md's exceptions for trades don't apply. The program prints that very plan if #2 is back later, on Tuesday at 11:00.
- Seen: exit 1 and `Wedding: 1 x oven for meat food`, while #3 is never used. It's the same with 30 ovens, of which 28 are never used. With a meat oven on offer, it rents that.

**2. The supervisor's only free hour goes to saving a rental, and the same event goes short.**

    {"time_zone": "America/New_York", "start": "2027-01-10 08:00",
     "rules": {"no_work": [],
      "uses": [{"kinds": ["oven", "warmer"], "status": "dairy", "foods": ["dairy"]},
               {"kinds": ["oven"], "status": "meat", "foods": ["meat"]},
               {"kinds": ["oven"], "status": "neutral", "foods": ["meat", "dairy"]}],
      "procedures": [{"name": "Kasher", "kinds": ["oven", "warmer"], "from": "meat", "to": "dairy", "work": "1h"}]},
     "supervisors": [{"name": "Levi", "weekly": [{"day": "monday", "from": "12:00", "until": "13:00"},
                                                 {"day": "tuesday", "from": "12:00", "until": "13:00"}]}],
     "owned": [{"name": "Oven", "kind": "oven", "status": "meat", "quantity": 1},
               {"name": "Warmer", "kind": "warmer", "status": "meat", "quantity": 1}],
     "rentals": [
      {"name": "Acme oven", "kind": "oven", "status": "neutral", "quantity": 1, "from": "2027-01-10 08:00", "until": "2027-01-17 08:00"},
      {"name": "Acme warmer", "kind": "warmer", "status": "dairy", "quantity": 1, "from": "2027-01-10 08:00", "until": "2027-01-17 08:00"}],
     "events": [
      {"name": "Brunch", "priority": 1, "from": "2027-01-13 08:00", "until": "2027-01-13 14:00",
       "needs": [{"kind": "oven", "food": "dairy", "quantity": 1}]},
      {"name": "Dinner", "priority": 2, "from": "2027-01-12 10:00", "until": "2027-01-12 22:00",
       "needs": [{"kind": "warmer", "food": "dairy", "quantity": 1},
                 {"kind": "oven", "food": "dairy", "quantity": 1},
                 {"kind": "oven", "food": "meat", "quantity": 1}]}]}

- Right: no shortage. Our oven is converted on Monday and serves both events, and the dinner rents the warmer and the neutral oven. NOTES.md says that an event's conversions "go first to what it couldn't rent, of any kind, and then to saving rentals", and the dinner can rent its warmer but only one of its two ovens. The program prints that plan if the dinner's two oven lines are swapped.
- Seen: exit 1 and `Dinner: 1 x oven for meat food`. Monday's hour converts the warmer, and Acme's warmer isn't rented.

**3. Three events in one fortnight take 104 s to plan.** Own 1,000 each of plates, glasses and forks, in three lots, all meat. Each status serves its own food. Four procedures, for all three kinds, go from meat and from dairy to neutral, with a `wait_before` of `24h`, and from neutral to each. All take `1m`, with no `batch`. Two supervisors work weekly from 09:00 to 17:00, Sunday to Friday, and Saturdays are off from 14:00 on the eve until 21:00. The plan starts on 2027-01-10 at 08:00, in New York. The events run from 12:00 to 22:00, and need each kind in the order above: 500 for meat on the 17th (priority 1), 750 for dairy on the 21st (priority 2), and 750 for dairy on the 14th (priority 3).
- Right: a few seconds. README.md gives that for 6,000 tasks, and warns of minutes only where a direct procedure would fit. None is listed between meat and dairy.
- Seen: 104 s for 5,380 tasks, and 122 s on a busy machine. It takes 0.2 s without the third event (4,000 tasks), and 0.3 s if that event has the highest priority (5,220 tasks). With batches of five at `5m`, it takes 0.8 s.

### For the owner to decide

I saw each of these. The documents allow them, or don't say, and none gives a warning.

- **Hours that are added to a saved file can double-book a supervisor.** Levi's dated shift had a task from 10:00 to 13:00, and I saved at 10:30. The saved file doesn't show that he's busy, so when I gave him weekly hours from 09:00 to 14:00, he got another task from 11:00. README.md invites extra shifts at that step, and rule 10 allows no supervisor in two places. Should a task that's under way always be saved as an `away`?
- **Pieces that are added to a saved lot count as long rested.** I saved on the 19th and raised a lot's `quantity`. The new oven was idle from the 10th, the first plan's start, and was converted four hours later despite a `wait_before` of 24 hours. In a fresh file it would have waited. Should README.md say to give new pieces an entry?
- **An event can take the only rested oven as it is, and then lack one to convert.** It needs a meat oven and a dairy one, and we own two meat ovens. If only #1 is rested, #1 goes out for meat and the event is short. If only #2 is, there's no shortage. NOTES.md's examples don't include this one.
- **The page doesn't show a task's waits.** Staff can't see that an oven has to be left alone for 12 hours afterward. Two procedures can also share a name, so a page that says `Kasher` doesn't tell the supervisor whether it's the one with a 72-hour wait or the one with none.
- **A day off with last year's date is ignored.** With `2026-01-12` typed for `2027-01-12`, a task was planned on the day that was meant. Saved files keep old days off, so they can't simply be refused.
