# Reviews

## 2027-01-08, at d9867a4

Three bugs. In the command, I found no way to get a wrong status, a short wait, or work in time away or on a day off, from a file that says what its writer meant.

**What I tried.**
- 8,000 random kitchens around clock changes, each saved three times, often in the middle of a task. A separate audit replayed the printed pages as one plan, and all passed. Each kitchen's weekly hours gave the page that typed shifts did.
- 10,000 kitchens with one status. Every event got all that the events ahead of it left.
- Odd times, lengths, zones and names, the largest quantities, repeated and null fields, and a file that's cut short or doubled.
- Saving onto the input, links, folders and devices, six saves at once, a full output, and piping the program into itself.
- The library from another project, and timings of up to 400 events and 2,000 pieces.

### Bugs, worst first

**1. After a save, an event loses an oven that it lent to one of lower priority.** Run `tmp/main in.json --as-of "2027-01-15 12:00" --save next.json` on this, and then `tmp/main next.json`, with no edit.

    {"time_zone": "America/New_York", "start": "2027-01-10 08:00",
     "rules": {"no_work": [],
      "uses": [{"kinds": ["oven"], "status": "meat", "foods": ["meat"]},
               {"kinds": ["oven"], "status": "dairy", "foods": ["dairy"]}],
      "procedures": [
       {"name": "Seal for meat", "kinds": ["oven"], "from": "neutral", "to": "meat", "work": "1h"},
       {"name": "Seal for dairy", "kinds": ["oven"], "from": "neutral", "to": "dairy", "work": "1h"},
       {"name": "Burn out", "kinds": ["oven"], "from": "meat", "to": "neutral",
        "wait_before": "24h", "work": "2h", "wait_after": "1h"}]},
     "supervisors": [{"name": "Levi", "weekly": [{"day": "tuesday", "from": "09:00", "until": "13:00"}]}],
     "owned": [{"name": "Oven", "kind": "oven", "status": "neutral", "quantity": 2}],
     "events": [
      {"name": "Wedding", "priority": 1, "from": "2027-01-20 12:00", "until": "2027-01-20 23:00",
       "needs": [{"kind": "oven", "food": "dairy", "quantity": 2}]},
      {"name": "Lunch", "priority": 2, "from": "2027-01-13 10:00", "until": "2027-01-13 16:00",
       "needs": [{"kind": "oven", "food": "meat", "quantity": 1}]}]}

- Right: the wedding keeps both ovens. NOTES.md's rule 6 says that an event never loses equipment to one of lower priority. The first plan has no shortage, and its three tasks for Tuesday the 19th are all still possible.
- Seen: the second plan exits with 1 and `Wedding: 1 x oven for dairy food`. Take the lunch out of in.json, and the wedding has both ovens after the same save.
- README.md says that lists may change, and NOTES.md that whole plans aren't searched. Neither makes an exception to rule 6. A search of 20,000 small random kitchens found 18 such losses.

**2. A name with an invisible direction mark gets past the check for repeats.** Such marks come with names that are pasted from Hebrew text. In the file above, keep only the wedding, move `start` to `2027-01-17 08:00`, and replace the supervisors with `"Levi"` and `"Levi\u200f"`, each on Tuesdays from 09:00 to 10:00.
- Right: exit 2 and "is listed twice", as for `"Levi"` and `"Levi "`. NOTES.md refuses names that match, and rules 3 and 4 allow no piece or supervisor in two places.
- Seen: exit 0, and two tasks that are both headed `Seal for dairy (neutral to dairy), Levi: Tue 2027-01-19 09:00 to 10:00`. Likewise, lots `"Oven"` and `"Oven\u200f"` put `Oven #1` on the lists of two events at the same time.

**3. With weekly hours, one far-off event slows the planning of all the others.** Take 2,000 meat plates, procedures from meat to neutral and from neutral to dairy of `1m` each, and Saturdays off from 14:00 on the eve until 21:00. Two supervisors work from 09:00 to 17:00, Sunday to Friday. The plan starts on 2027-01-10, and events on the 20th (priority 1) and the 18th (priority 2) each need all the plates for dairy. Then add an event with no needs on 9999-06-01, as for a booking that has no date yet.
- Right: the same tasks in a few seconds. README.md says that daily shifts up to 9999 take about a second for each supervisor, unless days off block them all.
- Seen: the same tasks in 54 s, against 0.3 s without that event. A random year of 400 events, with batches of 25, went from 0.2 s to 184 s, or to 22 s with the year mistyped as 3027.

### For the owner to decide

These follow README.md or NOTES.md, but could hurt. I saw each of them, and none gives a warning.

- **Planning again can turn a full plan into a short one,** apart from bug 1. Two neutral ovens are to be made dairy for two events that overlap. Once the oven for the earlier, lesser event is converted and the kitchen is saved, the other event takes it, and it's too late to convert the second. Of the 8,000 kitchens, about 1 in 100 left some event shorter after a save with no edit. Should the next plan keep what the last one promised?
- **Changing a lot's `status` in a saved file does nothing,** since every piece has an entry that overrides it. I saved the demo week and changed Blue china to `meat`, and all 150 sets still went out for dairy. Should a saved file leave out what's the same as the lot?
- **Saving from an edited input can record a wrong status.** An oven was made dairy on Tuesday and used on Wednesday. With an `away` added for that Tuesday, the stock on Thursday calls it meat and unused. README.md says to save from the unedited input, but nothing checks it.
- **In the library, a later booking can put work on the Sabbath.** I added an event to `carry_forward`'s next kitchen, past the end of its `no_work` spans but within its weekly hours, and got a task on Friday from 18:00 to 20:00. README.md says to extend the spans, but a kitchen doesn't know how far they reach.
- **A range of hours is read as an offset.** An `away` from `2027-01-26 09:00-13:00` until the next evening begins at 17:00 in New York, and a task was planned from 11:00 to 13:00. Should an offset that the zone never has be refused, other than UTC's?
- **A weekly shift from `09:00` until `05:00`,** meant as nine to five, lasts 20 hours, and a task was planned at 03:00. The ticket asks for that reading.
- **Two weekly shifts that meet at 01:30 have a break** on the night that the clocks go back. A supervisor on from 23:00 to 01:30 and from 01:30 to 03:00 couldn't take a three-hour task, and the event went short.
- **Moving thousands of tasks is slow,** as README.md says. It took 14 s for 1,000 plates and 31 s for 2,000.
