# Reviews

## 2027-01-09, of 4a06bfb (tanks with steps)

### Bugs, worst first

**1. Two tanks that a bath can't draw from keep it from a third that it can.**

```json
{"fresh": {"color": 1, "salt": 400, "temp": 25},
 "tanks": [
  {"name": "A", "capacity": 5000, "step": 1000, "holds": {"liters": 1230, "color": 4, "salt": 480, "temp": 30}},
  {"name": "B", "capacity": 5000, "step": 1000, "holds": {"liters": 1230, "color": 4, "salt": 480, "temp": 30}},
  {"name": "C", "capacity": 5000, "step": 50, "holds": {"liters": 3000, "color": 4, "salt": 480, "temp": 30}}],
 "baths": [
  {"name": "Scour", "start": "07:00", "end": "07:50", "liters": 1200, "max_color": 150, "max_salt": 3000,
   "leaves": {"liters": 1200, "color": 900, "salt": 30000, "temp": 50}}]}
```

- Right answer: 1,200 L from C to Scour, which saves 100%. That's 24 whole steps, far inside the bath's
  limits, and leaves 1,800 L. The program prints it if A is removed, or if C is listed first. README.md
  allows a plan that isn't the best, but no owner would accept fresh water here.
- What it did: exit 0, with 1,200 L of fresh water, 0.0% saved, and all 5,460 L still stored.
- Whole days suffer too. `test/make_day.py 6 3 1 800 50` saves 197,000 L (54.4%). Add two tanks, A and B,
  each with `"capacity": 6000, "step": 10000, "holds": {"liters": 6000, "color": 4, "salt": 480, "temp": 60}`.
  The old plan is still allowed, but the day now saves 169,450 L (46.8%). Seeds 2 and 3 lose 49,000 and
  38,850 L in the same way.

**2. A valid day with a huge tank and a step ends in a panic.** The figures are inside the stated limits,
though far beyond any real mill's.

```json
{"fresh": {"color": 1, "salt": 400, "temp": 25},
 "tanks": [
  {"name": "T", "capacity": 1000000000, "step": 100000000,
   "holds": {"liters": 1000000000, "color": 200, "salt": 480, "temp": 30}}],
 "baths": [
  {"name": "a", "start": "06:00", "end": "06:20", "liters": 500000000, "max_color": 1, "max_salt": 400,
   "leaves": {"liters": 500000000, "color": 4, "salt": 480, "temp": 30}},
  {"name": "b", "start": "06:40", "end": "07:30", "liters": 500000000, "max_color": 5, "max_salt": 3000,
   "leaves": {"liters": 500000000, "color": 900, "salt": 30000, "temp": 50}}]}
```

- Right answer: drain T, save a's 500,000,000 L there and give them to b, for 50% saved. Liters and steps
  may go up to a billion, and these are all whole steps. The program prints that plan without the `step`.
- What it did: exit 101 and no instructions, with `stopped: Where at src/planner.stet:205 (not a valid
  Liters)`. So did 23 of 3,000 drawn days, each with a tank of a billion liters.

### Known gaps that could hurt, for the owner to decide
README.md or NOTES.md names each of these. I tried them, and the printed plan warns of none.

- **A bath can be far beyond a limit while it fills.** A dye bath that tolerates 40 °C got 1,000 L at 90 °C
  first, and then 2,000 L of tinted water at 15 °C. On three ordinary six-jet days, 3 of 503 baths were
  beyond a limit partway, by up to 19% in color. Should such lines be marked, or ruled out?
- **A warm rinse may leave hotter than planned.** One that towels warm from 25 °C to 60 was filled at 60,
  and all of it went neat to a bath whose `max_temp` is 60, shown as 60. Is a margin in the file enough?
- **An emptied tank counts as clean.** A tank of spent dye (color 3,000) was drained and refilled in the
  same minute, and went neat to a bath that tolerates 5, shown as 4. Just 2 L left behind would break that
  limit. Only NOTES.md says this. Should the plan call for a flush?
- **Tanks never cool.** Water saved at 80 °C at 06:20 was still 80 °C at 23:20, for "100%" of the heating.
- **Dregs can idle a whole tank** (the open question in NOTES.md). With 1,230 L of clean water in steps of
  1,000, three baths of 1,200 L got none of it. And a tank that starts with 20 L in steps of 50 still had
  them after a 3,000 L bath that could have used them, though the ticket says that odd liters shouldn't
  sit there all day.

### What else I tried, and found sound
- 3,000 odd days with steps, pumps and full tanks, and about 3,000 small, realistic ones. Apart from bug 2,
  every plan passed test/replay.py.
- 1,500 one-bath days against trying every allowed draw. Four missed by over 60 L, and three of those
  saved nothing, as in bug 1. On 700 small days, removing a tank or doubling a step never gained over 400 L.
- 24 six-jet days whose tanks start with 1,230 L. Steps of 50 cost at most 1.7 points, and took under 6 s.
- 600 days without a step printed the same bytes as the build from before steps.
- With four runs at once, 40 tanks took 45 s, and 1,661 baths with pumps and steps took 215 s.
- Edge values of `step`, a repeated field, odd names and `--sheet` names. Files that were cut short,
  doubled, in UTF-16, behind a link or the program's own output. A full disk and a closed output.
