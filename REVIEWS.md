# Reviews

These are as they were written. Bugs 1 to 4 have since been fixed, and a bath is now within its limits
while it fills. The owner has accepted the other gaps as they are.

## 2027-01-09, of 4a06bfb (tanks with steps)

### Bugs, worst first

**1. Two tanks that a bath can't draw from keep it from a third that it can.**

```json
{"fresh": {"color": 1, "salt": 400, "temp": 25},
 "tanks": [
  {"name": "A", "capacity": 5000, "step": 1000, "holds": {"liters": 1230, "color": 4, "salt": 480, "temp": 30}},
  {"name": "B", "capacity": 5000, "step": 1000, "holds": {"liters": 1230, "color": 4, "salt": 480, "temp": 30}},
  {"name": "C", "capacity": 5000, "step": 50, "holds": {"liters": 3000, "color": 4, "salt": 480, "temp": 30}}],
 "baths": [
  {"name": "Scour", "start": "07:00", "end": "07:50", "liters": 1200, "max_color": 150, "max_salt": 3000,
   "leaves": {"liters": 1200, "color": 900, "salt": 30000, "temp": 50}}]}
```

- Right answer: 1,200 L from C to Scour, which saves 100%. That's 24 whole steps, far inside the bath's
  limits, and leaves 1,800 L. The program prints it if A is removed, or if C is listed first. README.md
  allows a plan that isn't the best, but no owner would accept fresh water here.
- What it did: exit 0, with 1,200 L of fresh water, 0.0% saved, and all 5,460 L still stored.
- Whole days suffer too. `test/make_day.py 6 3 1 800 50` saves 197,000 L (54.4%). Add two tanks, A and B,
  each with `"capacity": 6000, "step": 10000, "holds": {"liters": 6000, "color": 4, "salt": 480, "temp": 60}`.
  The old plan is still allowed, but the day now saves 169,450 L (46.8%). Seeds 2 and 3 lose 49,000 and
  38,850 L in the same way.

**2. A valid day with a huge tank and a step ends in a panic.** The figures are inside the stated limits,
though far beyond any real mill's.

```json
{"fresh": {"color": 1, "salt": 400, "temp": 25},
 "tanks": [
  {"name": "T", "capacity": 1000000000, "step": 100000000,
   "holds": {"liters": 1000000000, "color": 200, "salt": 480, "temp": 30}}],
 "baths": [
  {"name": "a", "start": "06:00", "end": "06:20", "liters": 500000000, "max_color": 1, "max_salt": 400,
   "leaves": {"liters": 500000000, "color": 4, "salt": 480, "temp": 30}},
  {"name": "b", "start": "06:40", "end": "07:30", "liters": 500000000, "max_color": 5, "max_salt": 3000,
   "leaves": {"liters": 500000000, "color": 900, "salt": 30000, "temp": 50}}]}
```

- Right answer: drain T, save a's 500,000,000 L there and give them to b, for 50% saved. Liters and steps
  may go up to a billion, and these are all whole steps. The program prints that plan without the `step`.
- What it did: exit 101 and no instructions, with `stopped: Where at src/planner.stet:205 (not a valid
  Liters)`. So did 23 of 3,000 drawn days, each with a tank of a billion liters.

### Known gaps that could hurt, for the owner to decide
README.md or NOTES.md names each of these. I tried them, and the printed plan warns of none.

- **A bath can be far beyond a limit while it fills.** A dye bath that tolerates 40 °C got 1,000 L at 90 °C
  first, and then 2,000 L of tinted water at 15 °C. On three ordinary six-jet days, 3 of 503 baths were
  beyond a limit partway, by up to 19% in color. Should such lines be marked, or ruled out?
- **A warm rinse may leave hotter than planned.** One that towels warm from 25 °C to 60 was filled at 60,
  and all of it went neat to a bath whose `max_temp` is 60, shown as 60. Is a margin in the file enough?
- **An emptied tank counts as clean.** A tank of spent dye (color 3,000) was drained and refilled in the
  same minute, and went neat to a bath that tolerates 5, shown as 4. Just 2 L left behind would break that
  limit. Only NOTES.md says this. Should the plan call for a flush?
- **Tanks never cool.** Water saved at 80 °C at 06:20 was still 80 °C at 23:20, for "100%" of the heating.
- **Dregs can idle a whole tank** (the open question in NOTES.md). With 1,230 L of clean water in steps of
  1,000, three baths of 1,200 L got none of it. And a tank that starts with 20 L in steps of 50 still had
  them after a 3,000 L bath that could have used them, though the ticket says that odd liters shouldn't
  sit there all day.

### What else I tried, and found sound
- 3,000 odd days with steps, pumps and full tanks, and about 3,000 small, realistic ones. Apart from bug 2,
  every plan passed test/replay.py.
- 1,500 one-bath days against trying every allowed draw. Four missed by over 60 L, and three of those
  saved nothing, as in bug 1. On 700 small days, removing a tank or doubling a step never gained over 400 L.
- 24 six-jet days whose tanks start with 1,230 L. Steps of 50 cost at most 1.7 points, and took under 6 s.
- 600 days without a step printed the same bytes as the build from before steps.
- With four runs at once, 40 tanks took 45 s, and 1,661 baths with pumps and steps took 215 s.
- Edge values of `step`, a repeated field, odd names and `--sheet` names. Files that were cut short,
  doubled, in UTF-16, behind a link or the program's own output. A full disk and a closed output.

## 2027-01-09, a second look at the same program (211eecf)

This one looks at days without steps. The two bugs above are still open.

### Bugs, worst first

**3. A little dirty water left in a tank sends clean rinses down the drain.** This prints a day of 13
baths and one tank, which starts with 50 L of spent dye. Pipe it into `rinse -`.

```python
import json
def bath(name, hour, liters, max_color, max_salt, color, salt):
    return {"name": name, "start": f"{hour}:00", "end": f"{hour}:30", "liters": liters,
            "max_color": max_color, "max_salt": max_salt,
            "leaves": {"liters": liters, "color": color, "salt": salt, "temp": 30}}
baths = []
for lot in range(3):
    baths.append(bath(f"Rinse {lot}", 6 + 2 * lot, 3000, 1, 400, 4, 480))
    baths += [bath(f"Dye {lot}.{jet}", 7 + 2 * lot, 1000, 1, 400, 3000, 45000) for jet in range(3)]
baths.append(bath("Scour", 20, 9000, 5, 600, 350, 4000))
tank = {"name": "T", "capacity": 9000, "holds": {"liters": 50, "color": 3000, "salt": 45000, "temp": 30}}
print(json.dumps({"fresh": {"color": 1, "salt": 400, "temp": 25}, "tanks": [tank], "baths": baths}))
```

- Right answer: drain the 50 L at 06:30, save all three rinses, and give Scour 9,000 L, for 33.3% saved.
  That's the program's own plan for an empty tank, with one more line, and it passes test/replay.py.
  README.md allows a plan that isn't the best, but no owner would give up 6,000 L to keep 50 L of dye.
- What it did: exit 0, with 3,009 L saved (11.1%). Rinse 0 and Rinse 1 went down the drain, and T was only
  drained at 10:30, for the last rinse.
- It's common where rinses are gathered for a later bath. Of 288 such days, with 3 to 29 baths and 50 to
  1,000 L left in the tank, 49 lost over 1,000 L. With six rinses and eight or more dye baths after each,
  every day that I tried saved 3,021 L of 18,000, and all 18,000 if the tank began empty.
- Dirty tanks can also go unused. Twelve jets each had their own tank, full of spent dye, and ran a
  3,000 L rinse, six dye baths and a scour. Planned alone, each jet saves its rinse. In one file, six
  tanks were never drained, and the day saved 18,000 L of 36,000.
- Days from test/make_day.py hide it: 50 L of dye in each tank cost twelve of them 0.7 points at most.

**4. With pumps, two salty tanks keep a bath from a sweet one.** It looks like bug 1, but has no step.
The bath tolerates no more salt than the mill's brackish fresh water has.

```json
{"fresh": {"color": 1, "salt": 900, "temp": 25},
 "tanks": [
  {"name": "A", "capacity": 3000, "flow": 800, "holds": {"liters": 3000, "color": 1, "salt": 1500, "temp": 25}},
  {"name": "B", "capacity": 3000, "flow": 800, "holds": {"liters": 3000, "color": 2, "salt": 1400, "temp": 25}},
  {"name": "C", "capacity": 3000, "flow": 800, "holds": {"liters": 3000, "color": 12, "salt": 100, "temp": 25}}],
 "machines": [{"name": "Jet", "fill_minutes": 8, "empty_minutes": 5}],
 "baths": [
  {"name": "Rinse", "machine": "Jet", "start": "07:00", "end": "07:20", "liters": 3000,
   "max_color": 8, "max_salt": 900, "leaves": {"liters": 3000, "color": 300, "salt": 3000, "temp": 30}}]}
```

- Right answer: at least 1,909 L from C (63.6%). That needs only fresh water to dilute it, so README.md's
  rule on blending with pumps allows it, and the program prints it if A and B are removed. If C is listed
  first, it saves 100%.
- What it did: exit 0, with 3,000 L of fresh water, 0.0% saved, and all 9,000 L still stored. It's a
  narrow case: with a `max_salt` of 905, it saves 1,909 L.

### More known gaps that could hurt, for the owner to decide
Each follows from a rule in README.md or NOTES.md, and the printed plan warns of none.

- **A machine's sheet doesn't say to wait for another machine.** If a tank has no `flow`, one jet's save
  and another's draw can share a minute, and neither jet's sheet shows the other's line. Only "Tank after"
  hints at it. `test/make_day.py 6 3 1 800`, with its flows removed, has 19 such draws. Made before the
  save, 11 find too little in the tank, and 6 put a bath beyond a limit. Should the sheet say "after Jet 4"?
- **A night bath written as 00:10, not 24:10, is planned for the morning before.** Its rinse was given to
  a 06:00 scour, 18 hours before it would really be released. Should a day say when it begins?
- **A rinse that's filled cold is credited with heat that it may not have.** One that towels warm from
  25 °C to 60 was filled at 5, and still taken to leave at 60, for "100%" of the next bath's heating.
- **A tank's draining can fall before anyone is at work.** A day whose first bath is at 06:00 began with
  a drain at 01:20. If that's missed, the rinse is saved into a full tank of spent dye.

### What else I tried, and found sound
- 2,000 drawn days that mix tanks with and without pumps, with partial pipes, many ties, times near 00:00
  and 47:59, and figures at their limits. None panicked, and every plan passed test/replay.py.
- Six-jet days with slow, tiny, huge, unpiped or dirty tanks, lists reversed, liters times 1,000, lab
  baths, and hot or brackish fresh water. Apart from the 1% cost of a transfer, which took a sixth or so
  off the saving when most baths were 100,000 L, none lost over 1.3 points' worth of water.
- Two to 24 separate mills in one file, with up to 669 baths and 24 tanks. They saved 2% to 9% less than
  when planned apart, and took up to 50 s.
- Days begun from their own leftovers, days with no baths or tanks, and negative heating. A rinse is
  saved for a use 490 baths later, and not 510, as NOTES.md says.
- A byte-order mark, CRLF, nulls, exponents, odd times, and `fill_minutes` and `empty_minutes` at their
  edges. A pipe, a folder or a name that isn't UTF-8 as the file, and a closed standard input.
