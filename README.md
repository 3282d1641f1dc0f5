# rinse

Plans how a towel mill passes used water from one bath to another through a few tanks. Give it the
day's schedule, and it prints timed instructions for the operators, and what they save.

    stet build -o rinse
    ./rinse examples/morning.json

```
TRANSFERS, IN ORDER
Time   Liters  From              To                Tank after  Color    Salt    °C
06:00   3,000  fresh water       White hot wash                    1     400    25
06:25   2,000  White hot wash    Tank A                 2,000
06:30   3,000  fresh water       White last rinse                  1     400    25
06:45   1,000  White last rinse  Tank A                 3,000
06:45   1,950  White last rinse  Tank B                 1,950
07:00     800  fresh water       Sky blue dye
07:00   1,600  Tank B            Sky blue dye             350      3   453.3  29.6
07:30   3,000  Tank A            Navy scour                 0   54.6  1293.3  60.6
08:20   2,000  Navy scour        drain
08:40   2,350  Sky blue dye      drain

SAVINGS
                 Without reuse  With this plan  Saved
Fresh water (L)         11,400           6,800  4,600  40.4%
Heating (kWh)            460.5           323.0  137.5  29.9%

WATER BALANCE (L)
6,800 fresh = 4,350 drained + 2,100 carried off + 350 still stored
Tank B is left with 350 L: color 4, salt 480, 32 °C
```

Carry out the lines in order. "Tank after" is the level of the tank that a line uses, and the last
three columns are what a bath holds once it's full. The exit code is 1 for a mistake in the day's
file, 2 for a wrong command or a file that can't be read, and 3 if the output couldn't be written.
A closed pipe, as after `| head`, ends it quietly with 141.

## Machines, pumps and sheets
A day that lists its `machines` is planned for the mill's own pipes and pumps. Its lines also say when
a transfer ends, if it takes any time, and whose machine it is. Lines may overlap, but never at one
tank or machine. "Tank after" is the level once the transfer ends.

`--sheet NAME` prints just one machine's or tank's lines of the same plan, and any other name exits
with 2. A day without machines has tank sheets too.

    ./rinse --sheet "Jet 2" examples/two_jets.json

```
TRANSFERS FOR Jet 2, IN ORDER
Time   Until  Machine  Liters  From         To          Tank after  Color   Salt    °C
06:31         Jet 2     1,000  fresh water  Navy scour
06:34  06:38  Jet 2     2,000  Tank A       Navy scour           0      3  453.3  31.6
07:20         Jet 2     2,000  Navy scour   drain
```

A transfer into or out of a tank takes its liters divided by the tank's `flow`, rounded up to a whole
minute. Fresh water and a bath's draining take no time, and cover what can't be pumped in time. A tank
may be drained ahead of the bath that needs it. That line has no machine, so **it's only on the tank's
sheet.**

## Meters that count in steps
Give a tank a `step`, such as 50, if its meter counts that many liters at a time. Each transfer into or
out of it, draining included, is then a whole number of steps, or runs the tank dry, which needs no
meter: its "Tank after" is 0. Fresh water makes up the rest of a fill and the drain takes the rest of an
emptying, so those lines may be any amount.

A tank may start with any amount, but no draw or drain leaves it with less than a step. From 1,230 L in
steps of 50, a bath gets all 1,230, or 1,150 at most. It stops at 1,150 if the whole would put it beyond
a limit, overfill it or take too long. Nothing is saved in a tank whose step is larger than its capacity.

Steps of 50 L cost a six-jet day about half a point of its saving, such as 54.3% in place of 54.9%, and
no more time. Steps of 500 L cost it about six points.

## The day's file
It's JSON, as in [examples/morning.json](examples/morning.json). `-` reads it from standard input.

| Field | Meaning |
|-|-|
| `fresh` | The `color`, `salt` and `temp` of the fresh water |
| `tanks` | Each has a `name` and a `capacity` in liters. If it doesn't start empty, `holds` gives its `liters`, `color`, `salt` and `temp`. In a day with machines, it may have a `flow`, in whole liters a minute. Without one, its transfers take no time. In any day, it may have a `step`, in whole liters from 1 to a billion. Without one, it moves any amount |
| `machines` | Optional. Each has a `name`, and the whole `fill_minutes` and `empty_minutes` that its baths get. `draws_from` and `saves_to` name the tanks that it's piped to. A missing list means every tank, and an empty one none |
| `baths` | Each has the fields below. They may be in any order, and may overlap, but not on one machine |
| `name` | What the operators call it. No two baths, tanks or machines share a name |
| `machine` | The machine that it runs on, if the day has them. It can't start until that machine's previous bath's end, plus `empty_minutes` |
| `start`, `end` | When its filling and its emptying begin, as `"06:30"`. For 1 a.m. tomorrow, write `"25:00"` |
| `liters` | The water that it takes |
| `max_color`, `max_salt` | The most that it tolerates in that water |
| `heat_to` | Optional: the temperature that it's heated to |
| `max_temp` | Optional: the hottest water that it may be given. The default is `heat_to`, or no limit without that |
| `leaves` | The `liters`, `color`, `salt` and `temp` of its used water, when it's run on fresh. The towels carry off the other liters |

Liters are whole, temperatures are in °C, and other figures may have three decimal places. Color and
salt can be in any units that mix in proportion, such as Pt-Co and mg/L. **Plans go right up to the
limits, so put your margin of safety in them.** Tanks are taken to be well stirred and to keep their
heat, so the heating saved is a best case. A bath is within its limits after every line of its fill, so
long as the lines are carried out in order, with the fresh water first.

**A rinse that's filled warm may leave hotter than planned,** so that needs a margin too. One that hot
towels warm from 25 °C to 60 is taken to leave at 60 even if it's filled at 60. It may really reach 80,
and take a later bath past its `max_temp`.

## How it plans
A search chooses what goes into each tank and when to drain one, and a small linear program finds each
bath's blend. Saving water comes first, and sparing heat adds to a plan's score. The plan is good, but
isn't always the best possible. The same file always gives the same plan. A day of 330 baths and four
tanks takes about 6 seconds, and one of 1,660 baths and six tanks about 85. Pumps roughly double that,
and a six-jet day with pumps takes 3 or 4 seconds.

If a tank starts with water that no bath could take neat, the day is also planned as if that were
drained ahead of the tank's first save, and the better plan is printed. That takes twice as long.

Amounts are rounded to their tanks' steps before a plan is scored, so the search chooses with the steps
in view. What one tank's steps leave unfilled is offered to the others.

A bath may blend tanks that are each beyond its limits, such as hot clear water with cold tinted water,
if every line leaves it within them.

With pumps, baths get each tank in the order that they ask for it. A fill is blended one pump at a
time, and never counts on a later tank to dilute it.

## What's proved, and what's tested
**Checked on every run.** The search isn't proved. Its plan goes through an audit (src/mill.stet), and
the program stops without instructions if that fails. It's proved that only an audited plan is written
up, and that a run which plans a day and exits with 0 has printed the whole of its report or sheet.
It isn't proved that a valid day gets a plan, or that the plan saves any water.

**Proved of any plan that passes the audit,** for the day as it was read:

- Fresh water in, with any that the tanks began with, equals water drained, carried off or still
  stored, to the liter. The totals are those of the transfers, and the towels carry off just what the
  day's file says.
- After every line of its fill, what a bath holds is within its limits on color, salt and temperature.
  That follows the water through every earlier tank and bath, both as the program rounds it
  (src/contents.stet) and in exact fractions (src/unrounded.stet).
- Transfers are in order of time. A bath takes exactly its liters, between its start and `fill_minutes`
  later, and releases exactly what it leaves, between its end and `empty_minutes` later. Without
  machines, that's at its start and at its end.
- A machine only draws from and saves to the tanks that it's piped to.
- Each transfer takes just the minutes that its tank's flow calls for, and no tank or machine is in two
  at once. No water leaves a tank or a bath until what earlier lines brought there has finished arriving.
- After every transfer, no tank is over its capacity or has given more than it held.
- Every transfer into or out of a tank with a `step` is a whole number of steps, or runs that tank dry.
  A draw or a drain leaves it dry, or with at least one step.
- All reuse goes through a tank. Tanks are only filled from baths, and fresh water only goes to baths.
- There's one row of instructions for each transfer, in order, with its time, liters and places, and
  the level that the transfers so far leave in its tank. In a day with machines, it also has its end
  and its machine.
- A sheet has exactly the whole plan's rows for its machine or tank, in order.
- The fresh water in the savings is that of the transfers, and the liters saved are just those that
  tanks gave to baths.
- The heating is what takes each bath from the temperature of its fill to its `heat_to`, in total to
  the nearest 0.1 kWh. Temperatures are rounded up to a thousandth of a degree at each mixing.
- A bath that's run on fresh water leaves just what the day's file says. On reused water, the plan
  never counts on it to cool that water more than it cools fresh. Nor is it taken to leave water hotter
  than its `leaves` says, unless it was filled at least that hot.

**Where the proofs stop.** They assume the rules for mixing and for used water in NOTES.md: tanks are
well stirred, never cool and are clean once emptied, and a rinse leaves no hotter than those rules say.
A real mill may differ, and a bath could then get water that's beyond its limits.

They also stop short of the printed page. The figures and rows above are proved, but putting them on
the page under the right headings is only tested. So is printing a bath's mixture, the heating, the
percentages, the balance and the tanks' leftovers, though the numbers behind those are proved.

**Only tested:**

- Reading the file, with its defaults, such as `max_temp`, and its refusals. Only a refusal keeps two
  baths from being in one machine at once.
- That `--sheet` picks the machine or tank that's named, and the sheet's title.
- The printed page. A separate script (test/replay.py) carries out whole printed days, and checks every
  figure to its last digit. It gets nine ordinary days, five of them with pumps and three with steps,
  and 150 small, odd ones, with `max_temp`, names in Urdu and tanks that start with water. Each odd day
  is run again from its own printed leftovers, then on machines, with a sheet, and then with steps.
- The order of a fill's lines, of an emptying's, and of those within a minute.
- That a bath's transfer begins as soon as its tank and machine are free.
- That the search finishes and its plan passes the audit, so that a valid day gets its instructions.
  The days that are drawn for that include tanks, steps, pumps and baths of up to a billion liters.
- How good the plans are. Tiny days, with and without a pump or a step, are compared with an exhaustive
  search, and days with long waits (test/long_waits.py) with their known best. Days whose tanks start
  with spent dye (test/dirty_tanks.py) have to save what they would with empty ones, and a lone bath has
  to get as much as any one tank could give it. The ordinary days have floors on the water and the heat
  that they save. So does a day of 1,661 baths, in slow/large_day.py, which is run by hand.
