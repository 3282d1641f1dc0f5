# rinse

The last rinse of white towels is nearly clean, yet a dye house usually sends it down the drain. `rinse`
plans how to pass such water from one bath to another through a few tanks, without spoiling a shade.
You give it the day's schedule, and it prints timed instructions for the operators, with the fresh water
and the heating that they save.

## A first day
This is examples/small_day.json. It has one tank, and two baths that each say what they can tolerate and
what water they leave.

```json
{
  "fresh": {"color": 1, "salt": 400, "temp": 25},
  "tanks": [{"name": "Tank A", "capacity": 2000}],
  "baths": [
    {"name": "White rinse", "start": "06:00", "end": "06:20", "liters": 3000,
     "max_color": 5, "max_salt": 600,
     "leaves": {"liters": 3000, "color": 4, "salt": 480, "temp": 40}},
    {"name": "Navy scour", "start": "07:00", "end": "07:50", "liters": 2500,
     "max_color": 150, "max_salt": 3000, "heat_to": 90,
     "leaves": {"liters": 1700, "color": 350, "salt": 4000, "temp": 80}}
  ]
}
```

Build the program, and give it that file.

    stet build -o rinse
    ./rinse examples/small_day.json

```
TRANSFERS, IN ORDER
Time   Liters  From         To           Tank after  Color  Salt  °C
06:00   3,000  fresh water  White rinse                  1   400  25
06:20   2,000  White rinse  Tank A            2,000
06:20   1,000  White rinse  drain
07:00     500  fresh water  Navy scour
07:00   2,000  Tank A       Navy scour            0    3.4   464  37
07:50   1,700  Navy scour   drain

SAVINGS
                 Without reuse  With this plan  Saved
Fresh water (L)          5,500           3,500  2,000  36.4%
Heating (kWh)            189.0           154.1   34.9  18.5%

WATER BALANCE (L)
3,500 fresh = 2,700 drained + 800 carried off + 0 still stored
```

The plan saves a tankful of the warm rinse, and gives it to the scour. Operators carry out the lines in
order. "Tank after" is the level of the tank that a line uses, and the last three columns say what a bath
holds once it's full. [examples/morning.json](examples/morning.json) is a slightly larger day to try next.

Read the [warnings](#warnings) before you use a plan in a mill.

## The day's file
The file is JSON. To read it from standard input, write `-` in place of its name. Liters are whole,
temperatures are in °C, and other figures may have three decimal places. Color and salt can be in any
units that mix in proportion, such as Pt-Co and mg/L. No two baths, tanks or machines may share a name.

| Field of the day | Meaning |
|-|-|
| `fresh` | This gives the `color`, `salt` and `temp` of the fresh water. |
| `tanks` | This lists the tanks. All reuse goes through one of them. |
| `baths` | This lists the baths, in any order. They may overlap, but not on one machine. |
| `machines` | This optional list has the day planned for the mill's own [pipes and pumps](#machines-pumps-and-sheets). |

| Field of a tank | Meaning |
|-|-|
| `name`, `capacity` | These are what the operators call it, and the most liters that it can hold. |
| `holds` | If it doesn't start empty, this gives the `liters`, `color`, `salt` and `temp` of its water. |
| `flow` | In a day with machines, this is the whole liters that its pump moves in a minute. Without it, the tank's transfers take no time. |
| `step` | This is the whole liters that its [meter](#meters-that-count-in-steps) counts at a time, from 1 to a billion. Without it, the tank moves any amount. |

| Field of a bath | Meaning |
|-|-|
| `name`, `liters` | These are what the operators call it, and the water that it takes. |
| `start`, `end` | These say when its filling and its emptying begin, as in `"06:30"`. For 1 a.m. tomorrow, write `"25:00"`. |
| `max_color`, `max_salt` | These are the most that it tolerates in its water. |
| `heat_to` | If it's heated, this is the temperature that it's heated to. |
| `max_temp` | This is the hottest water that it may be given. The default is `heat_to`, or no limit without that. |
| `leaves` | This gives the `liters`, `color`, `salt` and `temp` of its used water, when it's run on fresh. The towels carry off the other liters. |
| `machine` | In a day with machines, this names the one that it runs on. The bath can't start until that machine's previous bath's end, plus `empty_minutes`. |

| Field of a machine | Meaning |
|-|-|
| `name` | This is what the operators call it. |
| `fill_minutes`, `empty_minutes` | These are the whole minutes that each of its baths gets for filling and for emptying. |
| `draws_from`, `saves_to` | These name the tanks that it's piped to. A missing list means every tank, and an empty one means none. |

The exit code is 1 for a mistake in the day's file, 2 for a wrong command or a file that can't be read,
and 3 if the output couldn't be written. A closed pipe, as after `| head`, ends the program quietly with
141. [NOTES.md](NOTES.md) has the limits on each figure, and the finer rules.

## Machines, pumps and sheets
In a day that lists its `machines`, each line also says whose machine it is, and when the transfer ends
if it takes any time. Lines may overlap, but never at one tank or machine. "Tank after" is the level once
the transfer ends.

A transfer into or out of a tank takes its liters divided by the tank's `flow`, rounded up to a whole
minute. Fresh water and a bath's draining take no time, and cover what can't be pumped in time. Baths get
each tank in the order that they ask for it.

`--sheet NAME` prints just one machine's or tank's lines of the same plan, and any other name exits
with 2. A day without machines has tank sheets too. This is one jet's sheet for
[examples/two_jets.json](examples/two_jets.json).

    ./rinse --sheet "Jet 2" examples/two_jets.json

```
TRANSFERS FOR Jet 2, IN ORDER
Time   Until  Machine  Liters  From         To          Tank after  Color   Salt    °C
06:31         Jet 2     1,000  fresh water  Navy scour
06:34  06:38  Jet 2     2,000  Tank A       Navy scour           0      3  453.3  31.6
07:20         Jet 2     2,000  Navy scour   drain
```

## Meters that count in steps
Give a tank a `step`, such as 50, if its meter counts that many liters at a time. Each transfer into or
out of it, draining included, is then a whole number of steps, or runs the tank dry, which needs no
meter. Fresh water makes up the rest of a fill and the drain takes the rest of an emptying, so those
lines may be any amount.

A tank may start with any amount, but a draw or a drain leaves it dry or with at least a step. From
1,230 L in steps of 50, a bath gets all 1,230, or 1,150 at most. It stops at 1,150 if the whole would put
it beyond a limit, overfill it or take too long. Nothing is saved in a tank whose step is larger than its
capacity.

Steps of 50 L cost a six-jet day about half a point of its saving, such as 54.3% in place of 54.9%, and
no more time. Steps of 500 L cost it about six points.

## Warnings
The printed plan doesn't mention any of these.

- **Plans go right up to the limits,** so put your margin of safety in them.
- **A bath only stays within its limits if its lines are carried out in order,** with the fresh water
  first.
- **Tanks are taken to be well stirred, and never to cool.** So the heating saved is a best case.
- **An emptied tank is taken to be clean,** whatever it last held. A little spent dye that's left behind
  could spoil the next bath.
- **A rinse that's filled warm may leave hotter than planned.** One that hot towels warm from 25 °C to 60
  is taken to leave at 60 even if it's filled at 60. It may really reach 80, and take a later bath past
  its `max_temp`.
- **A rinse that's filled cold is still taken to leave at its stated temperature.** That same rinse is
  taken to leave at 60 if it's filled at 5, so the plan may count on heat that isn't there.
- **A night bath that's written as 00:10, and not 24:10, is planned for the morning before.** Its water
  may then be promised to a bath that runs long before it's really released.
- **A tank's draining may fall hours before the first bath,** if the tank has to make way for a save.
  That line has no machine, so it's on the tank's sheet and on no machine's.
- **If a tank has no `flow`, one jet's draw may depend on another's save in the same minute,** and the
  jet's sheet doesn't say so. The whole plan and the tank's sheet show which comes first.

## What's proved, and what's tested
Stet's compiler proves some things for every possible day, and others are only tested on sample days.
`stet prove --thorough` checks the proofs, and `stet test --thorough --scripts` runs the tests.

### Checked on every run
The search for a plan isn't proved. Its plan goes through an audit, and the program stops without
instructions if that fails. It's proved that only an audited plan is written up, and that a run which
plans a day and exits with 0 has printed the whole of its report or sheet. It isn't proved that a valid
day gets a plan, or that the plan saves any water.

### Proved
These hold of any plan that passes the audit, for the day as it was read.

- Fresh water in, with any that the tanks began with, equals water drained, carried off or still
  stored, to the liter. The totals are those of the transfers, and the towels carry off just what the
  day's file says.
- After every line of its fill, what a bath holds is within its limits on color, salt and temperature.
  That follows the water through every earlier tank and bath, both as the program rounds it
  (src/contents.stet) and in exact fractions (src/unrounded.stet).
- Transfers are in order of time. A bath takes exactly its liters, between its start and `fill_minutes`
  later, and releases exactly what it leaves, between its end and `empty_minutes` later. Without
  machines, that's at its start and at its end.
- A machine only draws from and saves to the tanks that it's piped to.
- Each transfer takes just the minutes that its tank's flow calls for, and no tank or machine is in two
  at once. No water leaves a tank or a bath until what earlier lines brought there has finished arriving.
- After every transfer, no tank is over its capacity or has given more than it held.
- Every transfer into or out of a tank with a `step` is a whole number of steps, or runs that tank dry.
  A draw or a drain leaves it dry, or with at least one step.
- All reuse goes through a tank. Tanks are only filled from baths, and fresh water only goes to baths.
- There's one row of instructions for each transfer, in order, with its time, liters and places, and
  the level that the transfers so far leave in its tank. In a day with machines, it also has its end
  and its machine.
- A sheet has exactly the whole plan's rows for its machine or tank, in order.
- The fresh water in the savings is that of the transfers, and the liters saved are just those that
  tanks gave to baths.
- The heating is what takes each bath from the temperature of its fill to its `heat_to`, in total to
  the nearest 0.1 kWh. Temperatures are rounded up to a thousandth of a degree at each mixing.
- A bath that's run on fresh water leaves just what the day's file says. On reused water, the plan
  never counts on it to cool that water more than it cools fresh. Nor is it taken to leave water hotter
  than its `leaves` says, unless it was filled at least that hot.

The proofs assume the rules for mixing and for used water that are in the warnings above and in NOTES.md.
Where a real mill differs from those, a bath could get water that's beyond its limits.

### Only tested
- Reading the file is only tested, with its refusals and its defaults, such as `max_temp`. Only a refusal
  keeps two baths from being in one machine at once.
- The printed page is only tested, though the figures and rows behind it are proved. That covers putting
  them under the right headings, and printing a bath's mixture, the heating, the percentages, the balance
  and the tanks' leftovers. It also covers a sheet's title, and that `--sheet` picks the machine or tank
  that's named.
- The order of a fill's lines, of an emptying's, and of those within a minute is only tested. So is the
  rule that a bath's transfer begins as soon as its tank and machine are free.
- It's only tested that the search finishes and its plan passes the audit, so that a valid day gets its
  instructions. The days that are drawn for that include tanks, steps, pumps and baths of up to a billion
  liters.
- How good the plans are is only tested. Tiny days, with and without a pump or a step, are compared with
  an exhaustive search, and days with long waits (test/long_waits.py) with their known best. Days whose
  tanks start with spent dye (test/dirty_tanks.py) have to save what they would with empty ones, and a
  lone bath has to get as much as any one tank could give it. Ordinary days have floors on the water and
  the heat that they save. So does a day of 1,661 baths, in slow/large_day.py, which is run by hand.

A separate script, test/replay.py, carries out whole printed days and checks every figure to its last
digit. Among them are nine ordinary days, five with pumps and three with steps, and 150 small, odd ones
with `max_temp`, names in Urdu and tanks that start with water. Each odd day is run again from its own
printed leftovers, then on machines, with a sheet, and then with steps.

## How it plans
A search chooses what goes into each tank and when to drain one, and a small linear program finds each
bath's blend. Saving water comes first, and sparing heat adds to a plan's score. The plan is good, but
isn't always the best possible. The same file always gives the same plan.

A bath may blend tanks that are each beyond its limits, such as hot clear water with cold tinted water,
if every line leaves it within them. With pumps, a fill is blended one pump at a time, and never counts
on a later tank to dilute it. Amounts are rounded to their tanks' steps before a plan is scored, and what
one tank's steps leave unfilled is offered to the others.

A day of 330 baths and four tanks takes about 6 seconds, and one of 1,660 baths and six tanks about 85.
Pumps roughly double that, and a six-jet day with pumps takes 3 or 4 seconds. If a tank starts with water
that no bath could take neat, the day is also planned as if that were drained ahead of the tank's first
save, and the better plan is printed. That takes twice as long.

## Finding your way in the code
src/main.stet takes a day through four stages.

1. day_file.stet reads it into the types of day.stet and water.stet.
2. planner.stet searches for what each bath should save and draw. router.stet turns those choices into
   the lines of transfer.stet, and scores them. It asks blend.stet for each fill's draws, and that asks
   room.stet what the bath can still take.
3. mill.stet audits the lines, with timing.stet. The rules that it's proved to enforce are stated in
   rules.stet, which follows the water by contents.stet and unrounded.stet.
4. report.stet prints the audited plan, with the figures from savings.stet.

A module's tests are beside it, and src/end_to_end/ has whole printed plans, with a file for each kind of
rule. The scripts in test/ run the built program, and share test/helpers.py.
