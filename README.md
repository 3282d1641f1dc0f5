# rinse

Plans how a towel mill passes used water from one bath to another through a few tanks. Give it the
day's schedule, and it prints timed instructions for the operators, and what they save.

    stet build -o rinse
    ./rinse examples/morning.json

```
TRANSFERS, IN ORDER
Time   Liters  From              To                Tank after  Color    Salt    °C
06:00   3,000  fresh water       White hot wash                    1     400    25
06:25   2,000  White hot wash    Tank B                 2,000
06:30   3,000  fresh water       White last rinse                  1     400    25
06:45   2,950  White last rinse  Tank A                 2,950
07:00     800  fresh water       Sky blue dye
07:00   1,600  Tank A            Sky blue dye           1,350      3   453.3  29.6
07:30   1,000  Tank A            Navy scour               350
07:30   2,000  Tank B            Navy scour                 0   54.6  1293.3  60.6
08:20   2,000  Navy scour        drain
08:40   2,350  Sky blue dye      drain

SAVINGS
                 Without reuse  With this plan  Saved
Fresh water (L)         11,400           6,800  4,600  40.4%
Heating (kWh)            460.5           323.0  137.5  29.9%

WATER BALANCE (L)
6,800 fresh = 4,350 drained + 2,100 carried off + 350 still stored
Tank A is left with 350 L: color 4, salt 480, 32 °C
```

Carry out the lines in order. "Tank after" is the level of the tank that a line uses, and the last
three columns are what a bath holds once it's full. The exit code is 1 for a mistake in the day's
file, 2 for a wrong command or a file that can't be read, and 3 if the output couldn't be written.

## The day's file
It's JSON, as in [examples/morning.json](examples/morning.json). `-` reads it from standard input.

| Field | Meaning |
|-|-|
| `fresh` | The `color`, `salt` and `temp` of the fresh water |
| `tanks` | Each has a `name` and a `capacity` in liters. If it doesn't start empty, `holds` gives its `liters`, `color`, `salt` and `temp` |
| `baths` | Each has the fields below. They may be in any order, and may overlap |
| `name` | What the operators call it. No two baths or tanks share a name |
| `start`, `end` | When it's filled and emptied, as `"06:30"`. For 1 a.m. tomorrow, write `"25:00"` |
| `liters` | The water that it takes |
| `max_color`, `max_salt` | The most that it tolerates in that water |
| `heat_to` | Optional: the temperature that it's heated to |
| `max_temp` | Optional: the hottest water that it may be given. The default is `heat_to`, or no limit without that |
| `leaves` | The `liters`, `color`, `salt` and `temp` of its used water, when it's run on fresh. The towels carry off the other liters |

Liters are whole, temperatures are in °C, and other figures may have three decimal places. Color and
salt can be in any units that mix in proportion, such as Pt-Co and mg/L. **Plans go right up to the
limits, so put your margin of safety in them.** Tanks are taken to be well stirred and to keep their
heat, so the heating saved is a best case.

## How it plans
A search chooses what goes into each tank and when to drain one, and a small linear program finds each
bath's blend. Saving water comes first, and sparing heat adds to a plan's score. The plan is good, but
isn't always the best possible. The same file always gives the same plan. A day of 330 baths and four
tanks takes about 5 seconds, and one of 1,660 baths and six tanks about 50.

## What's proved, and what's tested
The search isn't proved. Its plan is checked on every run, by an audit (src/mill.stet), and the program
stops without instructions if that fails. It's proved that in any plan that passes the audit:

- Fresh water in, with any that the tanks began with, equals water drained, carried off or still
  stored, to the liter. The fresh, drained and stored totals are those of the transfers.
- No bath's complete fill is beyond its limit on color, salt or temperature. Each mixing step loses
  no color, salt or heat, and only ever rounds up.
- Transfers are in order of time. A bath takes exactly its liters, at its start, and releases exactly
  what it leaves, at its end and no sooner.
- After every transfer, no tank is over its capacity or has given more than it held.

These are only tested: reading the file, the printed text and its savings, that the planner's plans
always pass the audit, and how good they are. Tiny days are compared with an exhaustive search, and
whole printed days are replayed in exact fractions by a separate script (test/replay.py).
