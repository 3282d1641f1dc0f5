# Notes

## Open questions
None.

## Rules that must always hold
1. Fresh water in, with any that the tanks began with, equals water drained, carried off or still
   stored, to the liter.
2. After every line of its fill, what a bath holds is within all of its limits.
3. Water is never used before it is released, or drawn before it has finished arriving.
4. No tank overflows, or gives water that it doesn't hold.
5. The plan can be carried out as timed, on the fixed schedule. Every bath gets all its water between
   its start and `fill_minutes` later, and is emptied between its end and `empty_minutes` later.
   Without machines, both are 0. Water only goes along pipes that exist, no faster than its tank's
   `flow`, and no tank or machine is in two transfers at once.
6. Every transfer into or out of a tank with a `step` is a whole number of steps, or runs that tank dry.
   A draw or a drain leaves it dry, or with at least one step. So where a bath can't take the dregs,
   because of a limit, its size or its minutes, the draw stops a step sooner.
7. All that's printed is of one plan. The savings are those of its instructions, and a sheet has exactly
   its lines for that machine or tank.
8. Every valid day gets its instructions, whatever the size of its tanks and steps.

## Other rules
These are the ones that neither SPEC.md nor README.md gives.

### Used water
- Any color or salt that a bath's fill has beyond fresh water's is added to what its `leaves` says.
- Used water is at least as hot as stated, and a bath never cools it by more than it does on fresh. So
  one that's heated to 80 °C and leaves at 75 is taken to leave at 85 if it's filled at 90.
- Color, salt and temperature are rounded up to a thousandth each time that water is added to a tank,
  and when a bath is full.
- Heating takes 4,186 J for each liter and degree. Reusing water that's colder than fresh can make the
  heating saved negative.

### Which plan is chosen
- Plans are compared by the liters that they save, and a liter that spares 40 °C of heating counts as
  1.4. Each transfer counts against a plan as 1% of the median bath's liters, so one of a few liters is
  rare, and storing a liter costs 5% of what reusing it gains.
- Nothing is saved for tomorrow on purpose, or for a use that's over 1,000 fillings and emptyings ahead.
  A little may be left in a tank, where that spares a transfer or dilutes what's there.
- A tank is only drained to make way for a save. So even less than a step stays in it until a bath uses
  that or it's in a save's way.

### The order and times of lines
- Lines are in order of Time, and within a minute, in the order of the starts and ends that they serve.
  Ends come before starts of the same minute, so that water can be used at once.
- After its fresh water, a bath gets the tanks that are within its limits, in the file's order, and
  then the others, usually starting with the one that needs the least fresh water ahead of it. Each tank
  is judged by what it holds when it's drawn, so one that's refilled meanwhile may be drawn twice.
- An emptying saves first, in the order of the file's tanks, and drains last. A tank's draining serves
  the same end as the save that it makes way for, and is timed to finish just as that can begin.
- A bath asks for a tank once its own previous line has ended, and the transfer begins as soon as that
  tank is free. None is kept idle for a bath, and ties go by the order of starts and ends.

### The day's file
- Times go up to 47:59, liters to a billion, color and salt to a million, and temperatures from 0 to
  100. A tank may start with color and salt up to two million, the most that a day can leave in it.
- Where fresh water is hotter than `heat_to`, the default `max_temp` is the fresh water's temperature.
- Names are compared without case, invisible characters or the kind and number of spaces between words.
  A name can't be "fresh water" or "drain", or have direction marks of its own.
- A day is refused if fresh water is beyond a bath's limits, if a bath leaves more than it takes, or if
  it has a field that isn't known.
- A day with machines, even `"machines": []`, is refused if a bath's machine is missing or unknown, if a
  list of tanks has an unknown or repeated one, or if a bath is shorter than `fill_minutes` or its
  `empty_minutes` run past 47:59. A day without them is refused if it has a `flow` or a `machine`.
- A mistake in the day's file is reported before a wrong name after `--sheet`.

### The printed page
- A name with right-to-left text, such as Urdu, is printed between invisible left-to-right marks, so that
  it stays in its column.
- A bath's mixture is shown to one decimal place above 10, rounded down. Leftovers are shown in full.
