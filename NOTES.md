# Notes

## Open questions
None.

## Rules that must always hold
1. Fresh water in, with any that the tanks began with, equals water drained, carried off or still
   stored, to the liter.
2. After every line of its fill, what a bath holds is within all of its limits.
3. Water is never used before it is released, or drawn before it has finished arriving.
4. No tank overflows, or gives water that it doesn't hold.
5. The schedule is fixed: every bath gets all its water between its start and `fill_minutes` later,
   and is emptied between its end and `empty_minutes` later. Without machines, both are 0.
6. The savings that are reported are those of the instructions that are printed.
7. The plan can be carried out as timed: water only goes along pipes that exist, no faster than its
   tank's `flow`, and no tank or machine is in two transfers at once.
8. A sheet has exactly the whole plan's lines for its machine or tank.
9. Every transfer into or out of a tank with a `step` is a whole number of steps, or runs that tank dry.
   A draw or a drain leaves it dry, or with at least one step. So where a bath can't take the dregs,
   because of a limit, its size or its minutes, the draw stops a step sooner.
10. Every valid day gets its instructions, whatever the size of its tanks and steps.

## Other rules
- All reuse goes through a tank.
- A bath's `leaves` are for a run on fresh water. Any extra color or salt in its fill is added to them.
- A tank may start the day with water, which the balance counts beside the fresh water.
- A liter that spares 40 °C of heating counts as 1.4 liters saved.
- An emptied tank is taken to be clean, whatever it last held.
- Lines are in order of Time, and within a minute, in the order of the starts and ends that they serve.
  Ends come before starts of the same minute, so that water can be used at once.
- A bath gets its fresh water first, then tanks that are within its limits, in the file's order, and
  then the others, usually starting with the one that needs the least fresh water ahead of it. Each tank
  is judged by what it holds when it's drawn, so one that's refilled meanwhile may be drawn twice.
- An emptying saves first, in the order of the file's tanks, and drains last.
- A bath's transfer begins as soon as the bath's previous line has ended and its tank is free.
- Tanks are first come, first served, and none is kept idle for a bath. A bath asks for a tank once its
  own previous line has ended, and ties go by the order of starts and ends.
- A tank is only drained to make way for a save, and that line serves the same end. It's timed to
  finish just as the save can begin, which may be well before the first bath of the day. It's only
  on that tank's sheet.
- Dregs get no line just to be rid of them, so a tank that starts with less than a step keeps it until a
  bath uses it or it's in a save's way.
- Used water is at least as hot as stated, and a bath never cools it by more than it does on fresh. So
  one that's heated to 80 °C and leaves at 75 is taken to leave at 85 if it's filled at 90. A
  rinse that towels warm from 25 °C to 60 is taken to leave at 60, whether it's filled at 5 or at 60.
- Where fresh water is hotter than `heat_to`, the default `max_temp` is the fresh water's temperature.
- A day is refused if fresh water is beyond a bath's limits, if a bath leaves more than it takes, or
  if it has a field that isn't known. Names are compared without case, invisible characters or the
  kind and number of spaces between words, and can't be "fresh water" or "drain".
- A day with machines is refused if a bath's machine is missing or unknown, if a list of tanks has an
  unknown or repeated one, if a bath is shorter than `fill_minutes` or its `empty_minutes` run past
  47:59, or if it starts before its machine's previous bath's end plus `empty_minutes`. A day without
  machines is refused if it has a `flow` or a `machine`. `"machines": []` counts as having them.
- A mistake in the day's file is reported before a wrong name after `--sheet`.
- Times go up to 47:59, liters to a billion, color and salt to a million, and temperatures from 0 to
  100. A tank may start with color and salt up to two million, the most that a day can leave in it.
- A transfer counts against a plan as 1% of the median bath's liters, so one of a few liters is rare.
- Nothing is saved for tomorrow on purpose, and storing a liter costs 5% of what reusing it gains. A
  little may be left in a tank, where that spares a transfer or dilutes what's there.
- The planner looks at most 1,000 fillings and emptyings ahead for a use for water.
- Color, salt and temperature are rounded up to a thousandth each time that water is added to a tank,
  and when a bath is full. Heating is worked out from that temperature, at 4,186 J for each liter and
  degree. Reusing water that's colder than fresh can make the heating saved negative.
- A name with right-to-left text, such as Urdu, is printed between invisible left-to-right marks, so that
  it stays in its column. A name in the day's file can't have such marks of its own.
- A bath's mixture is shown to one decimal place above 10, rounded down. Leftovers are shown in full.
