# Notes

## Open questions
- **Does reuse change the water that a bath leaves?** The spec gives that water as a fixed fact. But
  salt that goes into a bath comes out again, so fixed figures would let a chain of baths hide it.
  The program takes the safer reading: the figures are for a run on fresh water, and any extra color
  or salt in the fill is added to them.
- **Are the towels in a bath while it fills?** Its limits are taken to apply to the complete fill. They
  also hold after each line, except in a bath that blends two or more tanks that are each beyond them,
  such as salty clear water with tinted sweet water. Ruling those blends out would save less water.
- **May a tank start the day with water?** The spec's balance has no term for it. The program allows
  it, and counts it beside the fresh water. With empty tanks, the balance is exactly the spec's.
- **How much is heat worth?** The spec only says that it's favored. Here a liter that spares 40 °C
  of heating counts as 1.4 liters saved.
- **How hot does a bath leave water that came in warmer or colder than fresh?** One run on fresh water
  can't say. Take a rinse that hot towels warm from 25 °C to 60. Filled at 60, it's taken to leave at 60,
  but may really reach 80, and take a later bath past its `max_temp`. Filled at 5, it's still taken to
  leave at 60, which overstates the heat saved. Adding the fill's extra heat, as with salt, would keep
  every `max_temp`, but would report heat as saved that isn't there.

## Rules that must always hold
1. Fresh water in, with any that the tanks began with, equals water drained, carried off or still
   stored, to the liter.
2. No bath receives a mixture beyond any of its limits.
3. Water is never used before it is released.
4. No tank overflows, or gives water that it doesn't hold.
5. The schedule is fixed: every bath gets all its water at its start, and is emptied at its end.
6. The savings that are reported are those of the instructions that are printed.

## Other rules
- All reuse goes through a tank. Any bath can reach any tank, and a transfer takes no time.
- An emptied tank is taken to be clean, whatever it last held.
- Within one minute, baths are emptied before others are filled, so that water can be used at once.
- A bath gets its fresh water first, then tanks that are within its limits, and then the others.
- Used water is at least as hot as stated, and a bath never cools it by more than it does on fresh. So
  one that's heated to 80 °C and leaves at 75 is taken to leave at 85 if it's filled at 90.
- Where fresh water is hotter than `heat_to`, the default `max_temp` is the fresh water's temperature.
- A day is refused if fresh water is beyond a bath's limits, if a bath leaves more than it takes, or
  if it has a field that isn't known. Names are compared without case, invisible characters or the
  kind and number of spaces between words, and can't be "fresh water" or "drain".
- Times go up to 47:59, liters to a billion, color and salt to a million, and temperatures from 0 to
  100. A tank may start with color and salt up to two million, the most that a day can leave in it.
- A transfer counts against a plan as 1% of the median bath's liters, so one of a few liters is rare.
- Nothing is saved for tomorrow on purpose, and storing a liter costs 5% of what reusing it gains. A
  little may be left in a tank, where that spares a transfer or dilutes what's there.
- The planner looks at most 1,000 fillings and emptyings ahead for a use for water.
- Color, salt and temperature are rounded up to a thousandth each time that water is added to a tank,
  and when a bath is full. Heating is worked out from that temperature, at 4,186 J for each liter and
  degree. Reusing water that's colder than fresh can make the heating saved negative.
- A name with right-to-left text, such as Urdu, is printed between invisible left-to-right marks, so that
  it stays in its column. A name in the day's file can't have such marks of its own.
- A bath's mixture is shown to one decimal place above 10, rounded down. Leftovers are shown in full.
