# Notes

## Open questions
- **Does reuse change the water that a bath leaves?** The spec gives that water as a fixed fact. But
  salt that goes into a bath comes out again, so fixed figures would let a chain of baths hide it.
  The program takes the safer reading: the figures are for a run on fresh water, and any extra color
  or salt in the fill is added to them.
- **May a tank start the day with water?** The spec's balance has no term for it. The program allows
  it, and counts it beside the fresh water. With empty tanks, the balance is exactly the spec's.
- **How much is heat worth?** The spec only says that it's favored. Here a liter that spares 40 °C
  of heating counts as 1.4 liters saved.

## Rules that must always hold
1. Fresh water in, with any that the tanks began with, equals water drained, carried off or still
   stored, to the liter.
2. No bath receives a mixture beyond any of its limits.
3. Water is never used before it is released.
4. No tank overflows, or gives water that it doesn't hold.
5. The schedule is fixed: every bath gets all its water at its start, and is emptied at its end.
6. The savings that are reported are those of the instructions that are printed.
