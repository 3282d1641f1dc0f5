#!/usr/bin/env python3
"""Plans days whose clean rinses are far apart, and whose last bath could use them all.

The best saving is known without a search: all of the rinses, or all that the tanks hold.
"""
import random
import sys

sys.dont_write_bytecode = True
from helpers import Plan, bath

PURE, CLEAN, DARK = ({"color": color, "salt": 0, "temp": 25} for color in (0, 2, 10**6))


def saves_every_rinse(rng):
    capacities = [1000 * rng.randint(1, 6) for _ in range(rng.randint(1, 3))]
    rinses = [1000 * rng.randint(1, 3) for _ in range(rng.randint(2, 5))]
    baths = [bath("Evening scour", 20, 20_000, leaves=DARK, tolerates=CLEAN, minutes=30)]
    for lot, liters in enumerate(rinses):
        baths.append(bath(f"Rinse {lot}", 2 * lot, liters, leaves=CLEAN, tolerates=PURE, minutes=30))
        for jet in range(rng.randrange(50)):
            baths.append(bath(f"Dye {lot}.{jet}", 2 * lot + 1, 1000, leaves=DARK, tolerates=PURE, minutes=30))

    tanks = [{"name": f"Tank {t}", "capacity": capacity} for t, capacity in enumerate(capacities)]
    plan = Plan({"fresh": PURE, "tanks": tanks, "baths": baths})
    return plan.liters_saved == min(sum(rinses), sum(capacities))


# The search is random, and falls short on about one such day in five hundred.
short = [seed for seed in range(40) if not saves_every_rinse(random.Random(seed))]
assert len(short) <= 1, f"the days with these seeds fall short: {short}"
