#!/usr/bin/env python3
"""Plans days whose clean rinses are far apart, and whose last bath could use them all.

The best saving is known without a search: all of the rinses, or all that the tanks hold.
"""
import json
import os
import random
import subprocess
import sys

sys.dont_write_bytecode = True
import replay

CLEAN, DARK = 2, 10**6


def bath(name, hour, liters, max_color=0, leaves=DARK):
    return {
        "name": name, "start": f"{hour}:00", "end": f"{hour}:30", "liters": liters,
        "max_color": max_color, "max_salt": 0,
        "leaves": {"liters": liters, "color": leaves, "salt": 0, "temp": 25},
    }


def saves_every_rinse(rng):
    capacities = [1000 * rng.randint(1, 6) for _ in range(rng.randint(1, 3))]
    rinses = [1000 * rng.randint(1, 3) for _ in range(rng.randint(2, 5))]
    baths = [bath("Evening scour", 20, 20_000, max_color=CLEAN)]
    for lot, liters in enumerate(rinses):
        baths.append(bath(f"Rinse {lot}", 2 * lot, liters, leaves=CLEAN))
        baths += [bath(f"Dye {lot}.{jet}", 2 * lot + 1, 1000) for jet in range(rng.randrange(50))]

    source = json.dumps({
        "fresh": {"color": 0, "salt": 0, "temp": 25},
        "tanks": [{"name": f"Tank {t}", "capacity": capacity} for t, capacity in enumerate(capacities)],
        "baths": baths,
    })
    report = subprocess.check_output([os.environ["PROGRAM"], "-"], input=source, encoding="utf-8")
    replay.replay(source, report)
    water_row = report.split("\n\n")[1].splitlines()[2]
    return replay.number(water_row.split()[-2]) == min(sum(rinses), sum(capacities))


# The search is random, and falls short on about one such day in five hundred.
short = [seed for seed in range(40) if not saves_every_rinse(random.Random(seed))]
assert len(short) <= 1, f"the days with these seeds fall short: {short}"
