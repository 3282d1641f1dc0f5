"""Prints a made-up day for a towel mill: make_day.py MACHINES TANKS SEED [FLOW [STEP]].

With a flow, the day lists its machines, and each tank pumps that many liters a minute. 0 is no flow.
With a step, each tank's meter counts that many liters at a time.
"""
import json
import random
import sys

sys.dont_write_bytecode = True
from helpers import FRESH, clock

# Each step: name, minutes, max_color, max_salt, heat_to, and the color, salt and temp it leaves.
WHITE = [
    ("bleach", 70, 60, 2500, 95, 300, 5000, 85),
    ("hot wash", 25, 40, 2000, 80, 80, 1700, 75),
    ("neutralize", 20, 15, 1000, 50, 20, 900, 48),
    ("last rinse", 15, 5, 600, None, 4, 480, 32),
]
DYED = [
    ("scour", 50, 150, 3000, 90, 350, 4000, 80),
    ("wash", 20, 50, 1500, 60, 60, 1200, 56),
    ("dye", 100, 8, 1200, 40, 3000, 45000, 58),
    ("salt rinse", 15, 400, 4000, None, 1100, 12000, 38),
    ("soaping", 30, 100, 1500, 90, 500, 3000, 82),
    ("warm rinse", 20, 30, 1000, 60, 90, 950, 57),
    ("last rinse", 15, 8, 650, None, 18, 540, 33),
]


def machine_baths(machine, rng):
    liters = rng.choice([1500, 2400, 3000, 4800])
    minute, lot = 360 + 5 * rng.randrange(36), 0
    while minute < 26 * 60:
        lot += 1
        depth = rng.choice([0.3, 1, 2])
        steps = WHITE if rng.random() < 0.4 else DYED
        for index, (name, minutes, max_color, max_salt, heat_to, color, salt, temp) in enumerate(steps):
            shade = depth if steps is DYED and index >= 2 else 1
            # Dry towels soak up a third of their first bath.
            left = liters * 2 // 3 if index == 0 else liters - 30
            bath = {
                "name": f"Jet {machine} lot {lot} {name}",
                "start": clock(minute), "end": clock(minute + minutes), "liters": liters,
                "max_color": round(max_color * shade, 1), "max_salt": max_salt,
                "leaves": {"liters": left, "color": round(color * shade, 1), "salt": salt, "temp": temp},
            }
            if heat_to:
                bath["heat_to"] = heat_to
            yield bath
            minute += minutes + 5
        minute += 30


def make_day(machines, tanks, seed, flow=0, step=0):
    rng = random.Random(seed)
    day = {
        "fresh": FRESH,
        "tanks": [{"name": f"Tank {t + 1}", "capacity": rng.choice([4000, 6000, 10000])} for t in range(tanks)],
        "baths": [bath for machine in range(machines) for bath in machine_baths(machine + 1, rng)],
    }
    if flow:
        day["machines"] = [{"name": f"Jet {m + 1}", "fill_minutes": 8, "empty_minutes": 5} for m in range(machines)]
        for tank in day["tanks"]:
            tank["flow"] = flow
        for bath in day["baths"]:
            bath["machine"] = bath["name"].split(" lot ")[0]
    if step:
        for tank in day["tanks"]:
            tank["step"] = step
    return day


if __name__ == "__main__":
    print(json.dumps(make_day(*map(int, sys.argv[1:]))))
