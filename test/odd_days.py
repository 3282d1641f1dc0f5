#!/usr/bin/env python3
"""Plans small, odd days with the built program, and replays what it prints: odd_days.py [COUNT].

Each day is run twice. The second time, its tanks start as the first report says that they're left.
"""
import collections
import json
import os
import random
import subprocess
import sys

sys.dont_write_bytecode = True
import replay

# Ways to write a place's kind and number, with Urdu, Arabic digits or Hebrew at either end.
NAMES = ["{0} {1}", "{0} {1}", "دھلائی {0} {1}", "{1} {0} ٹینک", "رنگ {0} ({1}) نیلا", "{0} {1} ٢", "מיכל {0} {1}"]


def odd_day(rng):
    """Has tied times, unsorted baths, limits with no room, extreme figures and right-to-left names."""
    most_liters = rng.choice([3, 100, 5000, 10**9])
    most_level = rng.choice([0.004, 20, 5000, 10**6])

    def between(low, high):
        return rng.choice([low, high] + [round(rng.uniform(low, high), 3)] * 4)

    def water(liters):
        return {"liters": liters, "color": between(0, most_level), "salt": between(0, most_level), "temp": between(0, 100)}

    fresh = {"color": between(0, most_level / 4), "salt": between(0, most_level / 4), "temp": between(5, 45)}
    tanks, baths = [], []
    for t in range(rng.randint(0, 4)):
        tanks.append({"name": f"Tank {t}", "capacity": rng.randint(1, most_liters)})
        if rng.random() < 0.5:
            tanks[-1]["holds"] = water(rng.randint(0, tanks[-1]["capacity"]))

    dawn = rng.choice([0, 23 * 60 + 55, 47 * 60 + 46])
    for b in range(rng.randint(0, 12)):
        start, liters = dawn + rng.randint(0, 10), rng.randint(1, most_liters)
        baths.append({
            "name": f"Bath {b}",
            "start": "%d:%02d" % divmod(start, 60), "end": "%d:%02d" % divmod(start + rng.randint(1, 3), 60),
            "liters": liters,
            "max_color": between(fresh["color"], most_level), "max_salt": between(fresh["salt"], most_level),
            "leaves": water(rng.choice([liters, rng.randint(0, liters)])),
        })
        if rng.random() < 0.5:
            baths[-1]["heat_to"] = between(0, 100)
        if rng.random() < 0.5:
            baths[-1]["max_temp"] = between(fresh["temp"], 60)

    for place in tanks + baths:
        place["name"] = rng.choice(NAMES).format(*place["name"].split())

    return {"fresh": fresh, "tanks": tanks, "baths": baths}


def planned(day):
    """Returns the day's report, once it has been replayed."""
    source = json.dumps(day)
    run = subprocess.run([os.environ["PROGRAM"], "-"], input=source, capture_output=True, encoding="utf-8")
    try:
        assert (run.returncode, run.stderr) == (0, "")
        water, heat = replay.replay(source, run.stdout)
    except Exception:
        print(source, run.stdout, run.stderr, sep="\n")
        raise

    seen["water saved"] += water > 0
    seen["heat saved"] += heat > 0
    seen["heat lost"] += heat < 0
    seen["a tank that starts with water"] += "stored at the start" in run.stdout
    seen["a tank that's left with water"] += "is left with" in run.stdout
    seen["reuse that stops at max_temp"] += stops_at_max_temp(source, run.stdout)
    return run.stdout


def stops_at_max_temp(source, report):
    day = json.loads(source, parse_float=replay.Fraction)
    mill = replay.Mill(day, report.split("\n\n")[0].splitlines()[2:], replay.rounded_up)
    return any(
        day["fresh"]["temp"] < mill.fills[bath["name"]].quality["temp"] == bath.get("max_temp") for bath in day["baths"]
    )


seen = collections.Counter()
for seed in range(int(sys.argv[1]) if sys.argv[1:] else 150):
    day = odd_day(random.Random(seed))
    left = replay.leftovers(planned(day))
    for tank in day["tanks"]:
        tank.pop("holds", None)
        if holds := left.get(tank["name"]):
            tank["holds"] = {key: int(figure) if key == "liters" else float(figure) for key, figure in holds.items()}
    planned(day)

# The days have to go on reaching the cases that they're here for.
print(dict(seen))
assert min(seen.values()) >= 5
