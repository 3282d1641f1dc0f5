#!/usr/bin/env python3
"""Plans small, odd days with the built program, and replays what it prints: odd_days.py [COUNT].

Each day is run twice. The second time, its tanks start as the first report says that they're left.
It's then moved onto machines and run again, and one of its sheets is compared with that plan.
Last, its tanks are given steps, and it's run once more. Every other day loses its machines for that.
"""
import collections
import json
import os
import random
import sys
from concurrent.futures import ThreadPoolExecutor

sys.dont_write_bytecode = True
import replay
from helpers import Plan, clock, run

# Ways to write a place's kind and number, with Urdu, Arabic digits or Hebrew at either end.
NAMES = ["{0} {1}", "{0} {1}", "دھلائی {0} {1}", "{1} {0} ٹینک", "رنگ {0} ({1}) نیلا", "{0} {1} ٢", "מיכל {0} {1}"]


def odd_day(rng):
    """Has tied times, unsorted baths, limits with no room, extreme figures and right-to-left names."""
    most_liters = rng.choice([3, 100, 5000, 10**9])
    most_level = rng.choice([0.004, 20, 5000, 10**6])

    def between(low, high):
        return rng.choice([low, high] + [round(rng.uniform(low, high), 3)] * 4)

    def water(liters):
        return {"liters": liters, "color": between(0, most_level), "salt": between(0, most_level), "temp": between(0, 100)}

    fresh = {"color": between(0, most_level / 4), "salt": between(0, most_level / 4), "temp": between(5, 45)}
    tanks, baths = [], []
    for t in range(rng.randint(0, 4)):
        tanks.append({"name": f"Tank {t}", "capacity": rng.randint(1, most_liters)})
        if rng.random() < 0.5:
            tanks[-1]["holds"] = water(rng.randint(0, tanks[-1]["capacity"]))

    dawn = rng.choice([0, 23 * 60 + 55, 47 * 60 + 46])
    for b in range(rng.randint(0, 12)):
        start, liters = dawn + rng.randint(0, 10), rng.randint(1, most_liters)
        baths.append({
            "name": f"Bath {b}", "start": clock(start), "end": clock(start + rng.randint(1, 3)), "liters": liters,
            "max_color": between(fresh["color"], most_level), "max_salt": between(fresh["salt"], most_level),
            "leaves": water(rng.choice([liters, rng.randint(0, liters)])),
        })
        if rng.random() < 0.5:
            baths[-1]["heat_to"] = between(0, 100)
        if rng.random() < 0.5:
            baths[-1]["max_temp"] = between(fresh["temp"], 60)

    for place in tanks + baths:
        place["name"] = rng.choice(NAMES).format(*place["name"].split())

    return {"fresh": fresh, "tanks": tanks, "baths": baths}


def add_machines(day, rng):
    """Has missing pipes, tanks with and without a flow, tanks to drain, and baths with no minute to spare."""
    tank_names = [tank["name"] for tank in day["tanks"]]
    for tank in day["tanks"]:
        if rng.random() < 0.8:
            tank["flow"] = rng.choice([1, 10**9] + [rng.randint(1, tank["capacity"] // 4 + 1)] * 8)
        if rng.random() < 0.3:
            tank["holds"] = {"liters": tank["capacity"] // 2, "color": 2 * 10**6, "salt": 0, "temp": 20}

    day["machines"] = []
    for m in range(rng.randint(1, 5)):
        name = rng.choice(NAMES).format("Jet", m)
        day["machines"].append({"name": name, "fill_minutes": rng.randint(0, 6), "empty_minutes": rng.randint(0, 6)})
        for pipes in ("draws_from", "saves_to"):
            if rng.random() < 0.3:
                day["machines"][-1][pipes] = rng.sample(tank_names, rng.randint(0, len(tank_names)))

    free_at, spans = collections.Counter(), []
    for bath in day["baths"]:
        machine = rng.choice(day["machines"])
        bath["machine"] = machine["name"]
        start = free_at[machine["name"]] + rng.randint(0, 2)
        spans.append((start, start + max(machine["fill_minutes"] + rng.randint(0, 2), 1)))
        free_at[machine["name"]] = spans[-1][1] + machine["empty_minutes"]

    dawn = rng.choice([0, 23 * 60 + 55, 47 * 60 + 59 - max(free_at.values(), default=0)])
    for bath, span in zip(day["baths"], spans):
        bath["start"], bath["end"] = (clock(dawn + minute) for minute in span)
    rng.shuffle(day["baths"])


def add_steps(day, rng):
    """Has tanks with and without a step, and steps of more than a tank holds or can hold."""
    for tank in day["tanks"]:
        if rng.random() < 0.8:
            tank["step"] = rng.choice([1, 10**9, tank["capacity"]] + [rng.randint(1, tank["capacity"] // 4 + 2)] * 7)


def remove_machines(day):
    del day["machines"]
    for tank in day["tanks"]:
        tank.pop("flow", None)
    for bath in day["baths"]:
        del bath["machine"]


def planned(day, seen):
    """Returns the day's report, once it has been replayed, and counts the cases that it reaches."""
    plan = Plan(day)
    seen["water saved"] += plan.water_percent > 0
    seen["heat saved"] += plan.heat_percent > 0
    seen["heat lost"] += plan.heat_percent < 0
    seen["a tank that starts with water"] += "stored at the start" in plan.report
    seen["a tank that's left with water"] += "is left with" in plan.report
    seen["reuse that stops at max_temp"] += stops_at_max_temp(json.dumps(day), plan.report)

    lines = replay.lines_of(day, plan.report)
    seen["a wait for a tank"] += replay.check_timing(day, lines) > 0
    seen["a tank that takes time to drain"] += any(line.until > line.at and not line.machine for line in lines)

    steps = {tank["name"]: tank["step"] for tank in day["tanks"] if tank.get("step", 1) > 1}
    odd_targets = [line.target for line in lines if line.liters % steps.get(line.source, 1)]
    seen["a save in steps"] += any(line.target in steps for line in lines)
    seen["a draw that takes the dregs"] += any(target != "drain" for target in odd_targets)
    seen["a drain that takes the dregs"] += "drain" in odd_targets
    return plan.report


def stops_at_max_temp(source, report):
    day = json.loads(source, parse_float=replay.Fraction)
    mill = replay.Mill(day, replay.lines_of(day, report), replay.rounded_up)
    return any(
        day["fresh"]["temp"] < mill.fills[bath["name"]].quality["temp"] == bath.get("max_temp") for bath in day["baths"]
    )


def check_day(seed):
    """Returns how often its runs reached each case."""
    rng, seen = random.Random(seed), collections.Counter()
    day = odd_day(rng)
    left = replay.leftovers(planned(day, seen))
    for tank in day["tanks"]:
        tank.pop("holds", None)
        if holds := left.get(tank["name"]):
            tank["holds"] = {key: int(figure) if key == "liters" else float(figure) for key, figure in holds.items()}
    planned(day, seen)

    add_machines(day, rng)
    name = rng.choice(day["machines"] + day["tanks"])["name"]
    replay.check_sheet(name, run(day, "--sheet", name.upper()), planned(day, seen))

    add_steps(day, rng)
    if seed % 2:
        remove_machines(day)
    planned(day, seen)
    return seen


total = collections.Counter()
with ThreadPoolExecutor(os.cpu_count()) as pool:
    for counts in pool.map(check_day, range(int(sys.argv[1]) if sys.argv[1:] else 150)):
        total.update(counts)

# The days have to go on reaching the cases that they're here for.
print(dict(total))
assert min(total.values()) >= 5
