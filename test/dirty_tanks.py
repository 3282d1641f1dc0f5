#!/usr/bin/env python3
"""Plans days whose tanks hold spent dye, and whose clean rinses could all go to a later scour."""
import json
import os
import subprocess
import sys

sys.dont_write_bytecode = True
import replay

CLEAN, DYE = {"color": 4, "salt": 480, "temp": 30}, {"color": 3000, "salt": 45000, "temp": 30}


def bath(name, hour, liters, leaves=DYE, max_color=1, max_salt=400):
    return {
        "name": name, "start": f"{hour}:00", "end": f"{hour}:30", "liters": liters,
        "max_color": max_color, "max_salt": max_salt, "leaves": {"liters": liters, **leaves},
    }


def scour(name, hour, liters):
    return bath(name, hour, liters, {"color": 350, "salt": 4000, "temp": 30}, 5, 600)


def tank(name, capacity, dye):
    return {"name": name, "capacity": capacity, "holds": {"liters": dye, **DYE}}


def liters_saved(**day):
    source = json.dumps({"fresh": {"color": 1, "salt": 400, "temp": 25}, **day})
    report = subprocess.check_output([os.environ["PROGRAM"], "-"], input=source, encoding="utf-8")
    replay.replay(source, report)
    water_row = report.split("\n\n")[1].splitlines()[2]
    return replay.number(water_row.split()[-2])


def gathered(rinses, dyes):
    """Each rinse is followed by so many dye baths, and the last bath could take all the rinses."""
    baths = []
    for lot, (liters, count) in enumerate(zip(rinses, dyes)):
        baths.append(bath(f"Rinse {lot}", 6 + 2 * lot, liters, CLEAN))
        baths += [bath(f"Dye {lot}.{jet}", 7 + 2 * lot, 1000) for jet in range(count)]
    return baths + [scour("Scour", 20, sum(rinses))]


def separate_jets(count, dyes):
    """Each jet has its own tank, full of dye, and runs a rinse, some dye baths and a scour."""
    day = {"tanks": [], "machines": [], "baths": []}
    for jet in range(count):
        name, pipes = f"Jet {jet}", [f"Tank {jet}"]
        day["tanks"].append(tank(pipes[0], 3000, 3000))
        day["machines"].append({"name": name, "fill_minutes": 8, "empty_minutes": 5, "draws_from": pipes, "saves_to": pipes})
        baths = [bath(f"Rinse {jet}", 6, 3000, CLEAN), scour(f"Scour {jet}", 20, 3000)]
        baths += [bath(f"Dye {jet}.{lot}", 7 + lot, 1000) for lot in range(dyes)]
        day["baths"] += [{**one, "machine": name} for one in baths]
    return day


saved = [
    liters_saved(tanks=[tank("T", 18_000, 50)], baths=gathered([3000] * 6, [8] * 6)),
    liters_saved(**separate_jets(12, 6)),
]
assert saved == [18_000, 36_000], f"these days saved {[int(liters) for liters in saved]}"
