#!/usr/bin/env python3
"""Plans days whose tanks hold spent dye, and whose clean rinses could go to a later scour:
dirty_tanks.py [COUNT].

Dye can always be drained, so a day should save what it would with empty tanks. Where that's all of
the rinses, or all that the tanks hold, it's known without a search.
"""
import random
import sys

sys.dont_write_bytecode = True
from helpers import DYE, FRESH, Plan, bath

CLEAN = {"color": 4, "salt": 480, "temp": 30}


def scour(name, hour, liters):
    return bath(name, hour, liters, {"color": 350, "salt": 4000, "temp": 30}, tolerates={"color": 5, "salt": 600})


def tank(name, capacity, dye):
    return {"name": name, "capacity": capacity, "holds": {"liters": dye, **DYE}}


def liters_saved(**day):
    return Plan({"fresh": FRESH, **day}).liters_saved


def gathered(rinses, dyes):
    """Each rinse is followed by so many dye baths, and the last bath could take all the rinses."""
    baths = []
    for lot, (liters, count) in enumerate(zip(rinses, dyes)):
        baths.append(bath(f"Rinse {lot}", 6 + 2 * lot, liters, CLEAN))
        baths += [bath(f"Dye {lot}.{jet}", 7 + 2 * lot, 1000) for jet in range(count)]
    return baths + [scour("Scour", 20, sum(rinses))]


def separate_jets(count, dyes):
    """Each jet has its own tank, full of dye, and runs a rinse, some dye baths and a scour."""
    day = {"tanks": [], "machines": [], "baths": []}
    for jet in range(count):
        name, pipes = f"Jet {jet}", [f"Tank {jet}"]
        day["tanks"].append(tank(pipes[0], 3000, 3000))
        day["machines"].append({"name": name, "fill_minutes": 8, "empty_minutes": 5, "draws_from": pipes, "saves_to": pipes})
        baths = [bath(f"Rinse {jet}", 6, 3000, CLEAN), scour(f"Scour {jet}", 20, 3000)]
        baths += [bath(f"Dye {jet}.{lot}", 7 + lot, 1000) for lot in range(dyes)]
        day["baths"] += [{**one, "machine": name} for one in baths]
    return day


def drawn_day(rng):
    """Returns a day of jets that each have their own tanks, and the most that it can save."""
    day, best = {"tanks": [], "machines": [], "baths": []}, 0
    jets = rng.choice([1, 1, 1, 2, 5])
    for jet in range(jets):
        tanks = []
        for t in range(rng.randint(1, 3 if jets == 1 else 1)):
            capacity = 1000 * rng.randint(2, 12)
            tanks.append(tank(f"Tank {jet}.{t}", capacity, rng.choice([1, 50, 230, 1000, capacity])))
            tanks[-1] |= rng.choice([{}, {}, {"step": 50}, {"flow": 3000}])

        baths, rinses = [], [1000 * rng.randint(1, 3) for _ in range(rng.randint(1, 6))]
        for liters in rinses:
            baths += [(bath, liters, CLEAN)] + [(bath, 1000)] * rng.randrange(10 if jets == 1 else 4)
        baths.append((scour, sum(rinses)))
        best += min(sum(rinses), sum(one["capacity"] for one in tanks))

        name, pipes = f"Jet {jet}", [one["name"] for one in tanks]
        day["tanks"] += tanks
        day["machines"].append({"name": name, "fill_minutes": 10, "empty_minutes": 5, "draws_from": pipes, "saves_to": pipes})
        for turn, (kind, *figures) in enumerate(baths):
            day["baths"].append({**kind(f"Bath {jet}.{turn}", 2 + turn / 2, *figures), "machine": name})
    return day, best


def mixed_day(rng):
    """Has rinses, scours and washes in any order, so that its best plan isn't known."""
    baths = []
    for turn in range(rng.randint(3, 14)):
        name, hour, liters = f"Bath {turn}", 1 + turn, rng.choice([1000, 1500, 2400, 3000])
        rinse = bath(name, hour, liters, {**CLEAN, "color": rng.choice([3, 4, 8])})
        tinted = {"color": rng.choice([60, 300]), "salt": 2000, "temp": 50}
        wash = bath(name, hour, liters, tinted, tolerates={"color": rng.choice([50, 150]), "salt": 3000})
        baths.append(rng.choice([rinse, rinse, wash, scour(name, hour, liters * rng.randint(1, 3))]))
        baths += [bath(f"Dye {turn}.{jet}", hour + 0.5, 1000) for jet in range(rng.choice([0, 2, 8, 12]))]

    tanks = [tank(f"Tank {t}", rng.choice([4000, 9000, 18_000]), rng.choice([50, 300, 4000])) for t in range(rng.randint(1, 2))]
    return {"tanks": tanks, "baths": baths + [scour("Scour", 20, 9000)]}


def saves_the_best(rng):
    """That's so even if each jet has a sample that could take the dye neat, but is too small to matter."""
    day, best = drawn_day(rng)
    samples = [{**bath(f"{jet['name']} sample", 1, 1, tolerates=DYE), "machine": jet["name"]} for jet in day["machines"]]
    return liters_saved(**day) == best <= liters_saved(**{**day, "baths": day["baths"] + samples})


def saves_as_if_empty(rng):
    """A plan may give up a few liters to spare a transfer."""
    day = mixed_day(rng)
    empty = [{"name": one["name"], "capacity": one["capacity"]} for one in day["tanks"]]
    return liters_saved(**day) >= liters_saved(tanks=empty, baths=day["baths"]) - 100


saved = [
    liters_saved(tanks=[tank("T", 18_000, 50)], baths=gathered([3000] * 6, [8] * 6)),
    liters_saved(**separate_jets(12, 6)),
]
assert saved == [18_000, 36_000], f"these days saved {[int(liters) for liters in saved]}"

for check in (saves_the_best, saves_as_if_empty):
    short = [seed for seed in range(int(sys.argv[1]) if sys.argv[1:] else 40) if not check(random.Random(seed))]
    assert not short, f"{check.__name__}: the days with these seeds fall short: {short}"
