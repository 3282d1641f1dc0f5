"""Carries out printed instructions as an operator would: replay.py DAY REPORT.

It shares nothing with the program, and mixes in exact fractions where the program rounds.
Prints the percentage of fresh water that was saved.
"""
import json
import re
import sys
from fractions import Fraction

MEASURES = ("color", "salt", "temp")


def minute(text):
    hours, minutes = text.split(":")
    return int(hours) * 60 + int(minutes)


def number(text):
    return Fraction(text.replace(",", "").rstrip("%"))


class Vessel:
    def __init__(self, water=None):
        self.liters = water["liters"] if water else 0
        self.quality = {m: Fraction(water[m] if water else 0) for m in MEASURES}

    def add(self, liters, quality):
        total = self.liters + liters
        self.quality = {m: (self.quality[m] * self.liters + quality[m] * liters) / total for m in MEASURES}
        self.liters = total


with open(sys.argv[1]) as file:
    day = json.load(file, parse_float=Fraction)
with open(sys.argv[2], encoding="utf-8") as file:
    instructions, savings, balance = file.read().split("\n\n")

fresh = day["fresh"]
baths = {bath["name"]: bath for bath in day["baths"]}
capacities = {tank["name"]: tank["capacity"] for tank in day["tanks"]}
tanks = {tank["name"]: Vessel(tank.get("holds")) for tank in day["tanks"]}
fills = {name: Vessel() for name in baths}
released = dict.fromkeys(baths, 0)
opening = sum(tank.liters for tank in tanks.values())
fresh_in = drained = now = 0

for line in instructions.splitlines()[2:]:
    time, amount, source, target, *notes = re.split(r" {2,}", line)
    liters = number(amount)
    assert liters > 0 and minute(time) >= now, line
    now = minute(time)

    if source == "fresh water":
        fresh_in += liters
        quality = fresh
    elif source in tanks:
        tanks[source].liters -= liters
        assert 0 <= tanks[source].liters == number(notes.pop(0)), line
        quality = tanks[source].quality
    else:
        bath, fill = baths[source], fills[source]
        assert now == minute(bath["end"]) and fill.liters == bath["liters"], line
        released[source] += liters
        quality = {m: bath["leaves"][m] + max(fill.quality[m] - fresh[m], 0) for m in ("color", "salt")}
        quality["temp"] = max(bath["leaves"]["temp"], 0 if "heat_to" in bath else fill.quality["temp"])

    if target == "drain":
        drained += liters
    elif target in tanks:
        tanks[target].add(liters, quality)
        assert capacities[target] >= tanks[target].liters == number(notes.pop(0)), line
    else:
        assert now == minute(baths[target]["start"]), line
        fills[target].add(liters, quality)
        if fills[target].liters == baths[target]["liters"]:
            for measure, shown in zip(MEASURES, notes, strict=True):
                assert abs(number(shown) - fills[target].quality[measure]) < 0.11, line

usual_kwh = planned_kwh = 0
for name, bath in baths.items():
    fill = fills[name]
    assert fill.liters == bath["liters"] and released[name] == bath["leaves"]["liters"], name
    assert fill.quality["color"] <= bath["max_color"] and fill.quality["salt"] <= bath["max_salt"], name
    assert fill.quality["temp"] <= bath.get("max_temp", max(bath.get("heat_to", 100), fresh["temp"])), name
    kwh_per_degree = bath["liters"] * 4.186 / 3600
    usual_kwh += kwh_per_degree * max(bath.get("heat_to", 0) - fresh["temp"], 0)
    planned_kwh += kwh_per_degree * max(bath.get("heat_to", 0) - fill.quality["temp"], 0)

demand = sum(bath["liters"] for bath in baths.values())
carried_off = demand - sum(released.values())
stored = sum(tank.liters for tank in tanks.values())
assert fresh_in + opening == drained + carried_off + stored
printed = [number(figure) for figure in re.findall(r"[\d,]+", balance.splitlines()[1])]
assert printed == [fresh_in] + ([opening] if opening else []) + [drained, carried_off, stored]

water_row, heating_row = ([number(cell) for cell in row.split()[-4:]] for row in savings.splitlines()[2:])
assert water_row[:3] == [demand, fresh_in, demand - fresh_in]
assert abs(water_row[3] - 100 * (demand - fresh_in) / demand) <= 0.05

# The program rounds each temperature up to a thousandth of a degree, and each total to 0.1 kWh.
assert abs(heating_row[0] - usual_kwh) < 0.051
assert abs(heating_row[1] - planned_kwh) < 0.051 + usual_kwh / 10_000
print(int(water_row[3]))
