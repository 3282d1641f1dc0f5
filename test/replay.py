"""Carries out printed instructions as an operator would: replay.py DAY REPORT.

It shares nothing with the program. It follows the water twice: in exact fractions, and rounded up
as NOTES.md says, which has to give every printed figure to its last digit.
Prints the whole percentages of fresh water and of heating that were saved.
"""
import collections
import json
import math
import re
import sys
import unicodedata
from fractions import Fraction

MEASURES = ("color", "salt", "temp")
KWH_PER_LITER_DEGREE = Fraction(4186, 3_600_000)
LEFT_TO_RIGHT_MARK = "\u200e"
NO_MACHINE = {"fill_minutes": 0, "empty_minutes": 0}

# `machine` is None where it's blank, and `until` is `at`.
Line = collections.namedtuple("Line", "at until machine liters source target notes")


def minute(text):
    hours, minutes = text.split(":")
    return int(hours) * 60 + int(minutes)


def number(text):
    return Fraction(text.replace(",", "").rstrip("%"))


def cells_of(text):
    """Leaves out the blank ones."""
    return re.split(r" {2,}", text.replace(LEFT_TO_RIGHT_MARK, ""))


def read_line(text, machines):
    time, *cells = cells_of(text)
    until = cells.pop(0) if re.fullmatch(r"\d\d:\d\d", cells[0]) else None
    assert until is None or minute(until) > minute(time), text
    machine = cells.pop(0) if cells[0] in machines else None
    amount, source, target, *notes = cells
    return Line(minute(time), minute(until or time), machine, number(amount), source, target, notes)


def check_timing(day, lines):
    """Returns how many of the baths' transfers had to wait for a tank."""
    tanks, baths, machines = ({it["name"]: it for it in day.get(kind, [])} for kind in ("tanks", "baths", "machines"))
    busy = collections.defaultdict(set)  # the minutes that each tank and machine spends pumping
    free_at, emptied_into = {}, collections.defaultdict(list)
    moment, waits = (), 0

    for index, line in enumerate(lines):
        tank = tanks.get(line.source) or tanks.get(line.target) or {}
        assert line.until - line.at == (math.ceil(line.liters / tank["flow"]) if "flow" in tank else 0), line
        equipment = [name for name in (tank.get("name"), line.machine) if name]
        for name in equipment:
            assert line.at >= free_at.get(name, 0), f"{name} is in two transfers at once: {line}"

        is_fill = line.target in baths
        bath = baths.get(line.target if is_fill else line.source)
        assert line.machine == (bath or {}).get("machine"), line
        if bath:
            machine = machines.get(line.machine, NO_MACHINE)
            due = minute(bath["start" if is_fill else "end"])
            assert due <= line.at and line.until <= due + machine["fill_minutes" if is_fill else "empty_minutes"], line
            assert not tank or tank["name"] in machine.get("draws_from" if is_fill else "saves_to", tanks), line

            # It begins as soon as its tank and machine are free.
            waited = set(range(max(due, free_at.get(line.machine, 0)), line.at))
            assert waited <= busy[tank.get("name")], f"this could have begun sooner: {line}"
            waits += bool(waited)

            if not is_fill:
                assert "drain" not in emptied_into[bath["name"]], f"a bath is drained last: {line}"
                emptied_into[bath["name"]].append(line.target)
        else:
            # A tank is drained for the save that comes next.
            save = next(later for later in lines[index + 1:] if line.source in (later.source, later.target))
            assert save.at == line.until, line
            bath = baths[save.source]
            due = minute(bath["end"])

        # Within a minute, lines follow the starts and ends that they serve, and ends come first.
        assert (line.at, due, is_fill, day["baths"].index(bath)) >= moment, line
        moment = (line.at, due, is_fill, day["baths"].index(bath))

        for name in equipment:
            free_at[name] = line.until
            busy[name].update(range(line.at, line.until))

    return waits


def check_sheet(name, sheet, report):
    """A sheet has exactly the whole plan's lines for its machine or tank."""
    title, heading, *lines = sheet.splitlines()
    _, whole_heading, *whole = report.split("\n\n")[0].splitlines()
    assert title.replace(LEFT_TO_RIGHT_MARK, "") == f"TRANSFERS FOR {name}, IN ORDER", title
    check_directions(title, [name])
    assert cells_of(heading) == cells_of(whole_heading), heading
    assert list(map(cells_of, lines)) == [cells for cells in map(cells_of, whole) if name in cells], sheet


def lines_of(day, report):
    machines = {machine["name"] for machine in day.get("machines", [])}
    return [read_line(text, machines) for text in report.split("\n\n")[0].splitlines()[2:]]


def unrounded(quality):
    return quality


def rounded_up(quality):
    return {m: Fraction(math.ceil(quality[m] * 1000), 1000) for m in MEASURES}


def shortened(level):
    return Fraction(math.floor(level * 10), 10) if level > 10 else level


def limits_of(bath, fresh):
    max_temp = bath.get("max_temp", max(bath.get("heat_to", 100), fresh["temp"]))
    return {"color": bath["max_color"], "salt": bath["max_salt"], "temp": max_temp}


def is_within(quality, limits):
    return all(quality[m] <= limits[m] for m in MEASURES)


class Vessel:
    def __init__(self, water=None):
        self.liters = water["liters"] if water else 0
        self.quality = {m: Fraction(water[m] if water else 0) for m in MEASURES}

    def add(self, liters, quality):
        total = self.liters + liters
        self.quality = {m: (self.quality[m] * self.liters + quality[m] * liters) / total for m in MEASURES}
        self.liters = total


class Mill:
    """The mill after a day's instructions. `rounding` is applied to each finished mixture."""

    def __init__(self, day, lines, rounding):
        self.fresh, self.rounding = day["fresh"], rounding
        self.baths = {bath["name"]: bath for bath in day["baths"]}
        self.capacities = {tank["name"]: tank["capacity"] for tank in day["tanks"]}
        self.steps = {tank["name"]: tank["step"] for tank in day["tanks"] if "step" in tank}
        self.tanks = {tank["name"]: Vessel(tank.get("holds")) for tank in day["tanks"]}
        self.fills = {name: Vessel() for name in self.baths}
        self.released = dict.fromkeys(self.baths, 0)
        self.shown = {}
        self.pours = {name: [] for name in self.baths}  # the water of each, and what the bath then holds
        self.opening = self.stored()
        self.fresh_in = self.drained = 0

        for line in lines:
            self.carry_out(line)

        for name, bath in self.baths.items():
            fill, limits = self.fills[name], limits_of(bath, self.fresh)
            assert fill.liters == bath["liters"] and self.released[name] == bath["leaves"]["liters"], name
            assert is_within(fill.quality, limits), name

    def stored(self):
        return sum(tank.liters for tank in self.tanks.values())

    def carry_out(self, line):
        liters, source, target, notes = line.liters, line.source, line.target, list(line.notes)
        assert liters > 0, line

        if source == "fresh water":
            assert target in self.baths and self.fills[target].liters == 0, line
            self.fresh_in += liters
            quality = self.fresh
        elif source in self.tanks:
            assert target not in self.tanks, line
            self.tanks[source].liters -= liters
            assert 0 <= self.tanks[source].liters == number(notes.pop(0)), line
            if source in self.steps and self.tanks[source].liters > 0:
                assert liters % self.steps[source] == 0, f"the meter can't show this: {line}"
                assert self.tanks[source].liters >= self.steps[source], f"this leaves dregs: {line}"
            quality = self.tanks[source].quality
        else:
            bath, fill = self.baths[source], self.fills[source]
            assert target not in self.baths, line
            assert fill.liters == bath["liters"], line
            self.released[source] += liters
            quality = {m: bath["leaves"][m] + max(fill.quality[m] - self.fresh[m], 0) for m in ("color", "salt")}
            cooling = max(max(self.fresh["temp"], bath.get("heat_to", 0)) - bath["leaves"]["temp"], 0)
            quality["temp"] = max(bath["leaves"]["temp"], fill.quality["temp"] - cooling)

        if target == "drain":
            self.drained += liters
        elif target in self.tanks:
            assert target not in self.steps or liters % self.steps[target] == 0, f"the meter can't show this: {line}"
            tank = self.tanks[target]
            tank.add(liters, quality)
            tank.quality = self.rounding(tank.quality)
            assert self.capacities[target] >= tank.liters == number(notes.pop(0)), line
        else:
            bath, fill = self.baths[target], self.fills[target]
            fill.add(liters, quality)
            self.pours[target].append((quality, fill.quality))
            if fill.liters == bath["liters"]:
                fill.quality = self.rounding(fill.quality)
                self.shown[target] = {m: number(notes.pop(0)) for m in MEASURES}

        assert not notes, line

    def heating(self, temp_of):
        """In kWh, to the nearest tenth."""
        liter_degrees = sum(
            bath["liters"] * max(bath.get("heat_to", 0) - temp_of(name), 0) for name, bath in self.baths.items()
        )
        return Fraction(math.floor(liter_degrees * KWH_PER_LITER_DEGREE * 10 + Fraction(1, 2)), 10)


def check_saving(row, usual, planned):
    """Returns the percentage that was saved."""
    *figures, share = row.split()[-4:]
    assert [number(figure) for figure in figures] == [usual, planned, usual - planned], row
    if usual == 0:
        assert share == "-", row
        return 0
    assert abs(number(share) - Fraction(100 * (usual - planned), usual)) <= Fraction(1, 20), row
    return number(share)


def check_directions(line, names):
    """A display may turn around anything between two left-to-right characters, if right-to-left ones
    are among it, and the whole line if those come first. That must never be more than a name."""
    kinds = "".join({"L": "L", "R": "R", "AL": "R", "AN": "R"}.get(unicodedata.bidirectional(c), " ") for c in line)
    assert not kinds.lstrip().startswith("R"), f"this line would be shown backward: {line}"
    for stretch in re.finditer("[^L]+", kinds):
        if "R" in stretch[0]:
            turned = line[stretch.start():stretch.end()].strip()
            assert any(turned in name for name in names), f"these columns would be shown backward: {turned}"


def leftovers(report):
    """Returns each tank's `holds` for tomorrow's file, by its name."""
    holds = {}
    for line in report.replace(LEFT_TO_RIGHT_MARK, "").split("\n\n")[2].splitlines()[2:]:
        name, *figures = re.fullmatch(r"(.+) is left with (\S+) L: color (\S+), salt (\S+), (\S+) °C", line).groups()
        assert name not in holds, line
        holds[name] = dict(zip(("liters", *MEASURES), map(number, figures)))
    return holds


def replay(source, report):
    """Checks all that's printed, and returns the percentages of fresh water and of heating saved."""
    day = json.loads(source, parse_float=Fraction)
    names = [place["name"] for place in day["tanks"] + day["baths"] + day.get("machines", [])]
    for line in report.splitlines():
        check_directions(line, names)

    _, savings, balance = (part.splitlines() for part in report.split("\n\n"))
    lines = lines_of(day, report)
    check_timing(day, lines)
    exact, mill = (Mill(day, lines, rounding) for rounding in (unrounded, rounded_up))

    # Rounding never hides anything, and adds less than a hundredth of a unit.
    real_vessels = exact.fills | exact.tanks
    for name, vessel in (mill.fills | mill.tanks).items():
        assert all(0 <= vessel.quality[m] - real_vessels[name].quality[m] < 0.01 for m in MEASURES), name

    for name, fill in mill.fills.items():
        assert mill.shown[name] == {m: shortened(fill.quality[m]) for m in MEASURES}, name

    # A bath is within its limits after every line.
    for name, pours in mill.pours.items():
        limits = limits_of(mill.baths[name], mill.fresh)
        beyond = [not is_within(water, limits) for water, _ in pours]
        assert beyond == sorted(beyond), f"{name} should draw first on what it could take neat"
        assert all(is_within(held, limits) for _, held in pours), f"{name} is beyond its limits partway"

    demand = sum(bath["liters"] for bath in day["baths"])
    totals = [mill.drained, demand - sum(mill.released.values()), mill.stored()]
    assert mill.fresh_in + mill.opening == sum(totals)
    printed = [number(figure) for figure in re.findall(r"[\d,]+", balance[1])]
    assert printed == [mill.fresh_in] + ([mill.opening] if mill.opening else []) + totals, balance[1]

    left = {name: {"liters": tank.liters, **tank.quality} for name, tank in mill.tanks.items() if tank.liters}
    assert leftovers(report) == left, balance[2:]

    usual_kwh = mill.heating(lambda _: mill.fresh["temp"])
    planned_kwh = mill.heating(lambda name: mill.fills[name].quality["temp"])
    water_row, heating_row = savings[2:]
    return check_saving(water_row, demand, mill.fresh_in), check_saving(heating_row, usual_kwh, planned_kwh)


if __name__ == "__main__":
    with open(sys.argv[1], encoding="utf-8") as day_file, open(sys.argv[2], encoding="utf-8") as report_file:
        print(*map(int, replay(day_file.read(), report_file.read())))
