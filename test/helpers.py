"""What the scripts share: ways to write a day, and to plan it with the built program in $PROGRAM."""
import json
import os
import subprocess

import replay

FRESH = {"color": 1, "salt": 400, "temp": 25}
DYE = {"color": 3000, "salt": 45000, "temp": 30}


def clock(minute):
    return f"{minute // 60:02}:{minute % 60:02}"


def bath(name, hour, liters, leaves=DYE, tolerates=FRESH, minutes=20):
    """Leaves all its water. Its limits are the color and the salt of the water that it `tolerates`."""
    start = round(60 * hour)
    return {
        "name": name, "start": clock(start), "end": clock(start + minutes), "liters": liters,
        "max_color": tolerates["color"], "max_salt": tolerates["salt"], "leaves": {"liters": liters, **leaves},
    }


def run(day, *options):
    """Returns what the program prints for a day. It has to succeed, with no complaint."""
    source = json.dumps(day)
    done = subprocess.run([os.environ["PROGRAM"], *options, "-"], input=source, capture_output=True, encoding="utf-8")
    assert (done.returncode, done.stderr) == (0, ""), f"exit code {done.returncode} for {source}\n{done.stderr}"
    return done.stdout


class Plan:
    """A day's report, once it has been replayed, and what it saves."""

    def __init__(self, day):
        source, self.report = json.dumps(day), run(day)
        try:
            self.water_percent, self.heat_percent = replay.replay(source, self.report)
        except Exception:
            print(source, self.report, sep="\n")
            raise

        water_row = self.report.split("\n\n")[1].splitlines()[2]
        self.liters_saved = replay.number(water_row.split()[-2])


def check_savings(name, day, water, heat):
    """Returns the day's plan, which has to save at least these percentages of fresh water and of heating."""
    plan = Plan(day)
    print(f"{name}: saved {int(plan.water_percent)}% of the water and {int(plan.heat_percent)}% of the heat")
    assert plan.water_percent >= water and plan.heat_percent >= heat, f"{name} should save {water}% and {heat}%"
    return plan
