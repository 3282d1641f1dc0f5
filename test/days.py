#!/usr/bin/env python3
"""Plans whole days with the built program, and replays what it prints in exact fractions."""
import json
import os
import subprocess
import sys
from pathlib import Path

sys.dont_write_bytecode = True
from helpers import check_savings
from make_day import make_day


def example(name):
    return json.loads((Path(__file__).parent.parent / "examples" / name).read_text(encoding="utf-8"))


check_savings("morning.json", example("morning.json"), water=40, heat=29)
check_savings("two_jets.json", example("two_jets.json"), water=33, heat=10)

one_machine = make_day(machines=1, tanks=2, seed=1)
plan = check_savings("one machine", one_machine, water=44, heat=28)

# The same day always gets the same plan, from a file as from standard input.
Path("day.json").write_text(json.dumps(one_machine))
command = [os.environ["PROGRAM"], "day.json"]
assert subprocess.check_output(command, encoding="utf-8") == plan.report

# A plan that couldn't be written is a failure.
if Path("/dev/full").is_char_device():
    with open("/dev/full", "w") as full:
        assert subprocess.run(command, stdout=full, stderr=subprocess.DEVNULL).returncode == 3

# A planner that ignores heat saves more water on this day, but only 33% of the heat.
check_savings("twelve machines", make_day(machines=12, tanks=4, seed=3), water=52, heat=34)

# Six jets share three pumps of 800 liters a minute. With slower ones, there's less to save.
check_savings("six jets", make_day(machines=6, tanks=3, seed=1, flow=800), water=54, heat=36)
check_savings("slow pumps", make_day(machines=6, tanks=4, seed=5, flow=300), water=41, heat=30)

# Steps of 50 liters cost little. With none, these days save 55% of the water.
in_steps = make_day(machines=6, tanks=3, seed=1, flow=800, step=50)
check_savings("six jets in steps", in_steps, water=53, heat=35)
check_savings("steps without pumps", make_day(machines=6, tanks=3, seed=1, step=50), water=53, heat=35)

# Two more tanks make no difference, if they can only be run dry and no bath can take all they hold.
idle = {"capacity": 6000, "step": 10000, "holds": {"liters": 6000, "color": 4, "salt": 480, "temp": 60}}
tanks = [{"name": "A", **idle}, {"name": "B", **idle}, *in_steps["tanks"]]
check_savings("idle tanks", {**in_steps, "tanks": tanks}, water=53, heat=35)
