#!/usr/bin/env python3
"""Plans 1,661 baths on 60 machines, which takes about 90 seconds. PROGRAM is the built program."""
import sys
import time
from pathlib import Path

sys.dont_write_bytecode = True
sys.path.insert(0, str(Path(__file__).parent.parent / "test"))
from helpers import check_savings
from make_day import make_day

start = time.monotonic()

# A planner that ignores heat only saves 36% of it.
check_savings("sixty machines", make_day(machines=60, tanks=6, seed=5), water=55, heat=37)
print(f"That took {time.monotonic() - start:.0f} s.")
