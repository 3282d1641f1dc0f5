#!/usr/bin/env python3
"""Checks that README.md shows its day as it is, and that its commands print what it says they do."""
import os
import re
import shlex
import subprocess
from pathlib import Path

project = Path(__file__).parent.parent
readme = (project / "README.md").read_text(encoding="utf-8")

day = (project / "examples/small_day.json").read_text(encoding="utf-8")
assert f"```json\n{day}```" in readme, "README.md doesn't show examples/small_day.json as it is"

examples = re.findall(r"^    \./rinse ([^\n]+)\n\n```\n(.*?)```", readme, re.MULTILINE | re.DOTALL)
assert len(examples) == readme.count("./rinse ") > 0
for arguments, shown in examples:
    printed = subprocess.check_output([os.environ["PROGRAM"], *shlex.split(arguments)], cwd=project, encoding="utf-8")
    assert printed == shown, f"rinse {arguments} now prints:\n{printed}"
