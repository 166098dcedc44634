#!/usr/bin/env python3
"""Runs README.md's example on the built program, $PROGRAM, and compares each report that it shows."""
import os
import pathlib
import re
import subprocess

readme = (pathlib.Path(__file__).parent.parent / "README.md").read_text()
steps = re.findall(r"```sh\n(.*?)```\n(?:```text\n(.*?)```)?", readme, re.DOTALL)
assert len(steps) == 4

# This stands in for `stet build`.
os.mkdir("tmp")
os.symlink(os.environ["PROGRAM"], "tmp/main")

for (commands, shown), exit_code in zip(steps, (0, 1, 1, 0)):
    script = commands.replace("stet build\n", "")
    run = subprocess.run(["sh", "-ec", script], capture_output=True, text=True)
    assert (run.returncode, run.stdout, run.stderr) == (exit_code, shown, ""), run
