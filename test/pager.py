#!/usr/bin/env python3
"""Runs the built program, $PROGRAM, with --verbose into a reader that stops for a while, as a pager does."""
import json
import os
import subprocess
import time

# Long serial numbers make the log overflow the pipe, and delays keep requests on their way meanwhile.
drawing, plant = [], []
for number in range(4):
    drawn, real = [], []
    for at in range(25):
        drawn.append({"name": str(at), "type": "drive", "address": f"10.0.{number}.{at + 1}"})
        real.append({"serial": f"{number}-{at}-".ljust(800, "0"), "type": "drive"})
        if at:
            drawn[at]["on"] = {"device": drawn[at - 1]["name"], "port": 2}
            real[at]["on"] = {"device": real[at - 1]["serial"], "port": 2}
    drawing.append({"name": str(number), "devices": drawn})
    plant.append({"name": str(number), "delay_ms": number, "devices": real})

os.mkdir("job")
for file, networks in (("drawing", drawing), ("plant", plant)):
    with open(f"job/{file}.json", "w") as out:
        json.dump({"networks": networks}, out)

command = [os.environ["PROGRAM"], "--verbose", "job"]
with subprocess.Popen(command, stdout=subprocess.PIPE, stderr=subprocess.PIPE, text=True) as run:
    time.sleep(5)
    report, log = run.communicate(timeout=120)

assert run.returncode == 0, [line for line in report.splitlines() if "stopped" in line]
assert log.count(": assign ") == 100
