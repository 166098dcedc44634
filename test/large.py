#!/usr/bin/env python3
"""Runs the built program, $PROGRAM, on a large plant, and checks the address of every device.

Usage: large.py [NETWORKS [DEVICES_IN_EACH]]
"""
import json
import os
import subprocess
import sys

network_count = int(sys.argv[1]) if len(sys.argv) > 1 else 8
device_count = int(sys.argv[2]) if len(sys.argv) > 2 else 250


def network(number):
    """A switch with chains of drives. Network 0 has one long chain, and later ones have more."""
    chain_count = 1 + 6 * number
    drawn, real = [], []
    for at in range(device_count):
        name = f"{number}-{at}"
        kind = "drive" if at else "switch"
        drawn.append({"name": name, "type": kind, "address": f"10.{number}.{at // 250}.{at % 250 + 1}"})
        real.append({"serial": f"SN{name}", "type": kind, "ports": 2 if at else chain_count + 1})
        if at:
            parent, port = (0, at + 1) if at <= chain_count else (at - chain_count, 2)
            drawn[at]["on"] = {"device": f"{number}-{parent}", "port": port}
            real[at]["on"] = {"device": f"SN{number}-{parent}", "port": port}
    return {"name": str(number), "devices": drawn}, {"name": str(number), "devices": real}


drawing, plant = zip(*map(network, range(network_count)))
os.mkdir("job")
for file, networks in (("drawing", drawing), ("plant", plant)):
    with open(f"job/{file}.json", "w") as out:
        json.dump({"networks": networks}, out)

total = network_count * device_count
for options, summary in (
    (["--look"], f"\n{total} devices drawn: {total} ready"),
    (["--look", "--network", "0"], f"drawn: {device_count} ready"),
    ([], f"{total} assigned now"),
    (["--network", "0"], f"now, {device_count} already configured"),
    ([], f"{total} already configured"),
):
    run = subprocess.run([os.environ["PROGRAM"], *options, "job"], capture_output=True, text=True)
    assert run.returncode == 0 and summary in run.stdout, run.stdout[-500:] + run.stderr

with open("job/plant.json") as saved:
    devices = [device for each in json.load(saved)["networks"] for device in each["devices"]]
wanted = {"SN" + device["name"]: device["address"] for each in drawing for device in each["devices"]}
assert {device["serial"]: device["address"] for device in devices} == wanted
assert not any(device["closed"] for device in devices)
