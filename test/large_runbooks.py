#!/usr/bin/env python3
# Saves the largest runbook, and tries some that are as large but can't be saved.
import json

from samples import LONG_NAMES, MAX_STEPS, counted, layers, restart, step
from server import Client, servers

MAX_BODY = 256 * 1024

with servers(1):
    ann = Client("root").add_engineer("ann")

    largest = layers(MAX_STEPS)
    assert 0.9 * MAX_BODY < len(json.dumps(largest)) <= MAX_BODY
    saved = ann.save_runbook(largest)["id"]
    assert len(ann.expect(200, "GET", f"/runbooks/{saved}")["steps"]) == MAX_STEPS

    ring = [counted(f"{i:059}", [f"{(i + 1) % MAX_STEPS:059}"]) for i in range(MAX_STEPS)]
    assert ann.save_runbook(ring, 422)["names"] == [each["name"] for each in ring]

    stray_timeouts = [step(name, restart(name), gate_timeout_ms=1) for name in LONG_NAMES]
    assert ann.save_runbook(stray_timeouts, 422)["names"] == LONG_NAMES

    ann.save_runbook([counted(f"s{i}") for i in range(MAX_STEPS + 1)], 400)
