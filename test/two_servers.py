#!/usr/bin/env python3
# Carries out and undoes a run of STEPS steps on two copies of the built server, which share a
# database, and kills one of them partway through.
import os

from samples import UNHEALTHY, layers
from server import PORTS, Client, servers, wait_until

STEPS = int(os.environ.get("STEPS", 160))


def check_rollback(steps, run):
    events = ann.events(run)
    completed = []
    needs = {each["name"]: set(each["needs"]) for each in steps}
    for event in events:
        if event["kind"] == "action_began":
            assert needs[event["step"]] <= set(completed), event
        if event["kind"] == "action_succeeded":
            completed.append(event["step"])
    undone = [event["step"] for event in events if event["kind"] == "compensation_succeeded"]
    assert len(completed) == STEPS - 1 and undone == completed[::-1]
    assert ann.host_state()["restarts"] == {prefix + name: 1 for name in completed for prefix in ["", "undo-"]}


with servers(2) as (_, second):
    root = Client("root")
    ann = root.add_engineer("ann")
    ann.set_up_host(UNHEALTHY)
    steps = layers(STEPS)
    run = ann.start_run(steps, PORTS[1])

    wait_until(lambda: ann.shown(run)["steps"][100]["status"] == "completed", "the third layer begins")
    second.kill()
    ann.wait_for(run, "awaiting_approval")
    root.approve(run, "check")
    ann.wait_for(run, "rolled_back")
    check_rollback(steps, run)
