#!/usr/bin/env python3
# Reruns a run of 500 steps, with every gate approved, on two copies of the built server that share
# a database.
from concurrent.futures import ThreadPoolExecutor

from samples import CHECK_HEALTH, LONG_NAMES, UNHEALTHY, WEEK_MS, step
from server import PORTS, Client, servers


def gate(name):
    """Each has a role of its own, and needs the first, which gives up."""
    needs = [] if name == LONG_NAMES[0] else LONG_NAMES[:1]
    return step(name, CHECK_HEALTH, needs, host=name, is_gated=True, gate_timeout_ms=WEEK_MS, max_attempts=1)


def give_up_once_approved():
    run = ann.start_run([gate(name) for name in LONG_NAMES])
    for name in reversed(LONG_NAMES):
        root.approve(run, name)
    ann.wait_for(run, "rolled_back")
    return run


def race_to_rerun(run, caller):
    before = ann.shown(run), ann.events(run)
    with ThreadPoolExecutor(10) as pool:
        replies = list(pool.map(lambda i: caller.call("POST", f"/runs/{run}/rerun", port=PORTS[i % 2]), range(10)))
    assert sorted(body.get("code", "ok") for _, body in replies) == ["already_rerun"] * 9 + ["ok"], replies
    [rerun] = [body["id"] for status, body in replies if status == 201]
    assert ann.shown(rerun)["rerun_of"] == run and (ann.shown(run), ann.events(run)) == before
    return rerun


with servers(2):
    root = Client("root")
    ann = root.add_engineer("ann")
    ann.set_up_host(UNHEALTHY)

    second = race_to_rerun(give_up_once_approved(), ann)
    ann.wait_for(second, "rolled_back")
    carried = [(event["kind"], event["step"], event["engineer"]) for event in ann.events(second)[1:501]]
    assert carried == [("approval_carried", each["name"], "root") for each in ann.shown(second)["steps"]]

    third = race_to_rerun(second, root)
    assert ann.shown(third)["status"] == "awaiting_approval" and len(ann.events(third)) == 1
    assert len(ann.expect(200, "GET", "/runs")["items"]) == 3
