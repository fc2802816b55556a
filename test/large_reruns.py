#!/usr/bin/env python3
# Reruns a run of 500 steps, with every gate approved, on two copies of the built server that share
# a database.
from concurrent.futures import ThreadPoolExecutor

from server import PASSWORD, PORT, call, log_in, start, wait_until

PORTS = [PORT, PORT + 1]
NAMES = [f"{i:064}" for i in range(500)]


def step(name):
    """Each has a role of its own, and needs the first, which gives up."""
    return {
        "name": name,
        "host": name,
        "action": {"type": "check_health"},
        "needs": [] if name == NAMES[0] else NAMES[:1],
        "is_gated": True,
        "gate_timeout_ms": 604_800_000,
        "max_attempts": 1,
    }


def shown(run):
    return call("GET", f"/runs/{run}", token=ann)[1]


def events(run):
    return call("GET", f"/runs/{run}/events", token=ann)[1]["items"]


def give_up_once_approved():
    runbook_id = call("POST", "/runbooks", {"title": "Gates", "steps": [step(name) for name in NAMES]}, ann)[1]["id"]
    new_run = {"runbook_id": runbook_id, "hosts": {name: "web-1" for name in NAMES}}
    run = call("POST", "/runs", new_run, ann)[1]["id"]
    for name in reversed(NAMES):
        assert call("POST", f"/runs/{run}/steps/{name}/approve", token=root)[0] == 204
    wait_until(lambda: shown(run)["status"] == "rolled_back", "the run is rolled back")
    return run


def race_to_rerun(run, token):
    before = shown(run), events(run)
    with ThreadPoolExecutor(10) as pool:
        replies = list(pool.map(lambda i: call("POST", f"/runs/{run}/rerun", None, token, PORTS[i % 2]), range(10)))
    assert sorted(body.get("code", "ok") for _, body in replies) == ["already_rerun"] * 9 + ["ok"], replies
    [rerun] = [body["id"] for status, body in replies if status == 201]
    assert shown(rerun)["rerun_of"] == run and (shown(run), events(run)) == before
    return rerun


def check_reruns():
    second = race_to_rerun(give_up_once_approved(), ann)
    wait_until(lambda: shown(second)["status"] == "rolled_back", "the rerun is rolled back")
    carried = [(event["kind"], event["step"], event["engineer"]) for event in events(second)[1:501]]
    assert carried == [("approval_carried", each["name"], "root") for each in shown(second)["steps"]]

    third = race_to_rerun(second, root)
    assert shown(third)["status"] == "awaiting_approval" and len(events(third)) == 1
    assert len(call("GET", "/runs", token=ann)[1]["items"]) == 3


servers = []
try:
    for port in PORTS:
        servers.append(start(port))
    root = log_in("root")
    assert call("POST", "/engineers", {"name": "ann", "password": PASSWORD}, root)[0] == 201
    ann = log_in("ann")
    assert call("PUT", "/hosts/web-1", {"faults": [{"action": "check_health"}]}, ann)[0] == 204
    check_reruns()
finally:
    for server in servers:
        server.kill()
        server.wait()
