#!/usr/bin/env python3
# Saves the largest runbooks. Then it runs one of STEPS steps on two copies of the built server,
# which share a database, and kills one of them partway through.
import json
import os

from server import PASSWORD, PORT, call, log_in, start, wait_until

PORTS = [PORT, PORT + 1]
STEPS = int(os.environ.get("STEPS", 160))
MAX_STEPS = 500
MAX_BODY = 256 * 1024


def step(name, needs):
    return {
        "name": name,
        "host": "web",
        "action": {"type": "restart", "process": name},
        "compensation": {"type": "restart", "process": f"undo-{name}"},
        "needs": needs,
    }


def layered_runbook(size):
    """Layers of 50 steps, each of which needs all of the layer before. The last step gives up."""
    names = [f"s{i}" for i in range(size - 1)]
    steps = [step(name, names[max(i // 50 - 1, 0) * 50 : i // 50 * 50]) for i, name in enumerate(names)]
    check = {"name": "check", "host": "web", "action": {"type": "check_health"}, "needs": names}
    return {"title": "Layers", "steps": steps + [{**check, "is_gated": True, "max_attempts": 1}]}


def all_events(run, token):
    page = call("GET", f"{run}/events", token=token)[1]
    events = page["items"]
    while page.get("next"):
        page = call("GET", f"{run}/events?after={page['next']}", token=token)[1]
        events += page["items"]
    return events


def check_limits(token):
    largest = layered_runbook(MAX_STEPS)
    assert 0.9 * MAX_BODY < len(json.dumps(largest)) <= MAX_BODY
    saved = call("POST", "/runbooks", largest, token)[1]["id"]
    assert len(call("GET", f"/runbooks/{saved}", token=token)[1]["steps"]) == MAX_STEPS
    ring = [step(f"{i:059}", [f"{(i + 1) % MAX_STEPS:059}"]) for i in range(MAX_STEPS)]
    status, error = call("POST", "/runbooks", {"title": "Ring", "steps": ring}, token)
    assert status == 422 and error["names"] == [each["name"] for each in ring], error
    too_many = [step(f"s{i}", []) for i in range(MAX_STEPS + 1)]
    assert call("POST", "/runbooks", {"title": "Too many", "steps": too_many}, token)[0] == 400


def check_rollback(runbook, run, token):
    events = all_events(run, token)
    completed = []
    needs = {each["name"]: set(each["needs"]) for each in runbook["steps"]}
    for event in events:
        if event["kind"] == "action_began":
            assert needs[event["step"]] <= set(completed), event
        if event["kind"] == "action_succeeded":
            completed.append(event["step"])
    undone = [event["step"] for event in events if event["kind"] == "compensation_succeeded"]
    assert len(completed) == STEPS - 1 and undone == completed[::-1]
    restarts = call("GET", "/hosts/web-1", token=token)[1]["state"]["restarts"]
    assert restarts == {prefix + name: 1 for name in completed for prefix in ["", "undo-"]}


servers = []
try:
    for port in PORTS:
        servers.append(start(port))
    root = log_in("root")
    assert call("POST", "/engineers", {"name": "ann", "password": PASSWORD}, root)[0] == 201
    ann = log_in("ann")
    check_limits(ann)

    runbook = layered_runbook(STEPS)
    assert call("PUT", "/hosts/web-1", {"faults": [{"action": "check_health"}]}, ann)[0] == 204
    runbook_id = call("POST", "/runbooks", runbook, ann)[1]["id"]
    new_run = {"runbook_id": runbook_id, "hosts": {"web": "web-1"}}
    run = f"/runs/{call('POST', '/runs', new_run, ann, PORTS[1])[1]['id']}"

    def shown():
        return call("GET", run, token=ann)[1]

    wait_until(lambda: shown()["steps"][100]["status"] == "completed", "the third layer begins")
    servers[1].kill()
    wait_until(lambda: shown()["status"] == "awaiting_approval", "the run reaches its gate")
    assert call("POST", f"{run}/steps/check/approve", token=root)[0] == 204
    wait_until(lambda: shown()["status"] == "rolled_back", "the run is rolled back")
    check_rollback(runbook, run, ann)
finally:
    for server in servers:
        server.kill()
        server.wait()
