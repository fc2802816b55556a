#!/usr/bin/env python3
# A rollback waits for a host to be mended, while other runs leave 50 MB of settings on that host.
from server import PORT, call, log_in, start, wait_until

SETTINGS = {f"s{i}": f"{i:010}" * 25_000 for i in range(200)}


def start_run(steps, token):
    """Returns the run's path."""
    runbook = {"title": "Large host", "steps": [{**each, "host": "web"} for each in steps]}
    runbook_id = call("POST", "/runbooks", runbook, token)[1]["id"]
    new_run = {"runbook_id": runbook_id, "hosts": {"web": "web-1"}}
    return f"/runs/{call('POST', '/runs', new_run, token)[1]['id']}"


def wait_for(run, status, token):
    wait_until(lambda: call("GET", run, token=token)[1]["status"] == status, f"{run} is {status}")


server = start(PORT)
try:
    root = log_in("root")
    broken = {"faults": [{"action": "check_health"}, {"action": "undrain"}]}
    assert call("PUT", "/hosts/web-1", broken, root)[0] == 204

    drain = {"name": "drain", "action": {"type": "drain"}, "compensation": {"type": "undrain"}}
    check = {"name": "check", "action": {"type": "check_health"}, "needs": ["drain"], "max_attempts": 1}
    stuck = start_run([drain, check], root)
    wait_for(stuck, "rolling_back", root)

    runs = [
        start_run([{"name": "set", "action": {"type": "set", "setting": name, "value": value}}], root)
        for name, value in SETTINGS.items()
    ]
    for run in runs:
        wait_for(run, "succeeded", root)

    mended = call("PUT", "/hosts/web-1", {}, root)
    assert mended[0] == 204, mended
    wait_for(stuck, "rolled_back", root)
    state = call("GET", "/hosts/web-1", token=root)[1]["state"]
    assert state == {"is_drained": False, "settings": SETTINGS, "restarts": {}}
finally:
    server.kill()
    server.wait()
