#!/usr/bin/env python3
# A rollback waits for a host to be mended, while other runs leave 50 MB of settings on that host.
from samples import CHECK_HEALTH, step
from server import Client, servers

SETTINGS = {f"s{i}": f"{i:010}" * 25_000 for i in range(200)}

with servers(1):
    root = Client("root")
    root.set_up_host({"faults": [{"action": "check_health"}, {"action": "undrain"}]})

    drain = step("drain", {"type": "drain"}, compensation={"type": "undrain"})
    stuck = root.start_run([drain, step("check", CHECK_HEALTH, ["drain"], max_attempts=1)])
    root.wait_for(stuck, "rolling_back")

    runs = [
        root.start_run([step("set", {"type": "set", "setting": name, "value": value})])
        for name, value in SETTINGS.items()
    ]
    for run in runs:
        root.wait_for(run, "succeeded")

    root.set_up_host({})
    root.wait_for(stuck, "rolled_back")
    assert root.host_state() == {"is_drained": False, "settings": SETTINGS, "restarts": {}}
