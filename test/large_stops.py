#!/usr/bin/env python3
# Stops runs of 500 steps in each way, on two copies of the built server that share a database.
from concurrent.futures import ThreadPoolExecutor

from samples import LONG_NAMES, WEEK_MS, restart, step
from server import PORTS, Client, servers, time_of, wait_until

REASON = "🔥" * 500


def gate(name, timeout_ms):
    return step(name, restart(name), is_gated=True, gate_timeout_ms=timeout_ms)


def check_race():
    run = ann.start_run([gate(name, WEEK_MS) for name in LONG_NAMES])
    assert all("expires_at" in each for each in ann.shown(run)["steps"])
    paths = [f"/runs/{run}/abort"] * 4 + [f"/runs/{run}/steps/{name}/refuse" for name in LONG_NAMES[-4:]]
    with ThreadPoolExecutor(len(paths)) as pool:
        replies = pool.map(lambda i: root.call("POST", paths[i], {"reason": REASON}, PORTS[i % 2]), range(len(paths)))
    assert sorted(body["code"] if body else "ok" for _, body in replies) == ["ok"] + ["stopped"] * 7
    _, stop, ending = ann.events(run)
    assert ann.shown(run)["cause"] == stop and stop["reason"] == REASON and ending["kind"] == "run_rolled_back"


def check_busy_expiry():
    """The expiry's job is behind those of 499 steps, and mustn't wait for them."""
    run = ann.start_run([step(name, restart(name)) for name in LONG_NAMES[1:]] + [gate(LONG_NAMES[0], 500)])
    wait_until(lambda: "cause" in ann.shown(run), "the gate expires")
    cause, started = ann.shown(run)["cause"], ann.events(run)[0]
    took = (time_of(cause) - time_of(started)).total_seconds()
    assert cause["kind"] == "gate_expired" and 0.5 <= took < 5, (cause, took)

    ann.wait_for(run, "rolled_back")
    assert all(event["id"] < cause["id"] for event in ann.events(run) if event["kind"] == "action_began")


with servers(2):
    root = Client("root")
    ann = root.add_engineer("ann")
    ann.set_up_host({})
    check_race()
    check_busy_expiry()
