#!/usr/bin/env python3
# Times delays and waits on the built server. A scene can't do that to 50 ms, since each of its
# trips to the database takes several.
from datetime import timedelta

from samples import CHECK_HEALTH, UNHEALTHY, restart, step
from server import Client, servers, time_of

SLACK_MS = 50


def restarts(count):
    return [step(f"s{i}", restart("api"), [f"s{i - 1}"] if i else []) for i in range(count)]


def play(behavior, steps):
    """Returns the run as it's shown once it has ended, and its record."""
    root.set_up_host(behavior)
    run = root.start_run(steps)
    root.wait_for(run, "succeeded", "rolled_back")
    return root.shown(run), root.events(run)


def lateness(events, first, second, asked_ms):
    """What's wrong with the times from each event of one kind to the next of another, if anything."""
    pairs = [(a, b) for a, b in zip(events, events[1:]) if (a["kind"], b["kind"]) == (first, second)]
    took = [(time_of(b) - time_of(a)) / timedelta(milliseconds=1) for a, b in pairs]
    over = [ms - asked for ms, asked in zip(took, asked_ms)]
    assert len(took) == len(asked_ms) and min(over) >= 0, (took, asked_ms)
    return f"{took} ms, for {asked_ms}" if max(over) > SLACK_MS else None


def check_delay(delay_ms):
    _, events = play({"delay_ms": delay_ms}, restarts(12))
    return lateness(events, "action_began", "action_succeeded", [delay_ms] * 12)


def check_waits():
    behavior = {"faults": [{"action": "check_health", "times": 3}]}
    _, events = play(behavior, [step("check", CHECK_HEALTH)])
    return lateness(events, "action_failed", "action_began", [1000, 2000])


def check_give_up_beside_gate():
    check = step("check", CHECK_HEALTH, ["s9"], max_attempts=1)
    gate = step("side", {"type": "drain"}, is_gated=True, gate_timeout_ms=3000)
    run, _ = play({"delay_ms": 10, **UNHEALTHY}, restarts(10) + [check, gate])
    [status] = [each["status"] for each in run["steps"] if each["name"] == "side"]
    ending = run["cause"]["kind"], run["cause"]["step"], status
    return None if ending == ("gave_up", "check", "canceled") else ending


def when_quiet(check, *arguments):
    """The promise is for a server with nothing else to do, and the other scripts load this machine
    for a while. So a run that's late is played again. One that's early fails at once."""
    for _ in range(20):
        problem = check(*arguments)
        if problem is None:
            return
    raise AssertionError(problem)


with servers(1):
    root = Client("root")
    when_quiet(check_delay, 600)
    when_quiet(check_delay, 10)
    when_quiet(check_waits)
    when_quiet(check_give_up_beside_gate)
