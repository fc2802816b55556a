# Steps, runbooks and hosts' behaviors, for the scripts in this folder.

MAX_STEPS = 500

# As many names as a runbook may have steps, each of the longest size.
LONG_NAMES = [f"{i:064}" for i in range(MAX_STEPS)]

WEEK_MS = 604_800_000

CHECK_HEALTH = {"type": "check_health"}
UNHEALTHY = {"faults": [{"action": "check_health"}]}


def restart(process):
    return {"type": "restart", "process": process}


def step(name, action, needs=(), **more):
    return {"name": name, "host": "web", "action": action, "needs": list(needs), **more}


def counted(name, needs=()):
    """A host counts restarts, so this shows an action or a compensation that took effect twice."""
    return step(name, restart(name), needs, compensation=restart(f"undo-{name}"))


def layers(size):
    """Layers of 50 steps, each of which needs all of the layer before. The last is a gated check."""
    names = [f"s{i}" for i in range(size - 1)]
    steps = [counted(name, names[max(i // 50 - 1, 0) * 50 : i // 50 * 50]) for i, name in enumerate(names)]
    return steps + [step("check", CHECK_HEALTH, names, is_gated=True, max_attempts=1)]
