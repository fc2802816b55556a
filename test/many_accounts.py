#!/usr/bin/env python3
# Two copies of the built server take turns to add three full pages of accounts with the longest
# names. The admin then finds the last one by name, and shuts them out.
from server import PASSWORD, PORT, call, log_in, start

PORTS = [PORT, PORT + 1]

# Each has 64 bytes, and they're added in the reverse of their alphabetical order.
NAMES = [f"{i:03} " + 'é"\\' * 15 for i in range(299, 0, -1)]


def pages(token):
    """Asks the copies in turn, so that each is given the other's `next`."""
    found, query = [], ""
    while True:
        status, page = call("GET", f"/engineers{query}", token=token, port=PORTS[len(found) % 2])
        assert status == 200, page
        found.append(page["items"])
        if "next" not in page:
            return found
        query = f"?after={page['next']}"


servers = []
try:
    for port in PORTS:
        servers.append(start(port))
    root = log_in("root")
    [expected] = pages(root)
    for i, name in enumerate(NAMES):
        status, added = call("POST", "/engineers", {"name": name, "password": PASSWORD}, root, PORTS[i % 2])
        assert status == 201, added
        expected.append({field: added[field] for field in ["id", "name", "role", "disabled"]})

    listed = pages(root)
    assert listed == [expected[:100], expected[100:200], expected[200:]]

    leaver = log_in(NAMES[-1])
    assert all(call("GET", "/runs", token=leaver, port=port)[0] == 200 for port in PORTS)
    [found] = [each for page in listed for each in page if each["name"] == NAMES[-1]]
    assert call("POST", f"/engineers/{found['id']}/disable", token=root)[0] == 204
    assert all(call("GET", "/runs", token=leaver, port=port)[0] == 401 for port in PORTS)
    assert pages(root)[-1][-1] == {**found, "disabled": True}
finally:
    for server in servers:
        server.kill()
        server.wait()
