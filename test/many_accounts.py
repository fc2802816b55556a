#!/usr/bin/env python3
# Two copies of the built server take turns to add three full pages of accounts with the longest
# names. The admin then finds the last one by name, and shuts them out.
from server import PASSWORD, PORTS, Client, servers

# Each has 64 bytes, and they're added in the reverse of their alphabetical order.
NAMES = [f"{i:03} " + 'é"\\' * 15 for i in range(299, 0, -1)]


def pages():
    """Asks the copies in turn, so that each is given the other's `next`."""
    found, query = [], ""
    while True:
        page = root.expect(200, "GET", f"/engineers{query}", port=PORTS[len(found) % 2])
        found.append(page["items"])
        if "next" not in page:
            return found
        query = f"?after={page['next']}"


with servers(2):
    root = Client("root")
    [expected] = pages()
    for i, name in enumerate(NAMES):
        added = root.expect(201, "POST", "/engineers", {"name": name, "password": PASSWORD}, PORTS[i % 2])
        expected.append({field: added[field] for field in ["id", "name", "role", "disabled"]})

    listed = pages()
    assert listed == [expected[:100], expected[100:200], expected[200:]]

    leaver = Client(NAMES[-1])
    assert all(leaver.call("GET", "/runs", port=port)[0] == 200 for port in PORTS)
    [found] = [each for page in listed for each in page if each["name"] == NAMES[-1]]
    root.expect(204, "POST", f"/engineers/{found['id']}/disable")
    assert all(leaver.call("GET", "/runs", port=port)[0] == 401 for port in PORTS)
    assert pages()[-1][-1] == {**found, "disabled": True}
