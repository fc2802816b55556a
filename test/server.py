# Starts the built server and calls it, for the scripts in this folder. A run is known by its id.
import http.client
import json
import os
import subprocess
import time
from contextlib import ExitStack, contextmanager
from datetime import datetime

PORT = int(os.environ["PORT"])
PORTS = [PORT, PORT + 1]
PASSWORD = "a phrase for this test"


@contextmanager
def servers(count):
    """Runs one or two copies of the server on PORTS, with one database, and gives their processes."""
    with ExitStack() as running:
        yield [running.enter_context(server_on(port)) for port in PORTS[:count]]


@contextmanager
def server_on(port):
    settings = {"PORT": str(port), "ADMIN_NAME": "root", "ADMIN_PASSWORD": PASSWORD}
    with open(f"{port}.log", "w") as log:
        server = subprocess.Popen(
            [os.environ["PROGRAM"]], env={**os.environ, **settings}, stdout=subprocess.PIPE, stderr=log
        )
    try:
        assert server.stdout.readline().startswith(b"ready"), open(f"{port}.log").read()
        yield server
    finally:
        server.kill()
        server.wait()


class Client:
    """Someone who has logged in. The admin's name is "root"."""

    def __init__(self, name):
        self.token = None
        self.token = self.call("POST", "/login", {"name": name, "password": PASSWORD})[1]["token"]

    def call(self, method, path, body=None, port=PORT):
        """Returns the response's status and its JSON body."""
        headers = {"Content-Type": "application/json"}
        if self.token:
            headers["Authorization"] = f"Bearer {self.token}"
        connection = http.client.HTTPConnection("127.0.0.1", port, timeout=60)
        connection.request(method, path, None if body is None else json.dumps(body), headers)
        response = connection.getresponse()
        text = response.read()
        connection.close()
        return response.status, json.loads(text) if text else None

    def expect(self, status, method, path, body=None, port=PORT):
        """Returns the JSON body of a response that has to have this status."""
        reply = self.call(method, path, body, port)
        assert reply[0] == status, (method, path, reply)
        return reply[1]

    def add_engineer(self, name):
        """Returns a client for the new engineer."""
        self.expect(201, "POST", "/engineers", {"name": name, "password": PASSWORD})
        return Client(name)

    def set_up_host(self, behavior):
        """The scripts have just one host, web-1."""
        self.expect(204, "PUT", "/hosts/web-1", behavior)

    def host_state(self):
        return self.expect(200, "GET", "/hosts/web-1")["state"]

    def save_runbook(self, steps, status=201):
        return self.expect(status, "POST", "/runbooks", {"title": "Script", "steps": steps})

    def start_run(self, steps, port=PORT):
        """Saves a runbook, and runs it with every role on web-1."""
        hosts = {each["host"]: "web-1" for each in steps}
        new_run = {"runbook_id": self.save_runbook(steps)["id"], "hosts": hosts}
        return self.expect(201, "POST", "/runs", new_run, port)["id"]

    def approve(self, run, step):
        self.expect(204, "POST", f"/runs/{run}/steps/{step}/approve")

    def shown(self, run):
        return self.expect(200, "GET", f"/runs/{run}")

    def events(self, run):
        """The run's whole record, from all its pages."""
        page = self.expect(200, "GET", f"/runs/{run}/events")
        events = page["items"]
        while "next" in page:
            page = self.expect(200, "GET", f"/runs/{run}/events?after={page['next']}")
            events += page["items"]
        return events

    def wait_for(self, run, *statuses):
        wait_until(lambda: self.shown(run)["status"] in statuses, f"run {run} is {' or '.join(statuses)}")


def wait_until(condition, what):
    deadline = time.monotonic() + 300
    while not condition():
        assert time.monotonic() < deadline, f"timed out waiting until {what}"
        time.sleep(0.2)


def time_of(event):
    return datetime.fromisoformat(event["at"].replace("Z", "+00:00"))
