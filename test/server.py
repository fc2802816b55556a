# Starts the built server and calls it, for the scripts in this folder.
import http.client
import json
import os
import subprocess
import time

PORT = int(os.environ["PORT"])
PASSWORD = "a phrase for this test"


def call(method, path, body=None, token=None, port=PORT):
    """Returns the response's status and its JSON body."""
    headers = {"Content-Type": "application/json"}
    if token:
        headers["Authorization"] = f"Bearer {token}"
    connection = http.client.HTTPConnection("127.0.0.1", port, timeout=60)
    connection.request(method, path, None if body is None else json.dumps(body), headers)
    response = connection.getresponse()
    text = response.read()
    connection.close()
    return response.status, json.loads(text) if text else None


def wait_until(condition, what):
    deadline = time.monotonic() + 300
    while not condition():
        assert time.monotonic() < deadline, f"timed out waiting until {what}"
        time.sleep(0.2)


def start(port):
    settings = {"PORT": str(port), "ADMIN_NAME": "root", "ADMIN_PASSWORD": PASSWORD}
    with open(f"{port}.log", "w") as log:
        server = subprocess.Popen(
            [os.environ["PROGRAM"]], env={**os.environ, **settings}, stdout=subprocess.PIPE, stderr=log
        )
    assert server.stdout.readline().startswith(b"ready"), open(f"{port}.log").read()
    return server


def log_in(name):
    return call("POST", "/login", {"name": name, "password": PASSWORD})[1]["token"]
