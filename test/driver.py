# What the scripts share: starting the built server, and calling it over a real socket. The program's
# path is in PROGRAM, and a free port in PORT.
import collections
import contextlib
import http.client
import json
import os
import socket
import subprocess
import time

PORT = int(os.environ["PORT"])
TEAMS = ["ENGINEER", "ANALYST", "SUPPORT"]
SETTINGS = {**os.environ, **{f"{team}_TOKENS": f"{team.lower()}:test-token-of-{team}" for team in TEAMS}}

Reply = collections.namedtuple("Reply", "status text seconds")


def start(**settings):
    """Starts the server, and waits until it's listening."""
    with open("server.log", "a") as log:
        server = subprocess.Popen([os.environ["PROGRAM"]], env={**SETTINGS, **settings}, stdout=log, stderr=log)
    while server.poll() is None:
        try:
            socket.create_connection(("127.0.0.1", PORT)).close()
            return server
        except ConnectionRefusedError:
            time.sleep(0.05)
    raise AssertionError("the server didn't start")


@contextlib.contextmanager
def serving(**settings):
    """Runs the server until the block ends, and then kills it."""
    server = start(**settings)
    try:
        yield server
    finally:
        server.kill()
        server.wait()


def send(team, method, path, body=None, size=0):
    """Returns the reply, whatever its status is. Spaces pad the body to `size`."""
    headers = {"Content-Type": "application/json", "Authorization": f"Bearer test-token-of-{team}"}
    connection = http.client.HTTPConnection("127.0.0.1", PORT, timeout=60)
    began = time.monotonic()
    connection.request(method, path, None if body is None else json.dumps(body).ljust(size), headers)
    response = connection.getresponse()
    text = response.read()
    connection.close()
    return Reply(response.status, text, time.monotonic() - began)


def call(team, method, path, body=None, status=200, size=0):
    """Returns the JSON body of a reply that has this status, and prints how long a slow request took."""
    reply = send(team, method, path, body, size)
    if reply.seconds > 0.1:
        print(f"{reply.seconds:.2f} s, {len(reply.text)} bytes: {method} {path.replace('_', '')}")
    assert reply.status == status, (method, path, reply.status, reply.text[:300])
    return json.loads(reply.text) if reply.text else None


def run_tests(*tests):
    """Gives each test a data folder of its own, so their order doesn't matter."""
    for test in tests:
        SETTINGS["DATA"] = test.__name__
        test()
