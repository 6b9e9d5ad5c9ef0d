"""Helpers for the scripts that run the built server."""
import http.client
import json
import os
import re
import subprocess
import time
from contextlib import contextmanager
from urllib.parse import urlencode

PASSWORD = "correct-horse-battery"
PORTS = [int(os.environ["PORT"]), int(os.environ["PORT"]) + 1]


def call(method, path, body=None, headers={}, port=PORTS[0], expect=200):
    """If `expect` is None, the caller has to check the reply."""
    connection = http.client.HTTPConnection("127.0.0.1", port, timeout=90)
    try:
        connection.request(method, path, body, headers)
        reply = connection.getresponse()
        reply.text = reply.read().decode()
    finally:
        connection.close()
    assert expect in (None, reply.status), f"{method} {path}: {reply.status} {reply.text[-300:]}"
    return reply


def submit(session, path, expect=303, **fields):
    headers = {**session, "content-type": "application/x-www-form-urlencoded"}
    return call("POST", path, urlencode(fields), headers, expect=expect)


def sign_in(admin="admin"):
    """Returns the headers that the admin sends."""
    login = submit({}, "/login", name=admin, password=PASSWORD)
    return {"cookie": login.getheader("set-cookie").split(";")[0]}


def enroll(session, name, entries):
    """Adds a machine, and returns the headers that it sends."""
    submit(session, "/machines", name=name, entries=entries, fallback="shell")
    page = submit(session, f"/machines/{name}/key", expect=200, password=PASSWORD).text
    key = re.search(r'<output id="key">(.+?)</output>', page)[1]
    return {"authorization": f"Bearer {key}", "content-type": "application/json"}


def boot(machine, present, port=PORTS[0]):
    return json.loads(call("POST", "/boots", json.dumps({"present": present}), machine, port, 201).text)


def resume(machine, present, port=PORTS[0], expect=200):
    return json.loads(call("POST", "/boots/resume", json.dumps({"present": present}), machine, port, expect).text)


def report(machine, boot_id, detail):
    body = json.dumps({"outcome": "failed", "detail": detail})
    call("PUT", f"/boots/{boot_id}/report", body, machine, expect=204)


@contextmanager
def timed(what):
    began = time.monotonic()
    yield
    print(f"{what} took {time.monotonic() - began:.2f} s")


def wait_until_ready(server, port):
    for _ in range(600):
        assert server.poll() is None, "the server exited"
        try:
            return call("GET", "/healthz", port=port)
        except (OSError, AssertionError):
            time.sleep(0.1)
    raise TimeoutError("the server didn't start")


@contextmanager
def serving(port=PORTS[0], admin="admin"):
    settings = {"PORT": str(port), "ADMIN_NAME": admin, "ADMIN_PASSWORD": PASSWORD}
    with open(f"server-{port}.log", "a") as log:
        server = subprocess.Popen([os.environ["PROGRAM"]], env={**os.environ, **settings}, stderr=log)
    try:
        wait_until_ready(server, port)
        yield
    finally:
        server.terminate()
        server.wait()
