#!/usr/bin/env python3
"""Powers on a whole lab against two copies of the built server, then sends the largest inputs."""
import http.client
import json
import os
import re
import subprocess
import time
from concurrent.futures import ThreadPoolExecutor
from urllib.parse import urlencode

MACHINES = 300
REQUESTS_EACH = 4
PASSWORD = "correct-horse-battery"
PORTS = [int(os.environ["PORT"]), int(os.environ["PORT"]) + 1]


def call(method, path, body=None, headers={}, port=PORTS[0], expect=200):
    connection = http.client.HTTPConnection("127.0.0.1", port, timeout=90)
    try:
        connection.request(method, path, body, headers)
        reply = connection.getresponse()
        reply.text = reply.read().decode()
    finally:
        connection.close()
    assert reply.status == expect, f"{method} {path}: {reply.status} {reply.text[-300:]}"
    return reply


def submit(session, path, expect=303, **fields):
    headers = {**session, "content-type": "application/x-www-form-urlencoded"}
    return call("POST", path, urlencode(fields), headers, expect=expect)


def enroll(session, name, entries):
    """Adds a machine, and returns the headers that it sends."""
    submit(session, "/machines", name=name, entries=entries, fallback="shell")
    page = submit(session, f"/machines/{name}/key", expect=200, password=PASSWORD).text
    key = re.search(r'<output id="key">(.+?)</output>', page)[1]
    return {"authorization": f"Bearer {key}", "content-type": "application/json"}


def boot(machine, present, port=PORTS[0]):
    return json.loads(call("POST", "/boots", json.dumps({"present": present}), machine, port, 201).text)


def report(machine, boot_id, detail):
    body = json.dumps({"outcome": "failed", "detail": detail})
    call("PUT", f"/boots/{boot_id}/report", body, machine, expect=204)


def power_on_the_lab(session):
    names = [f"rack-{n}" for n in range(MACHINES)]
    with ThreadPoolExecutor(3) as pool:  # Each key takes a password hash, which is slow.
        machines = list(pool.map(lambda name: enroll(session, name, "usb else disk\nnetwork"), names))
    for name in names:
        submit(session, f"/machines/{name}/override", device="installer")

    def boot_and_fail(n):
        machine = machines[n // REQUESTS_EACH]
        answer = boot(machine, ["network", "disk", "installer"], PORTS[n % 2])
        report(machine, answer["id"], "no kernel")
        return answer["order"]

    began = time.monotonic()
    with ThreadPoolExecutor(200) as pool:
        orders = list(pool.map(boot_and_fail, range(MACHINES * REQUESTS_EACH)))
    print(f"{len(orders)} boots and their reports took {time.monotonic() - began:.1f} s")

    expected = [["disk", "network"]] * (REQUESTS_EACH - 1) + [["installer", "disk", "network"]]
    for at in range(0, len(orders), REQUESTS_EACH):
        own = orders[at:at + REQUESTS_EACH]
        assert sorted(own) == expected, own


def send_the_largest(session):
    name = "a" * 64
    devices = [f"{n:064}" for n in range(1000)]
    entries = "\r\n".join(f"{'x' * 61}{n:03} else {devices[-1 - n]}" for n in range(100))
    machine = enroll(session, name, entries)
    for _ in range(20):
        answer = boot(machine, devices)
        assert answer["order"] == devices[:-101:-1]
        report(machine, answer["id"], "\U0001F4A5" * 2000)

    began = time.monotonic()
    assert call("GET", f"/machines/{name}", headers=session).text.count("\U0001F4A5") == 40_000
    assert call("GET", "/", headers=session).text.count('<a href="/machines/') == 100
    print(f"the largest pages took {time.monotonic() - began:.2f} s")


def wait_until_ready(server, port):
    for _ in range(600):
        assert server.poll() is None, "the server exited"
        try:
            return call("GET", "/healthz", port=port)
        except (OSError, AssertionError):
            time.sleep(0.1)
    raise TimeoutError("the server didn't start")


def main():
    servers = []
    try:
        for port in PORTS:
            settings = {"PORT": str(port), "ADMIN_NAME": "admin", "ADMIN_PASSWORD": PASSWORD}
            with open(f"server-{port}.log", "w") as log:
                servers.append(subprocess.Popen([os.environ["PROGRAM"]], env={**os.environ, **settings}, stderr=log))
            wait_until_ready(servers[-1], port)

        login = submit({}, "/login", name="admin", password=PASSWORD)
        session = {"cookie": login.getheader("set-cookie").split(";")[0]}
        power_on_the_lab(session)
        send_the_largest(session)
    finally:
        for server in servers:
            server.terminate()
        for server in servers:
            server.wait()


main()
