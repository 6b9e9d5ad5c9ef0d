#!/usr/bin/env python3
"""Powers on a whole lab against two copies of the built server, then sends the largest inputs."""
import json
from concurrent.futures import ThreadPoolExecutor

from lab import PORTS, boot, call, enroll, report, resume, serving, sign_in, submit, timed

MACHINES = 300
REQUESTS_EACH = 4
MAX_BODY = 4 << 20


def power_on_the_lab(session):
    names = [f"rack-{n}" for n in range(MACHINES)]
    with ThreadPoolExecutor(3) as pool:  # Each key takes a password hash, which is slow.
        machines = list(pool.map(lambda name: enroll(session, name, "usb else disk\nnetwork"), names))
    for name in names:
        submit(session, f"/machines/{name}/override", device="installer")

    def boot_and_fail(n):
        machine = machines[n // REQUESTS_EACH]
        answer = boot(machine, ["network", "disk", "installer"], PORTS[n % 2])
        report(machine, answer["id"], "no kernel")
        return answer["order"]

    with timed(f"{MACHINES * REQUESTS_EACH} boots and their reports"), ThreadPoolExecutor(200) as pool:
        orders = list(pool.map(boot_and_fail, range(MACHINES * REQUESTS_EACH)))

    expected = [["disk", "network"]] * (REQUESTS_EACH - 1) + [["installer", "disk", "network"]]
    for at in range(0, len(orders), REQUESTS_EACH):
        own = orders[at:at + REQUESTS_EACH]
        assert sorted(own) == expected, own
    return machines


def restart_the_loaders(machines):
    def boot_and_resume(machine):
        answer = boot(machine, ["network", "disk"])
        for n in range(REQUESTS_EACH):
            assert resume(machine, ["disk", "network"], PORTS[n % 2]) == answer
        report(machine, answer["id"], "no kernel")
        assert resume(machine, ["disk", "network"], PORTS[1], 409)["error"] == "cannot_resume"

    with timed(f"{len(machines)} boots with their resumes and reports"), ThreadPoolExecutor(200) as pool:
        list(pool.map(boot_and_resume, machines))


def repeat_a_key(session):
    machine = enroll(session, "retried", "disk")
    headers = {**session, "content-type": "application/x-www-form-urlencoded"}
    for job in range(10):
        def set_and_boot(n):
            keyed = {**headers, "idempotency-key": f"job-{job}"}
            call("POST", "/machines/retried/override", "device=installer", keyed, PORTS[n % 2], 303)
            return boot(machine, ["disk", "installer"], PORTS[n % 2])["order"]

        with ThreadPoolExecutor(8) as pool:
            orders = list(pool.map(set_and_boot, range(8)))
        assert sorted(orders) == [["disk"]] * 7 + [["installer", "disk"]], orders


def send_the_largest(session):
    name = "a" * 64
    devices = [f"{n:064}" for n in range(1000)]
    entries = "\r\n".join(f"{'x' * 61}{n:03} else {devices[-1 - n]}" for n in range(100))
    machine = enroll(session, name, entries)
    for _ in range(20):
        answer = boot(machine, devices)
        assert answer["order"] == devices[:-101:-1]
        assert resume(machine, devices[::-1]) == answer
        report(machine, answer["id"], "\U0001F4A5" * 2000)

    with timed("the largest pages"):
        assert call("GET", f"/machines/{name}", headers=session).text.count("\U0001F4A5") == 40_000
        assert call("GET", "/", headers=session).text.count('<a href="/machines/') == 100


def send_the_longest_names(session):
    machine = enroll(session, "odd", "disk")
    for name in ["X" * 4190, "\U0001F4A5" * 349, "\0" * 698]:  # Each nearly fills 4 MiB.
        with timed("a boot with the longest names"):
            assert boot(machine, [name] * 999 + ["disk"])["order"] == ["disk"]
        with timed("resuming it"):
            assert resume(machine, [name] * 999 + ["disk"])["order"] == ["disk"]
    assert call("GET", "/machines/odd", headers=session).text.count(" and 989 more") == 3


def filled(before, piece, after):
    """Returns a body of just 4 MiB."""
    return (before + piece * ((MAX_BODY - len(before + after)) // len(piece)) + after).ljust(MAX_BODY)


def send_the_longest_strings(session):
    machine = enroll(session, "noisy", "disk")
    for piece, kept in [(b"~", "~"), (b"\xe9", "\ufffd"), (rb"\ud800", "\ufffd"), (rb"\u0000", "?")]:
        with timed(f"a boot, a resume and a report full of {piece}"):
            present = filled(b'{"present":["disk","', piece, b'"]}')
            answer = call("POST", "/boots", present, machine, expect=201).text
            assert json.loads(answer)["order"] == ["disk"]
            assert call("POST", "/boots/resume", present, machine).text == answer

            path = f"/boots/{json.loads(answer)['id']}/report"
            log = filled(b'{"outcome":"failed","detail":"', piece, b'"}')
            call("PUT", path, log + b" ", machine, expect=413)
            call("PUT", path, log, machine, expect=204)
        newest = call("GET", "/machines/noisy", headers=session).text.split("<tr>")[2]
        assert f"<small>{kept * 2000}</small>" in newest


def main():
    with serving(PORTS[0]), serving(PORTS[1]):
        session = sign_in()
        machines = power_on_the_lab(session)
        restart_the_loaders(machines)
        repeat_a_key(session)
        send_the_largest(session)
        send_the_longest_names(session)
        send_the_longest_strings(session)


main()
