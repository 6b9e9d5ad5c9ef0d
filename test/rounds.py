#!/usr/bin/env python3
"""Starts, cancels and retries rounds of 1,000 machines while those boot, on two copies of the server."""
import random
import re
import threading
import time
from concurrent.futures import ThreadPoolExecutor
from contextlib import contextmanager

from lab import PORTS, boot, call, enroll, report, resume, serving, sign_in, submit, timed

NAMES = [f"big-{n}".ljust(64, "_") for n in range(1000)]
BOOTING_AT_ONCE = 50


def states(session, round_name):
    page = call("GET", f"/rounds/{round_name}", headers=session).text
    return dict(re.findall(r'href="/machines/(.+?)">.*?<span class="\w+">(.+?)</span>', page, re.S))


def cancel_during_one_boot_each(session, machines):
    submit(session, "/machines", name="a-5", entries="disk", fallback="shell")
    submit(session, "/rounds", 400, name="big", device="installer", machines="big-* a-5")
    submit(session, "/rounds", name="big", device="installer", machines="big-*")
    with ThreadPoolExecutor(BOOTING_AT_ONCE) as pool:
        boots = [pool.submit(boot, machine, ["disk", "installer"], PORTS[n % 2]) for n, machine in enumerate(machines)]
        boots[100].result()
        with timed("a cancel"):
            submit(session, "/rounds/big/cancel")

    expected = ["No report" if "installer" in each.result()["order"] else "Canceled" for each in boots]
    assert states(session, "big") == dict(zip(NAMES, expected))


@contextmanager
def rebooting(machines):
    """Has the machines boot and fail over and over. Yields a list that gets one's name for each override."""
    stop, taken = threading.Event(), []

    def reboot(seed):
        rng = random.Random(seed)
        while not stop.is_set():
            n = rng.randrange(len(machines))
            answer = boot(machines[n], ["disk", "installer"], PORTS[seed % 2])
            report(machines[n], answer["id"], "no kernel")
            if answer["override"]:
                taken.append(NAMES[n])

    with ThreadPoolExecutor(BOOTING_AT_ONCE) as pool:
        loops = [pool.submit(reboot, seed) for seed in range(BOOTING_AT_ONCE)]
        try:
            yield taken
        finally:
            stop.set()
        for loop in loops:
            loop.result()


def run_while_resuming(session, machines):
    """Each stuck machine resumes until the round has set its override, and is then told why it can't."""
    present = ["disk", "installer"]
    stuck = [(machine, boot(machine, present)) for machine in machines[:BOOTING_AT_ONCE]]
    with ThreadPoolExecutor(len(stuck) + 1) as pool:
        def keep_resuming(n):
            machine, answer = stuck[n]
            while True:
                had_started = started.done()
                reply = resume(machine, present, PORTS[n % 2], expect=None)
                if had_started or reply != answer:
                    break
            assert reply == {"error": "cannot_resume", "message": "An override is pending, which only a new boot can take."}, reply
            assert resume(machine, present, PORTS[1 - n % 2], 409) == reply

        started = pool.submit(submit, session, "/rounds", name="stuck", device="installer", machines="big-*")
        list(pool.map(keep_resuming, range(len(stuck))))
        started.result()
    assert states(session, "stuck") == {name: "Waiting" for name in NAMES}
    submit(session, "/rounds/stuck/cancel")


def run_while_rebooting(session, machines):
    """The largest policies make a round's transaction as long as it gets."""
    entries = "\n".join(f"{n:064} else {n + 100:064}" for n in range(100))
    for name in NAMES:
        submit(session, f"/machines/{name}/policy", entries=entries, fallback="shell")

    listed = "\r\n".join(NAMES)
    for what, path, fields in [
        ("a start", "/rounds", {"name": "busy", "device": "installer"}),
        ("a retry", "/rounds/busy/retry", {"retries": 0}),
    ]:
        with rebooting(machines) as taken:
            time.sleep(0.5)
            with timed(what):
                submit(session, path, machines=listed, **fields)
            submit(session, path, 409, machines=listed, **fields)
            with timed("a cancel"):
                submit(session, "/rounds/busy/cancel")
        assert len(taken) == len(set(taken))
        assert states(session, "busy") == {name: "Failed" if name in taken else "Canceled" for name in NAMES}


def show_the_largest(session, machines):
    form = {"name": "a" * 64, "device": "installer", "machines": "big-* " + " ".join(NAMES)}
    with timed("a preview"):
        assert "1,000 machines" in submit(session, "/round-preview", 200, **form).text
    submit(session, "/rounds", **form)
    detail = '"' * 1000 + "\U0001F4A5" * 1000
    with ThreadPoolExecutor(8) as pool:
        list(pool.map(lambda machine: report(machine, boot(machine, ["installer"])["id"], detail), machines))

    with timed("the largest page"):
        page = call("GET", f"/rounds/{form['name']}", headers=session)
    assert page.text.count("\U0001F4A5") == 1_000_000
    form["machines"] = " ".join(f"{n:x}z*" for n in range(15_000))
    with timed("the longest refusal"):
        refusal = submit(session, "/rounds", 400, **form)
    assert refusal.text.count("No machine matches") == 15_000


def main():
    with serving(PORTS[0]), serving(PORTS[1]):
        session = sign_in()
        with ThreadPoolExecutor(3) as pool:  # Each key takes a password hash, which is slow.
            machines = list(pool.map(lambda name: enroll(session, name, "disk"), NAMES))
        cancel_during_one_boot_each(session, machines)
        run_while_resuming(session, machines)
        run_while_rebooting(session, machines)
        show_the_largest(session, machines)


main()
