#!/usr/bin/env python3
"""Starts two servers at once with new admins, who mustn't end up as equals."""
from concurrent.futures import ThreadPoolExecutor

from lab import PORTS, call, serving, sign_in

ROUNDS = 3


def add_admin(port, name):
    with serving(port, name):
        pass


def main():
    rounds = [[f"admin-{n}-{port}" for port in PORTS] for n in range(ROUNDS)]
    for names in rounds:
        with ThreadPoolExecutor(2) as pool:
            list(pool.map(add_admin, PORTS, names))

    # Each may disable everyone from the earlier rounds, and one of each pair may disable the other.
    with serving():
        for n, names in enumerate(rounds):
            pages = [call("GET", "/technicians", headers=sign_in(name)).text for name in names]
            assert sorted(page.count("/disable") for page in pages) == [2 * n, 2 * n + 1]


main()
