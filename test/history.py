#!/usr/bin/env python3
"""Boots are never deleted, so a request mustn't read more of them as the history grows.

This counts the rows that Postgres read, which unlike a time doesn't depend on the machine.
"""
import os
import subprocess
import time

from lab import call, serving, sign_in, submit

MACHINES = 100
BOOTS = 20_000
MOST_READ = 2 * MACHINES  # The first page shows a boot for each machine, and no page shows more.


def sql(statement):
    command = ["psql", os.environ["DATABASE_URL"], "-XAtc", statement]
    return subprocess.run(command, check=True, stdout=subprocess.PIPE, text=True).stdout.strip()


def boots_read():
    """Counts since the database was made. A connection may only add its share as it ends."""
    others = "datname = current_database() and backend_type = 'client backend' and pid <> pg_backend_pid()"
    while sql(f"select count(*) from pg_stat_activity where {others}") != "0":
        time.sleep(0.05)
    return int(sql("""
        select seq_tup_read + (select sum(idx_tup_read) from pg_stat_user_indexes where relname = 'boot')
        from pg_stat_user_tables where relname = 'boot'
        """))


def expect_few_read(what, requests):
    before = boots_read()
    with serving():
        requests()
    read = boots_read() - before
    assert 0 < read <= MOST_READ, f"{what} read {read} rows, in a history of {BOOTS} boots"


def main():
    with serving():
        session = sign_in()
        for n in range(MACHINES):
            submit(session, "/machines", name=f"rack-{n}", entries="disk", fallback="shell")

    # One machine has been rebooting in a soak test, and the others have only just been added.
    sql(f"""
        insert into boot (machine_id, present, boot_order)
        select 1, array['disk'], array['disk'] from generate_series(1, {BOOTS});
        analyze boot
        """)
    expect_few_read("the first page", lambda: call("GET", "/", headers=session))


main()
