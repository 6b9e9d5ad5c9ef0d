#!/usr/bin/env python3
"""Boots and rounds are never deleted, so a request mustn't read more of them as the history grows.

This counts the rows that Postgres read, which unlike a time doesn't depend on the machine.
"""
import os
import random
import re
import subprocess
import time

from lab import boot, call, enroll, report, resume, serving, sign_in, submit

MACHINES = 100
BOOTS = 20_000
ROUNDS = 1_000
FEW = 3  # With rounds, a request may read this many rows of a table for each machine or boot that it covers.


def sql(statement):
    command = ["psql", os.environ["DATABASE_URL"], "-XAtc", statement]
    return subprocess.run(command, check=True, stdout=subprocess.PIPE, text=True).stdout.strip()


def rows_read(table):
    """Counts since the database was made. A connection may only add its share as it ends."""
    others = "datname = current_database() and backend_type = 'client backend' and pid <> pg_backend_pid()"
    while sql(f"select count(*) from pg_stat_activity where {others}") != "0":
        time.sleep(0.05)
    return int(sql(f"""
        select seq_tup_read + (select sum(idx_tup_read) from pg_stat_user_indexes where relname = '{table}')
        from pg_stat_user_tables where relname = '{table}'
        """))


def overreads(history, tables, requests):
    """Returns a line for each request that read too much. Each is (name, most rows of a table, function)."""
    too_many = []
    for what, most, send in requests:
        before = {table: rows_read(table) for table in tables}
        with serving():
            send()
        read = {table: rows_read(table) - before[table] for table in tables}
        assert sum(read.values()) > 0, f"nothing was counted for {what}, with {history}"
        for table, count in read.items():
            if count > most:
                too_many.append(f"{what} read {count} rows of {table}, with {history}")
    return too_many


def draw_history(rng, busy):
    """Returns runs of boots, oldest first, as (machine id, count). Only `busy` machines have any."""
    ids = [1, *rng.sample(range(2, MACHINES + 1), busy - 1)]
    ends = sorted(rng.sample(range(1, BOOTS), busy - 1)) + [BOOTS]
    return [(id, end - start) for id, start, end in zip(ids, [0, *ends], ends)]


def replace_history(runs):
    inserts = "".join(
        f"insert into boot (machine_id, present, boot_order) select {id}, '{{disk}}', '{{disk}}' "
        f"from generate_series(1, {count});"
        for id, count in runs
    )
    sql(f"truncate boot; {inserts} analyze boot")


def check_boots(session, machine):
    """Tries each way to reach the boots. Machine 1 has the oldest ones, and is called rack-1."""
    def page_through(name):
        more = re.search(r"href='(\?after=.+?)'", call("GET", f"/machines/{name}", headers=session).text)
        if more:
            call("GET", f"/machines/{name}{more[1]}", headers=session)

    most = 2 * MACHINES  # The first page shows a boot for each machine, and no page shows more.

    # With one busy machine, that has been rebooting in a soak test and the others are new.
    rng, too_many = random.Random(1), []
    for busy in [1, 2, 3, 10, MACHINES]:
        replace_history(draw_history(rng, busy))
        too_many += overreads(f"{BOOTS} boots by {busy} machines", ["boot"], [
            ("the first page", most, lambda: call("GET", "/", headers=session)),
            ("two machines' pages", most, lambda: (page_through("rack-1"), page_through("rack-2"))),
            ("a resume", most, lambda: resume(machine, ["disk"])),
            ("a boot and its report", most, lambda: report(machine, boot(machine, ["disk"])["id"], "")),
        ])
    return too_many


def add_rounds():
    """Each has all the machines, and a boot for each override. The newest has had many retries."""
    sql(f"""
        insert into round (name, device, started_by)
        select 'week-' || n, 'installer', st_member.id from st_member, generate_series(1, {ROUNDS}) n order by n;
        insert into round_override (round_id, machine_id, is_latest)
        select {ROUNDS}, id, false from machine, generate_series(1, 200);
        insert into round_override (round_id, machine_id) select round.id, machine.id from round, machine order by 1;
        insert into boot (machine_id, present, boot_order, override_id, override_device, override_set_by)
        select machine_id, '{{disk}}', '{{disk}}', override_id, device, started_by
        from round_override join round on round.id = round_id order by override_id;
        analyze boot, round, round_override
        """)


def check_rounds(session):
    add_rounds()
    newest = f"/rounds/week-{ROUNDS}"
    return overreads(f"{ROUNDS} rounds", ["boot", "round", "round_override"], [
        ("the first page", FEW * MACHINES, lambda: call("GET", "/", headers=session)),
        ("a machine's page", FEW * 20, lambda: call("GET", "/machines/rack-1", headers=session)),
        ("the list of rounds", FEW * 20 * MACHINES, lambda: call("GET", "/rounds", headers=session)),
        ("a round's page", FEW * MACHINES, lambda: call("GET", newest, headers=session)),
        ("a retry", FEW * MACHINES, lambda: submit(session, f"{newest}/retry", machines="rack-1", retries=0)),
        ("a cancel", FEW * MACHINES, lambda: submit(session, f"{newest}/cancel")),
        ("a start", FEW * MACHINES, lambda: submit(session, "/rounds", name="new", device="usb", machines="rack-*")),
    ])


def bury_reimages(device, is_applied):
    """Every machine is reimaged many times. Only rack-1 succeeds, and it then has many boots of another kind."""
    columns = "machine_id, present, boot_order, override_device, is_override_applied, outcome"
    sql(f"""
        truncate boot, pending_override;
        insert into boot ({columns})
        select id, '{{}}', '{{}}', 'installer', true, case id when 1 then 'succeeded' else 'failed' end
        from generate_series(1, {ROUNDS}) n, machine order by n;
        analyze boot
        """)

    # Postgres hasn't counted these yet, so it expects any boot to be a reimage.
    sql(f"""
        insert into boot ({columns})
        select 1, '{{}}', '{{}}', {device}, {is_applied}, 'failed' from generate_series(1, 1000)
        """)


def check_already_done(session):
    def show(path):
        assert call("GET", path, headers=session).text.count("Already done") == 1

    others, too_many = " ".join(f"rack-{n}" for n in range(2, MACHINES + 1)), []
    for week, (later, device, is_applied) in enumerate([
        ("ordinary boots", "null", False),
        ("overrides for another device", "'usb'", True),
        ("overrides whose device was absent", "'installer'", False),
    ], 1):
        bury_reimages(device, is_applied)
        path = f"/rounds/week-{week}"
        too_many += overreads(f"many {later} after a reimage", ["boot"], [
            ("a round's page", FEW * MACHINES, lambda: show(path)),
            ("a retry", FEW * MACHINES, lambda: submit(session, f"{path}/retry", machines=others, retries=0)),
        ])
    return too_many


def main():
    with serving():
        session = sign_in()
        machine = enroll(session, "rack-1", "disk")
        for n in range(2, MACHINES + 1):
            submit(session, "/machines", name=f"rack-{n}", entries="disk", fallback="shell")

    too_many = check_boots(session, machine) + check_rounds(session) + check_already_done(session)
    assert not too_many, "\n".join(too_many)


main()
