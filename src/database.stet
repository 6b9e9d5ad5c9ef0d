// The tables.
import server/api_keys_sql
import server/db
import server/db_group
import server/db_rules
import server/idempotency_sql
import server/members_sql
import server/session_sql

pub type Migrations {}

// At startup the server runs any of these that it hasn't run before. To change a table, add a step
// at the end, and never edit one that has been released.
pub Migrations is db.Schema {
  steps = [
    db.app_id("09460488e56860f0"),
    members_sql.create_table,
    session_sql.create_table,
    idempotency_sql.create_table,
    db_group.create_table,
    db.step(
      "create_machine",
      "create table machine (id bigserial primary key, name text not null unique, policy jsonb not null)",
    ),
    api_keys_sql.create_table,
    db.step(
      "create_boot",
      """
        create table boot (
          id bigserial primary key,
          machine_id bigint not null references machine,
          asked_at timestamptz not null default now(),
          present text[] not null,
          boot_order text[] not null);
        create index boot_by_machine on boot (machine_id, id)
        """,
    ),
    db.step(
      "create_pending_override",
      """
        create table pending_override (
          machine_id bigint primary key references machine,
          id bigserial not null,
          device text not null,
          set_by text not null references st_member,
          set_at timestamptz not null default now())
        """,
    ),
    // Whatever the code does, the unique key refuses to record one override at two boots.
    db.step(
      "add_boot_override",
      """
        alter table boot
          add column override_id bigint constraint handed_out_once unique,
          add column override_device text,
          add column override_set_by text references st_member,
          add column is_override_applied boolean not null default false
        """,
    ),
    db.step(
      "add_boot_report",
      """
        alter table boot
          add column outcome text check (outcome in ('succeeded', 'failed')),
          add column detail text not null default ''
        """,
    ),
    // These cover what a proof can't see, which is what a statement does to the rows. They have no
    // subqueries, since a rule that looks up boots slows every boot by a third or more.
    db_rules.on_update("override_is_final", "pending_override", "false").ignorable(),
    db_rules.on_update(
      "boot_is_final",
      "boot",
      """
        (new.id, new.machine_id, new.asked_at, new.present, new.boot_order, new.override_id,
          new.override_device, new.override_set_by, new.is_override_applied)
        is not distinct from
        (old.id, old.machine_id, old.asked_at, old.present, old.boot_order, old.override_id,
          old.override_device, old.override_set_by, old.is_override_applied)
        """,
    ).ignorable(),
    db_rules.on_update(
      "report_is_final",
      "boot",
      "old.outcome is null or (new.outcome, new.detail) is not distinct from (old.outcome, old.detail)",
    ).ignorable(),
    // Boots are always found by their machine, so leave no plain index on `id` alone. Postgres
    // would walk that through the whole lab's history to find one machine's latest.
    db.step(
      "create_boot_key",
      "create unique index concurrently if not exists boot_key on boot (machine_id, id)",
    ),
    db.step(
      "key_boot_by_machine",
      "alter table boot drop constraint boot_pkey, add primary key using index boot_key",
    ).ignorable(),
    db.step("drop_boot_by_machine", "drop index concurrently if exists boot_by_machine")
      .ignorable(),
    db.step(
      "add_boot_ignored",
      """
        alter table boot
          add column ignored text[] not null default array[]::text[],
          add column more_ignored integer not null default 0
        """,
    ).ignorable(),
    db_rules.on_update(
      "ignored_is_final",
      "boot",
      "new.ignored = old.ignored and new.more_ignored = old.more_ignored",
    ).ignorable(),
    // Admins who were added before this all have role 1.
    db.step("create_admin_role", "create sequence admin_role start 2").ignorable(),
    // A boot's id is unique across the lab. Any that was repeated before this rule is marked and
    // kept, since boots are final. Postgres only reads a partial index for a statement that has its
    // condition, so no page can walk this one. Keep `has_repeated_id` out of them.
    db.step(
      "add_boot_repeated_id",
      "alter table boot add column has_repeated_id boolean not null default false",
    ).ignorable(),
    db.step(
      "mark_repeated_boot_ids",
      """
        update boot set has_repeated_id = true
        from (select id, min(machine_id) as machine_id from boot group by id having count(*) > 1) kept
        where boot.id = kept.id and boot.machine_id <> kept.machine_id
        """,
    ).ignorable(),
    db.step(
      "create_boot_id_once",
      "create unique index concurrently if not exists boot_id_once on boot (id) where not has_repeated_id",
    ),
    db.step(
      "create_round",
      """
        create table round (
          id bigserial primary key,
          name text not null unique,
          device text not null,
          started_by text not null references st_member,
          started_at timestamptz not null default now(),
          retries bigint not null default 0)
        """,
    ).ignorable(),
    // Every override that a round has set. What became of one is read from the pending overrides
    // and the boots, so a machine's requests never write to a round.
    db.step(
      "create_round_override",
      """
        create table round_override (
          override_id bigint primary key default nextval('pending_override_id_seq'),
          round_id bigint not null references round,
          machine_id bigint not null references machine,
          is_latest boolean not null default true);
        create unique index round_latest on round_override (round_id, machine_id) where is_latest
        """,
    ).ignorable(),
    db.step(
      "create_boot_applied",
      """
        create index concurrently if not exists boot_applied
        on boot (machine_id, override_device, id) where is_override_applied
        """,
    ),
  ]
}
