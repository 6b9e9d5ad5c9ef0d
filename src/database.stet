// The tables.
import server/db
import server/db_group
import server/idempotency_sql
import server/members_sql
import server/session_sql

pub type Migrations {}

// At startup the server runs any of these that it hasn't run before. To change a table, add a step
// at the end, and never edit one that has been released.
pub Migrations is db.Schema {
  steps = [
    db.app_id("09460488e56860f0"),
    members_sql.create_table,
    session_sql.create_table,
    idempotency_sql.create_table,
    db_group.create_table,
    db.step(
      "create_machine",
      "create table machine (id bigserial primary key, name text not null unique, policy jsonb not null)",
    ),
  ]
}
