// Every statement about the lab's machines. Each pub function takes the caller whom it's for, so a
// route can't reach it without having admitted one.
//
// This file has the tables, and the locking that every change to a policy or an override goes
// through. The statements are in its parts.
part fleet_boots, fleet_edits, fleet_queries, fleet_rounds

import error
import json
import sql { Row }
import server/db { Db, Page, PageRequest, Tx }
import server/db_group
import server/members_sql
import server/row
import server/tables
import ./access { OwnMachine, Technician }
import ./machine_name { MachineName }
import ./outcome { Outcome }
import ./plan { Answer, Override, Plan }
import ./policy { Device, Policy }
import ./presence { Presence }
import ./resume { PastBoot }
import ./round { Draft, Member, Progress, RetryForm, RoundName }

type Machines {}
Machines is tables.Shared { name = "machine" }

type PendingOverrides {}
PendingOverrides is tables.Shared { name = "pending_override" }

type Boots {}
Boots is tables.Shared { name = "boot" }

type Rounds {}
Rounds is tables.Shared { name = "round" }

type RoundOverrides {}
RoundOverrides is tables.Shared { name = "round_override" }

// Locks a machine's policy and override together, loads them as a Plan, and saves what `change`
// makes of that. They stay locked until the transaction ends.
fn change_plan<T: Owned, E>(
  edit tx: Tx,
  machine_id: Int,
  change: pure fn(edit Plan) -> T fails E | error.Error,
) -> T {
  // It updates that machine's plan alone, and writes nothing else.
  claim never uses Db.write except [db_group.update]
  claim db_group.update.calls.size <= 1
  claim before db_group.key(values) { values == ["{machine_id}"] }

  key = db_group.key(["{machine_id}"])
  db_group.update(edit tx, key, Plan.unloaded(), Plan.tables, _ => true, change).0
}

// Like `change_plan`, for the machine of each of a round's overrides. It works in batches, since
// those machines' boots wait until the transaction ends.
fn change_plans<T: Owned>(
  edit tx: Tx,
  overrides: [RoundOverride],
  change: pure fn(edit Plan, RoundOverride) -> T fails error.Error,
) -> List<T> {
  claim never uses Db.write except [db_group.update_each]

  db_group.update_each(
    edit tx,
    overrides,
    Plan.unloaded(),
    (plan, groups, own) => groups.add(
      db_group.key(["{own.machine_id}"]),
      edit plan,
      Plan.tables,
      _ => true,
    ),
    change,
  )
}
