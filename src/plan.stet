// What a machine is to boot. fleet.stet locks a Plan, loads it, calls one of these methods and
// saves the result.
import json
import sql { Row }
import server/db_group
import ./policy { Policy }

pub type Plan { machine: MachineRow }

data MachineRow is Row { policy: json.AsText<Policy> }

// A value for server/db_group to load over. Loading fails if the machine has no row.
pub fn Plan.unloaded() -> Plan {
  Plan { machine: MachineRow { policy: json.AsText(Policy { entries: [], fallback: "unloaded" }) } }
}

pub fn Plan.tables(edit self, edit tables: db_group.Tables) {
  tables.required_row("machine (id)", edit @machine)
}

pub fn Plan.policy(self) -> read Policy { @machine.policy.value }

pub fn Plan.set_policy(edit self, take policy: Policy) {
  claim @policy() == old policy

  @machine.policy = json.AsText(policy)
}
