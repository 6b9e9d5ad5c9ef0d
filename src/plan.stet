// What a machine is to boot. fleet.stet locks a Plan, loads it, calls one of these methods and
// saves the result.
import error
import json
import sql { Row }
import server/db_group
import ./policy { Device, Policy }

pub type Plan { machine: MachineRow, pub readonly pending: Override? = none }
  // Nothing else can drop or replace an override. `tables` only loads and saves.
  claim every method except [start_boot, cancel_override, tables] {
    if old @pending is not none { @pending == old @pending }
  }
  // Boots and overrides leave the policy alone.
  claim every method except [set_policy, tables] { @policy() == (old self).policy() }

// `set_by` is a technician's id.
pub data Override is Row { id: Int, device: Device, set_by: Text }

// The answer to one boot request. `is_applied` is false if the override's device was absent.
pub data Answer { order: List<Device>, override: Override?, is_applied: Bool }

data MachineRow is Row { policy: json.AsText<Policy> }

// A value for server/db_group to load over. Loading fails if the machine has no row.
pub fn Plan.unloaded() -> Plan {
  Plan { machine: MachineRow { policy: json.AsText(Policy { entries: [], fallback: "unloaded" }) } }
}

pub fn Plan.tables(edit self, edit tables: db_group.Tables) {
  tables.required_row("machine (id)", edit @machine)
  tables.row("pending_override (machine_id)", edit @pending)
}

pub fn Plan.policy(self) -> read Policy { @machine.policy.value }

// An edit was made to a policy that has since been replaced by `saved`.
pub data Outdated { saved: Policy }

// `shown` is the policy that the technician's page showed, or none for a script.
pub fn Plan.set_policy(edit self, take policy: Policy, shown: Policy?) {
  spec before = (old self).policy()
  claim succeeds == (shown is none or shown == some(before) or old policy == before)
  claim @policy() == if succeeds { old policy } else { before }

  // The harm that must never happen: a page replaces a policy that its technician hasn't seen.
  claim if shown is some(seen) and @policy() != before { seen == before }

  if shown is some(seen) and seen != @policy() and policy != @policy() {
    fail Outdated { saved: @policy() }
  }

  @machine.policy = json.AsText(policy)
}

// A second override is refused, since replacing the first would lose it without anyone knowing.
pub fn Plan.set_override(edit self, take override: Override) {
  claim succeeds == (old @pending is none)
  claim if succeeds { @pending == some(old override) }

  if @pending is not none {
    fail error.conflict("This machine already has an override pending. Cancel that one first.")
  }

  @pending = override
}

// This goes by the id, so that a stale page can't cancel a newer override.
pub fn Plan.cancel_override(edit self, id: Int) {
  claim succeeds == (old @pending is some(pending) and pending.id == id)
  claim @pending == if succeeds { none } else { old @pending }

  if @pending?.id != some(id) {
    fail error.conflict("That override is no longer pending. It was handed out or canceled.")
  }

  @pending = none
}

// Hands out the pending override, even if its device is absent (see NOTES.md).
pub fn Plan.start_boot(edit self, present: [Device]) -> Answer {
  claim result.override == old @pending and @pending is none
  claim result.is_applied == (old @pending is some(pending) and present.has(pending.device))
  claim result.order == @policy().boot_order((old @pending)?.device, present)

  override = @pending.take()
  Answer {
    order: @policy().boot_order(override?.device, present),
    is_applied: override is some(taken) and present.has(taken.device),
    override,
  }
}

// The harm that must never happen: a machine is reimaged twice for one override. Whatever it was
// told at one boot, the next only has devices from its policy.
pub fn is_override_forgotten(
  take plan: Plan,
  present: [Device],
  present_next: [Device],
) -> ProofOnly<Bool> {
  claim result

  var state = plan
  spec policy = state.policy()
  _ = state.start_boot(present)
  next = state.start_boot(present_next)
  proof_only(
    next.override is none and every device in next.order {
      device == policy.fallback
        or any entry in policy.entries { entry.device == device or entry.fallback == some(device) }
    }
  )
}
