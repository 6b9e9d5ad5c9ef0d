// Every statement about the lab's machines. Each function takes the caller whom it's for, so a
// route can't reach it without having admitted one.
part fleet_rounds

import error
import json { Json }
import sql { Row }
import server/db { Db, Page, PageRequest, Tx }
import server/db_group
import server/members_sql
import server/row
import server/tables
import ./access { OwnMachine, Technician }
import ./machine_name { MachineName }
import ./outcome { Outcome }
import ./plan { Answer, Override, Plan }
import ./policy { Device, Policy }
import ./presence { Presence }
import ./resume { PastBoot }
import ./round { Draft, Member, Progress, RetryForm, RoundName }

type Machines {}
Machines is tables.Shared { name = "machine" }

type PendingOverrides {}
PendingOverrides is tables.Shared { name = "pending_override" }

type Boots {}
Boots is tables.Shared { name = "boot" }

pub data Machine is Row { id: Int, name: Text, policy: json.AsText<Policy> }

pub fn list(edit tx: Tx, _: Technician, wanted: PageRequest) -> Page<Machine> {
  tx.page<Machine>(Machines.rows(), "name", wanted)
}

// Fails with 404 if there's no such machine.
pub fn find(edit tx: Tx, _: Technician, name: MachineName) -> Machine {
  tx.one<Machine>("select * from {Machines.rows()} where name = {name}")
    else fail error.not_found("No machine has that name.")
}

pub data Pending is Row {
  machine_id: Int,
  id: Int,
  device: Text,
  set_by: Text,
  set_at: Moment,
  round_name: Text?,
}

// Returns these machines' pending overrides, by machine. `set_by` is a technician's name.
pub fn pending_overrides(edit tx: Tx, _: Technician, machine_ids: [Int]) -> Map<Int, Pending> {
  found = tx.all<Pending>("""
    select machine_id, pending_override.id, device, setter.name as set_by, set_at,
      (select name from {override_rounds()} its where its.override_id = pending_override.id) as round_name
    from {PendingOverrides.rows()}
    join {members_sql.member_names()} setter on setter.id = pending_override.set_by
    where machine_id = any({machine_ids})
    """)
  Map.of(found, pending => (pending.machine_id, copy pending))
}

pub fn add(edit tx: Tx, _: Technician, name: MachineName, take policy: Policy) {
  _ = tx.execute_one<Int>("""
    insert into {Machines.rows()} (name, policy) values ({name}, {json.AsText(policy)})
    on conflict (name) do nothing returning id
    """)
    else fail error.conflict("A machine already has that name.")
}

pub fn set_policy(
  edit tx: Tx,
  technician: Technician,
  name: MachineName,
  policy: Policy,
  shown: Policy?,
) {
  claim before Plan.set_policy(_, given, seen) { given == policy and seen == shown }
  claim if succeeds { Plan.set_policy returned _ }

  edit_plan(edit tx, technician, name, plan => plan.set_policy(policy, shown))
}

pub fn set_override(edit tx: Tx, technician: Technician, name: MachineName, device: Device) {
  claim if succeeds {
    any Plan.set_override(_, set) returned _ { set.device == device }
  }

  id = db_group.next_id(edit tx, "pending_override (id)")
  override = Override { id, device, set_by: technician.session.id }
  edit_plan(edit tx, technician, name, plan => plan.set_override(override))
}

pub fn cancel_override(edit tx: Tx, technician: Technician, name: MachineName, id: Int) {
  claim change_plan.calls.size <= 1
  claim if succeeds {
    any Plan.cancel_override(_, named) returned _ { named == id }
  }

  machine = find(edit tx, technician, name)
  change_plan(edit tx, machine.id, plan => {
    claim succeeds == ((old plan).pending?.id == some(id))
    claim if succeeds { plan.pending is none }

    plan.cancel_override(id)
  })
}

// Consumes any override and records the boot. Returns the boot's id too.
pub fn start_boot(edit tx: Tx, machine: OwnMachine, presence: Presence) -> (Int, Answer) {
  // One plan is asked once, and it's the caller's own.
  claim before change_plan(_, machine_id, _) { machine_id == machine.id }
  claim change_plan.calls.size <= 1
  claim Plan.start_boot.calls.size <= 1
  claim if succeeds {
    any Plan.start_boot(_, seen) returned given { seen == presence.devices and given == result.1 }
  }

  // The history gets one boot, which is that machine's and has that answer.
  claim save_boot.calls.size <= 1
  claim if succeeds {
    any save_boot(_, boot) returned _ {
      boot.id == result.0 and records(boot, machine.id, presence, result.1)
    }
  }

  answer = change_plan(edit tx, machine.id, plan => {
    claim succeeds and result.override == (old plan).pending and plan.pending is none
    claim succeeds
      and result.order == (old plan).policy().boot_order(result.override?.device, presence.devices)

    plan.start_boot(presence.devices)
  })

  id = db_group.next_id(edit tx, "boot (id)")
  save_boot(edit tx, NewBoot {
    id,
    machine_id: machine.id,
    present: presence.devices,
    ignored: presence.ignored,
    more_ignored: presence.more_ignored,
    boot_order: answer.order,
    override_id: answer.override?.id,
    override_device: answer.override?.device,
    override_set_by: answer.override?.set_by,
    is_override_applied: answer.is_applied,
  })

  (id, answer)
}

data NewBoot is Row {
  id: Int,
  machine_id: Int,
  present: List<Device>,
  ignored: List<Text>,
  more_ignored: Int,
  boot_order: List<Device>,
  override_id: Int?,
  override_device: Device?,
  override_set_by: Text?,
  is_override_applied: Bool,
}

spec fn records(boot: NewBoot, machine_id: Int, presence: Presence, answer: Answer) -> Bool {
  boot.machine_id == machine_id
    and boot.present == presence.devices
    and boot.ignored == presence.ignored
    and boot.more_ignored == presence.more_ignored
    and boot.boot_order == answer.order
    and boot.is_override_applied == answer.is_applied
    and match answer.override {
      some(taken) => boot.override_id == some(taken.id)
        and boot.override_device == some(taken.device)
        and boot.override_set_by == some(taken.set_by)
      none =>
        boot.override_id is none and boot.override_device is none and boot.override_set_by is none
    }
}

fn save_boot(edit tx: Tx, boot: NewBoot) {
  claim any Tx.insert<Boots, sql.Everyone, NewBoot>(_, _, row) returned _ { row == boot }
  claim Tx.insert.calls.size <= 1
  claim never uses Db.write except [Tx.insert]

  tx.insert(Boots.rows(), boot)
}

// Returns the machine's latest boot, or fails with 409 if it can't go on with that. This only
// reads, so it needs no lock on the plan: the transaction sees the boots and the plan at one
// moment.
pub fn resume_boot(edit tx: Tx, machine: OwnMachine, present: [Device]) -> PastBoot {
  // It's the boot that was found for the caller's own machine, and it passed the check.
  claim if succeeds {
    any latest_boot(_, own) returned found { own.id == machine.id and found == some(result) }
  }

  claim if succeeds {
    any saved_policy(_, own) returned policy {
      own.id == machine.id and resume.can_go_on(result, policy, present)
    }
  }

  // The harm that must never happen: a stuck machine is kept from its rescue.
  claim if succeeds {
    any has_pending(_, own) returned false { own.id == machine.id }
  }

  if has_pending(edit tx, machine) {
    fail resume.refusal("An override is pending, which only a new boot can take.")
  }

  boot = latest_boot(edit tx, machine) else fail resume.refusal("This machine has never booted.")
  boot.check_resumable(saved_policy(edit tx, machine), present)
  boot
}

fn has_pending(edit tx: Tx, machine: OwnMachine) -> Bool {
  tx.one<Int>("select id from {PendingOverrides.rows()} where machine_id = {machine.id}")
    is not none
}

fn latest_boot(edit tx: Tx, machine: OwnMachine) -> PastBoot? {
  tx.one<PastBoot>("""
    select id, present, boot_order, is_override_applied, outcome is not null as has_report
    from {Boots.rows()} where machine_id = {machine.id} order by id desc limit 1
    """)
}

fn saved_policy(edit tx: Tx, machine: OwnMachine) -> Policy {
  saved = row.required(tx.one<Machine>("select * from {Machines.rows()} where id = {machine.id}"))
  saved.policy.value
}

data Reported { machine_id: Int, id: Int, outcome: Outcome?, detail: Text }
Reported is Row { keyed_by = ["machine_id", "id"] }

// The first report is final, but may be sent again. Another machine's boot gets 404.
pub fn report(edit tx: Tx, machine: OwnMachine, boot_id: Int, outcome: Outcome, detail: Str) {
  own_boots = Boots.rows().where("machine_id = {machine.id}")
  saved = error.found(tx.one<Reported>("select * from {own_boots} where id = {boot_id} for update"))
  sent = Reported { machine_id: machine.id, id: boot_id, outcome, detail }
  if saved == sent { return }
  if saved.outcome is not none {
    fail error.conflict("That boot already has a different report.", code: "already_reported")
  }

  tx.save(own_boots, saved, sent)
}

pub data Boot is Row {
  id: Int,
  machine_id: Int,
  asked_at: Moment,
  present: List<Text>,
  ignored: List<Text>,
  more_ignored: Int,
  boot_order: List<Text>,
  override_device: Text?,
  override_set_by: Text?,  // a technician's name
  round_name: Text?,
  is_override_applied: Bool,
  outcome: Outcome?,
  detail: Text,
}

fn all_boots() -> sql.Rows<Boot> {
  """
    select boot.id, machine_id, asked_at, present, ignored, more_ignored, boot_order, override_device,
      setter.name as override_set_by, is_override_applied, outcome, detail,
      (select name from {override_rounds()} its where its.override_id = boot.override_id) as round_name
    from {Boots.rows()}
    left join {members_sql.member_names()} setter on setter.id = boot.override_set_by
    """
}

// Newest first.
pub fn history(edit tx: Tx, _: Technician, machine_id: Int, wanted: PageRequest) -> Page<Boot> {
  tx.page<Boot>(all_boots().where("machine_id = {machine_id}"), "id desc", wanted)
}

// Returns the latest boot of each of these machines that has one, by machine.
pub fn last_boots(edit tx: Tx, _: Technician, machine_ids: [Int]) -> Map<Int, Boot> {
  found = tx.all<Boot>("""
    select latest.* from unnest({machine_ids}::bigint[]) wanted (id), lateral (
      select * from {all_boots()} one where one.machine_id = wanted.id order by one.id desc limit 1
    ) latest
    """)
  Map.of(found, boot => (boot.machine_id, copy boot))
}

// Every change to a plan but a boot or a cancel.
fn edit_plan<E>(
  edit tx: Tx,
  technician: Technician,
  name: MachineName,
  change: pure fn(edit Plan) fails E | error.Error,
) {
  claim change_plan.calls.size <= 1

  machine = find(edit tx, technician, name)
  change_plan(edit tx, machine.id, plan => {
    // This is proved for each `change` that the program has, including any that's added later.
    claim if succeeds and (old plan).pending is not none { plan.pending == (old plan).pending }

    change(edit plan)
  })
}

// The machine's Plan stays locked until the transaction ends.
fn change_plan<T: Owned, E>(
  edit tx: Tx,
  machine_id: Int,
  change: pure fn(edit Plan) -> T fails E | error.Error,
) -> T {
  // It updates that machine's plan alone, and writes nothing else.
  claim never uses Db.write except [db_group.update]
  claim db_group.update.calls.size <= 1
  claim before db_group.key(values) { values == ["{machine_id}"] }

  key = db_group.key(["{machine_id}"])
  db_group.update(edit tx, key, Plan.unloaded(), Plan.tables, _ => true, change).0
}

// Like `change_plan`, for the machine of each of a round's overrides. It works in batches, since
// those machines' boots wait until the transaction ends.
fn change_plans<T: Owned>(
  edit tx: Tx,
  overrides: [RoundOverride],
  change: pure fn(edit Plan, RoundOverride) -> T fails error.Error,
) -> List<T> {
  claim never uses Db.write except [db_group.update_each]

  db_group.update_each(
    edit tx,
    overrides,
    Plan.unloaded(),
    (plan, groups, own) => groups.add(
      db_group.key(["{own.machine_id}"]),
      edit plan,
      Plan.tables,
      _ => true,
    ),
    change,
  )
}
