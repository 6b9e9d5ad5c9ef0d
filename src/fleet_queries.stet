// The statements that find machines, their pending overrides and their boots for a technician.
part of fleet

pub data Machine is Row { id: Int, name: Text, policy: json.AsText<Policy> }

pub fn list(edit tx: Tx, _: Technician, wanted: PageRequest) -> Page<Machine> {
  tx.page<Machine>(Machines.rows(), "name", wanted)
}

// Fails with 404 if there's no such machine.
pub fn find(edit tx: Tx, _: Technician, name: MachineName) -> Machine {
  tx.one<Machine>("select * from {Machines.rows()} where name = {name}")
    else fail error.not_found("No machine has that name.")
}

pub data Pending is Row {
  machine_id: Int,
  id: Int,
  device: Text,
  set_by: Text,
  set_at: Moment,
  round_name: Text?,
}

// Returns these machines' pending overrides, by machine. `set_by` is a technician's name.
pub fn pending_overrides(edit tx: Tx, _: Technician, machine_ids: [Int]) -> Map<Int, Pending> {
  found = tx.all<Pending>("""
    select machine_id, pending_override.id, device, setter.name as set_by, set_at,
      (select name from {override_rounds()} its where its.override_id = pending_override.id) as round_name
    from {PendingOverrides.rows()}
    join {members_sql.member_names()} setter on setter.id = pending_override.set_by
    where machine_id = any({machine_ids})
    """)
  Map.of(found, pending => (pending.machine_id, copy pending))
}

pub data Boot is Row {
  id: Int,
  machine_id: Int,
  asked_at: Moment,
  present: List<Text>,
  ignored: List<Text>,
  more_ignored: Int,
  boot_order: List<Text>,
  override_device: Text?,
  override_set_by: Text?,  // a technician's name
  round_name: Text?,
  is_override_applied: Bool,
  outcome: Outcome?,
  detail: Text,
}

fn all_boots() -> sql.Rows<Boot> {
  """
    select boot.id, machine_id, asked_at, present, ignored, more_ignored, boot_order, override_device,
      setter.name as override_set_by, is_override_applied, outcome, detail,
      (select name from {override_rounds()} its where its.override_id = boot.override_id) as round_name
    from {Boots.rows()}
    left join {members_sql.member_names()} setter on setter.id = boot.override_set_by
    """
}

// Newest first.
pub fn history(edit tx: Tx, _: Technician, machine_id: Int, wanted: PageRequest) -> Page<Boot> {
  tx.page<Boot>(all_boots().where("machine_id = {machine_id}"), "id desc", wanted)
}

// Returns the latest boot of each of these machines that has one, by machine.
pub fn last_boots(edit tx: Tx, _: Technician, machine_ids: [Int]) -> Map<Int, Boot> {
  found = tx.all<Boot>("""
    select latest.* from unnest({machine_ids}::bigint[]) wanted (id), lateral (
      select * from {all_boots()} one where one.machine_id = wanted.id order by one.id desc limit 1
    ) latest
    """)
  Map.of(found, boot => (boot.machine_id, copy boot))
}
