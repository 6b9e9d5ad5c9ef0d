// The statements for a machine's own requests: its boots, resumes and reports.
part of fleet

// Consumes any override and records the boot. Returns the boot's id too.
pub fn start_boot(edit tx: Tx, machine: OwnMachine, presence: Presence) -> (Int, Answer) {
  // One plan is asked once, and it's the caller's own.
  claim before change_plan(_, machine_id, _) { machine_id == machine.id }
  claim change_plan.calls.size <= 1
  claim Plan.start_boot.calls.size <= 1
  claim if succeeds {
    any Plan.start_boot(_, seen) returned given { seen == presence.devices and given == result.1 }
  }

  // The history gets one boot, which is that machine's and has that answer.
  claim save_boot.calls.size <= 1
  claim if succeeds {
    any save_boot(_, boot) returned _ {
      boot.id == result.0 and records(boot, machine.id, presence, result.1)
    }
  }

  answer = change_plan(edit tx, machine.id, plan => {
    claim succeeds and result.override == (old plan).pending and plan.pending is none
    claim succeeds
      and result.order == (old plan).policy().boot_order(result.override?.device, presence.devices)

    plan.start_boot(presence.devices)
  })

  id = db_group.next_id(edit tx, "boot (id)")
  save_boot(edit tx, NewBoot {
    id,
    machine_id: machine.id,
    present: presence.devices,
    ignored: presence.ignored,
    more_ignored: presence.more_ignored,
    boot_order: answer.order,
    override_id: answer.override?.id,
    override_device: answer.override?.device,
    override_set_by: answer.override?.set_by,
    is_override_applied: answer.is_applied,
  })

  (id, answer)
}

data NewBoot is Row {
  id: Int,
  machine_id: Int,
  present: List<Device>,
  ignored: List<Text>,
  more_ignored: Int,
  boot_order: List<Device>,
  override_id: Int?,
  override_device: Device?,
  override_set_by: Text?,
  is_override_applied: Bool,
}

spec fn records(boot: NewBoot, machine_id: Int, presence: Presence, answer: Answer) -> Bool {
  boot.machine_id == machine_id
    and boot.present == presence.devices
    and boot.ignored == presence.ignored
    and boot.more_ignored == presence.more_ignored
    and boot.boot_order == answer.order
    and boot.is_override_applied == answer.is_applied
    and match answer.override {
      some(taken) => boot.override_id == some(taken.id)
        and boot.override_device == some(taken.device)
        and boot.override_set_by == some(taken.set_by)
      none =>
        boot.override_id is none and boot.override_device is none and boot.override_set_by is none
    }
}

fn save_boot(edit tx: Tx, boot: NewBoot) {
  claim any Tx.insert<Boots, sql.Everyone, NewBoot>(_, _, row) returned _ { row == boot }
  claim Tx.insert.calls.size <= 1
  claim never uses Db.write except [Tx.insert]

  tx.insert(Boots.rows(), boot)
}

// Returns the machine's latest boot, or fails with 409 if it can't go on with that. This only
// reads, so it needs no lock on the plan: the transaction sees the boots and the plan at one
// moment.
pub fn resume_boot(edit tx: Tx, machine: OwnMachine, present: [Device]) -> PastBoot {
  // It's the boot that was found for the caller's own machine, and it passed the check.
  claim if succeeds {
    any latest_boot(_, own) returned found { own.id == machine.id and found == some(result) }
  }

  claim if succeeds {
    any saved_policy(_, own) returned policy {
      own.id == machine.id and resume.can_go_on(result, policy, present)
    }
  }

  // The harm that must never happen: a stuck machine is kept from its rescue.
  claim if succeeds {
    any has_pending(_, own) returned false { own.id == machine.id }
  }

  if has_pending(edit tx, machine) {
    fail resume.refusal("An override is pending, which only a new boot can take.")
  }

  boot = latest_boot(edit tx, machine) else fail resume.refusal("This machine has never booted.")
  boot.check_resumable(saved_policy(edit tx, machine), present)
  boot
}

fn has_pending(edit tx: Tx, machine: OwnMachine) -> Bool {
  tx.one<Int>("select id from {PendingOverrides.rows()} where machine_id = {machine.id}")
    is not none
}

fn latest_boot(edit tx: Tx, machine: OwnMachine) -> PastBoot? {
  tx.one<PastBoot>("""
    select id, present, boot_order, is_override_applied, outcome is not null as has_report
    from {Boots.rows()} where machine_id = {machine.id} order by id desc limit 1
    """)
}

fn saved_policy(edit tx: Tx, machine: OwnMachine) -> Policy {
  saved = row.required(tx.one<Machine>("select * from {Machines.rows()} where id = {machine.id}"))
  saved.policy.value
}

data Reported { machine_id: Int, id: Int, outcome: Outcome?, detail: Text }
Reported is Row { keyed_by = ["machine_id", "id"] }

// The first report is final, but may be sent again. Another machine's boot gets 404.
pub fn report(edit tx: Tx, machine: OwnMachine, boot_id: Int, outcome: Outcome, detail: Str) {
  own_boots = Boots.rows().where("machine_id = {machine.id}")
  saved = error.found(tx.one<Reported>("select * from {own_boots} where id = {boot_id} for update"))
  sent = Reported { machine_id: machine.id, id: boot_id, outcome, detail }
  if saved == sent { return }
  if saved.outcome is not none {
    fail error.conflict("That boot already has a different report.", code: "already_reported")
  }

  tx.save(own_boots, saved, sent)
}
