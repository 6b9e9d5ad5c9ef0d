// The statements for a technician's changes to one machine.
part of fleet

pub fn add(edit tx: Tx, _: Technician, name: MachineName, take policy: Policy) {
  _ = tx.execute_one<Int>("""
    insert into {Machines.rows()} (name, policy) values ({name}, {json.AsText(policy)})
    on conflict (name) do nothing returning id
    """)
    else fail error.conflict("A machine already has that name.")
}

pub fn set_policy(
  edit tx: Tx,
  technician: Technician,
  name: MachineName,
  policy: Policy,
  shown: Policy?,
) {
  claim before Plan.set_policy(_, given, seen) { given == policy and seen == shown }
  claim if succeeds { Plan.set_policy returned _ }

  edit_plan(edit tx, technician, name, plan => plan.set_policy(policy, shown))
}

pub fn set_override(edit tx: Tx, technician: Technician, name: MachineName, device: Device) {
  claim if succeeds {
    any Plan.set_override(_, set) returned _ { set.device == device }
  }

  id = db_group.next_id(edit tx, "pending_override (id)")
  override = Override { id, device, set_by: technician.session.id }
  edit_plan(edit tx, technician, name, plan => plan.set_override(override))
}

pub fn cancel_override(edit tx: Tx, technician: Technician, name: MachineName, id: Int) {
  claim change_plan.calls.size <= 1
  claim if succeeds {
    any Plan.cancel_override(_, named) returned _ { named == id }
  }

  machine = find(edit tx, technician, name)
  change_plan(edit tx, machine.id, plan => {
    claim succeeds == ((old plan).pending?.id == some(id))
    claim if succeeds { plan.pending is none }

    plan.cancel_override(id)
  })
}

// Changes the named machine's plan, in a way that has to keep any pending override.
fn edit_plan<E>(
  edit tx: Tx,
  technician: Technician,
  name: MachineName,
  change: pure fn(edit Plan) fails E | error.Error,
) {
  claim change_plan.calls.size <= 1

  machine = find(edit tx, technician, name)
  change_plan(edit tx, machine.id, plan => {
    // This is proved for each `change` that the program has, including any that's added later.
    claim if succeeds and (old plan).pending is not none { plan.pending == (old plan).pending }

    change(edit plan)
  })
}
