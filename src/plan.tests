fn installer(id: Int = 1) -> Override { Override { id, device: "installer", set_by: "ann" } }

fn plan_with_override() -> Plan {
  var plan = Plan.unloaded()
  plan.set_policy(
    Policy { entries: [policy.Entry { device: "disk" }], fallback: "shell" },
    shown: none,
  )
  plan.set_override(installer())
  plan
}

test "an override leads one boot, and not the next" {
  var plan = plan_with_override()
  expect plan.start_boot(["disk", "installer"])
    == Answer { order: ["installer", "disk"], override: installer(), is_applied: true }
  expect plan.start_boot(["disk", "installer"])
    == Answer { order: ["disk"], override: none, is_applied: false }
}

test "an override whose device is absent is used up, and doesn't wait for it" {
  var plan = plan_with_override()
  expect plan.start_boot(["disk"])
    == Answer { order: ["disk"], override: installer(), is_applied: false }
  expect plan.start_boot(["disk", "installer"]).order == ["disk"]
}

test "a pending override has to be canceled, by its own id, before another is set" {
  var plan = plan_with_override()
  expect plan.set_override(installer(2)) fails error.Error { status: 409, .. }
  expect plan.cancel_override(2) fails error.Error { status: 409, .. }
  plan.cancel_override(1)
  plan.set_override(installer(2))
  expect plan.pending == installer(2)
}
