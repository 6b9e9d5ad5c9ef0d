// Whether a boot loader that has restarted can go on with its machine's latest boot.
import error
import sql { Row }
import ./policy { Device, Policy }

pub data PastBoot is Row {
  id: Int,
  present: List<Device>,
  boot_order: List<Device>,
  is_override_applied: Bool,
  has_report: Bool,
}

// Fails with 409 unless this boot can go on, with the policy and the devices as they are now.
pub fn PastBoot.check_resumable(self, policy: Policy, present: [Device]) {
  claim succeeds == can_go_on(self, policy, present)

  // The harm that must never happen: a restart reimages a machine again, or boots it from a device
  // that's gone or that a technician has taken out of its policy.
  claim if succeeds {
    every device in @boot_order {
      device == policy.fallback
        or (present.has(device) and any entry in policy.entries {
          entry.device == device or entry.fallback == some(device)
        })
    }
  }

  if @has_report { fail refusal("The latest boot already has a report.") }

  // Sending its order again would hand out the override a second time.
  if @is_override_applied {
    fail refusal("The latest boot applied an override, which is only handed out once.")
  }

  if Set.of(present) != Set.of(@present) {
    fail refusal("The devices present aren't those of the latest boot.")
  }

  if policy.boot_order(none, present) != @boot_order {
    fail refusal("A policy edit has changed the order since the latest boot.")
  }
}

pub fn refusal(why: error.Sentence) -> error.Error { error.conflict(why, code: "cannot_resume") }

pub spec fn can_go_on(boot: PastBoot, policy: Policy, present: [Device]) -> Bool {
  not boot.has_report
    and not boot.is_override_applied
    and present.all(device => boot.present.has(device))
    and boot.present.all(device => present.has(device))
    and boot.boot_order == policy.boot_order(none, present)
}
