// Crashes, outages and lost messages during each request that changes a machine. A request that got
// no clear answer may or may not have been saved, but it's never half done.
import sim
import tasks
import server/scenarios { Reply, TestClient }
import server/test_db
import ./lab {
  all_pending, boot, boots_with_override, enroll, has_pending, order_of, set_override, signed_in,
  submit, with_key, with_server,
}

with scenarios

fn has_override(reply: Reply) -> Bool { reply.end is :status(201) and order_of(reply) != "disk" }

// Each request here is valid. A 4xx would tell its sender that nothing was saved, or not to retry.
fn is_refused(reply: Reply) -> Bool { reply.end is :status(400..=499) }

// One simulation stops at about 300 faults, so this shares out the kinds. Returns its `only` and
// `except`.
fn share_of_faults() -> (List<sim.FaultKind>, List<sim.FaultKind>) {
  each(
    ([:lost_request], []),
    ([:lost_reply, :cut_short], []),
    (sim.FaultKind.all, [:lost_request, :lost_reply, :cut_short]),
  )
}

// A reply can be lost after its boot was saved, so the machine may not see the override at all. The
// history then shows the boot that took it.
test "whatever fails, an override goes to exactly one recorded boot and is never seen twice" {
  set_time_limit(10m)
  (kinds, others) = share_of_faults()
  with_server(() => {
    admin = signed_in("admin")
    machine = enroll(admin, "rack-1", "disk")
    _ = set_override(admin, "rack-1", "usb")
    during = simulate(
      only: kinds,
      except: others,
      () => tasks.map_index(2, _ => boot(machine, "disk usb")),
    )

    expect not during.any(is_refused)
    is_pending = has_pending(admin, "rack-1")
    expect boots_with_override() == if is_pending { 0 } else { 1 }
    expect during.count(has_override) <= boots_with_override()
    if during.all(reply => reply.end is :status(201)) { expect during.count(has_override) == 1 }

    expect order_of(boot(machine, "disk usb")) == if is_pending { "usb disk" } else { "disk" }
    expect boots_with_override() == 1
  })
}

test "whatever fails while an override is set, an accepted one is handed out once" {
  set_time_limit(5m)
  with_server(() => {
    admin = signed_in("admin")
    machine = enroll(admin, "rack-1", "disk")
    during = simulate(() => lab.try_override(admin, "rack-1", "usb"))

    is_pending = has_pending(admin, "rack-1")
    if during.end is :status(303) { expect is_pending }
    expect not is_refused(during)
    expect order_of(boot(machine, "disk usb")) == if is_pending { "usb disk" } else { "disk" }
    expect order_of(boot(machine, "disk usb")) == "disk"
  })
}

test "whatever fails while an override is set with an idempotency key, a retry makes it one" {
  set_time_limit(10m)
  with_server(() => {
    admin = signed_in("admin")
    machine = enroll(admin, "rack-1", "disk")
    job = lab.keyed(admin, "job-1")
    during = simulate(() => lab.try_override(job, "rack-1", "usb"))

    expect not is_refused(during)
    before_retry = order_of(boot(machine, "disk usb"))
    if during.end is :status(303) { expect before_retry == "usb disk" }
    expect lab.try_override(job, "rack-1", "usb").status() == 303
    expect [before_retry, order_of(boot(machine, "disk usb"))].sorted() == ["disk", "usb disk"]
  })
}

test "whatever fails while an override is canceled, it's gone if the technician was told so" {
  set_time_limit(5m)
  with_server(() => {
    admin = signed_in("admin")
    machine = enroll(admin, "rack-1", "disk")
    cancel = set_override(admin, "rack-1", "usb")
    during = simulate(() => submit(admin, cancel))

    is_pending = has_pending(admin, "rack-1")
    if during.end is :status(303) { expect not is_pending }
    expect not is_refused(during)
    expect order_of(boot(machine, "disk usb")) == if is_pending { "usb disk" } else { "disk" }
  })
}

test "whatever fails while a key is replaced, the machine has one key and keeps its override" {
  set_time_limit(5m)
  with_server(() => {
    admin = signed_in("admin")
    first = enroll(admin, "rack-1", "disk")
    _ = set_override(admin, "rack-1", "usb")
    during = simulate(() => submit(admin, "/machines/rack-1/key", [("password", lab.password)]))

    expect not is_refused(during)
    expect test_db.rows("select id from st_key").size == 1
    with_first = boot(first, "disk usb")
    if during.end is :status(200) {
      expect with_first.status() == 401
      expect order_of(boot(with_key(lab.key_in(during)), "disk usb")) == "usb disk"
    } else if with_first.status() == 401 {
      // The page with the new key was lost, so the technician makes another.
      expect order_of(boot(with_key(lab.new_key(admin, "rack-1")), "disk usb")) == "usb disk"
    } else {
      expect order_of(with_first) == "usb disk"
    }
  })
}

test "whatever fails during a report, sending it again saves it" {
  set_time_limit(5m)
  with_server(() => {
    machine = enroll(signed_in("admin"), "rack-1", "disk")
    id = boot(machine, "disk").int_at("id")
    during = simulate(() => lab.report(machine, id, "failed", "no kernel"))

    expect not is_refused(during)
    if during.end is not :status(204) {
      expect lab.report(machine, id, "failed", "no kernel").status() == 204
    }

    expect test_db.rows("select outcome, detail from boot") == [["failed", "no kernel"]]
  })
}

// A 409 would make the loader start a new boot.
test "whatever fails during a resume, it changes nothing and can be sent again" {
  set_time_limit(5m)
  with_server(() => {
    machine = enroll(signed_in("admin"), "rack-1", "disk")
    id = boot(machine, "disk usb").int_at("id")
    before = test_db.rows("select * from boot")
    during = simulate(() => lab.resume(machine, "disk usb"))

    expect not is_refused(during)
    if during.end is :status(200) { expect lab.resumes(during, id, "disk") }
    expect lab.resumes(lab.resume(machine, "disk usb"), id, "disk")
    expect test_db.rows("select * from boot") == before
  })
}

test "whatever fails, a machine that has an override pending keeps it and isn't told to resume" {
  set_time_limit(5m)
  with_server(() => {
    admin = signed_in("admin")
    machine = enroll(admin, "rack-1", "disk")
    _ = boot(machine, "disk usb")
    _ = set_override(admin, "rack-1", "usb")
    before = test_db.rows("select * from boot")
    during = simulate(() => lab.resume(machine, "disk usb"))

    expect during.end is not :status(200..=299)
    if is_refused(during) { expect lab.cannot_resume(during, "pending") }
    expect lab.cannot_resume(lab.resume(machine, "disk usb"), "pending")
    expect test_db.rows("select * from boot") == before and all_pending() == ["rack-1 usb"]
  })
}

test "whatever fails while a round is started or retried, it sets all or none, and only once" {
  set_time_limit(15m)
  is_retry = each(false, true)
  (kinds, others) = share_of_faults()
  with_server(() => {
    admin = signed_in("admin")
    machines = ["a-1", "a-2"].map(name => enroll(admin, name, "disk"))
    if is_retry {
      lab.start_round(admin, "week-2", "a-*")
      _ = submit(admin, "/rounds/week-2/cancel")
    }

    during = simulate(only: kinds, except: others, () => start_or_retry(admin, is_retry))

    expect not is_refused(during)
    is_saved = not all_pending().is_empty()
    if during.end is :status(303) { expect is_saved }
    for machine in machines {
      expect order_of(boot(machine, "disk installer"))
        == if is_saved { "installer disk" } else { "disk" }
    }

    expect start_or_retry(admin, is_retry).status() == if is_saved { 409 } else { 303 }
    expect all_pending().size == if is_saved { 0 } else { 2 }
    expect lab.round_counts(admin, "week-2")
      .contains(if is_saved { "2 No report" } else { "2 Waiting" })
  })
}

fn start_or_retry(technician: TestClient, is_retry: Bool) -> Reply {
  if is_retry {
    lab.retry(technician, "week-2", "a-1 a-2", 0)
  } else {
    lab.try_round(technician, "week-2", "a-*")
  }
}

test "whatever fails while a round is canceled, it cancels all of its overrides or none" {
  set_time_limit(10m)
  with_server(() => {
    admin = signed_in("admin")
    for name in ["a-1", "a-2"] { lab.add_machine(admin, name, "disk") }
    lab.start_round(admin, "week-2", "a-*")
    during = simulate(() => submit(admin, "/rounds/week-2/cancel"))

    expect not is_refused(during) and all_pending().size != 1
    if during.end is :status(303) { expect all_pending() == [] }
  })
}
