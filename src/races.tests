// An override among simultaneous requests, and among faults.
import tasks
import server/scenarios { Reply }
import server/test_db
import ./lab { boot, enroll, has_pending, order_of, set_override, signed_in, submit, with_server }

with scenarios

fn has_override(reply: Reply) -> Bool { reply.end is :status(201) and order_of(reply) != "disk" }

fn boots_with_override() -> Int {
  test_db.rows("select id from boot where override_id is not null").size
}

test "of several requests at once, exactly one gets the override" {
  set_time_limit(120s)
  with_server(() => {
    admin = signed_in("admin")
    machine = enroll(admin, "rack-1", "disk")
    _ = set_override(admin, "rack-1", "usb")
    replies = simulate(only: [], () => tasks.map_index(3, _ => boot(machine, "disk usb")))
    expect replies.map(order_of).sorted() == ["disk", "disk", "usb disk"]
    expect replies.count(reply => reply.json_at("override") != "null") == 1
    expect boots_with_override() == 1 and not has_pending(admin, "rack-1")
  })
}

test "a cancel that races a boot succeeds only if the machine didn't get the override" {
  set_time_limit(120s)
  with_server(() => {
    admin = signed_in("admin")
    machine = enroll(admin, "rack-1", "disk")
    cancel = set_override(admin, "rack-1", "usb")
    (canceled, booted) = simulate(
      only: [],
      () => tasks.all(() => submit(admin, cancel), () => boot(machine, "disk usb")),
    )
    expect (canceled.status(), order_of(booted)) is (303, "disk") | (409, "usb disk")
    expect not has_pending(admin, "rack-1")
  })
}

test "of two overrides that race each other and a boot, each accepted one is handed out once" {
  set_time_limit(120s)
  with_server(() => {
    admin = signed_in("admin")
    machine = enroll(admin, "rack-1", "disk")
    (usb, dvd, during) = simulate(
      only: [],
      () => tasks.all(
        () => lab.try_override(admin, "rack-1", "usb").status(),
        () => lab.try_override(admin, "rack-1", "dvd").status(),
        () => order_of(boot(machine, "disk dvd usb")),
      ),
    )
    orders = [during, order_of(boot(machine, "disk dvd usb"))]
    expect (usb, dvd) is (303, 303) | (303, 409) | (409, 303)
    expect orders.has("usb disk") == (usb == 303) and orders.has("dvd disk") == (dvd == 303)
    expect order_of(boot(machine, "disk dvd usb")) == "disk"
  })
}

// A reply can be lost after its boot was saved, so the machine may not see the override at all. The
// history then shows the boot that took it.
test "whatever fails, an override goes to exactly one recorded boot and is never seen twice" {
  set_time_limit(5m)
  with_server(() => {
    admin = signed_in("admin")
    machine = enroll(admin, "rack-1", "disk")
    _ = set_override(admin, "rack-1", "usb")
    during = simulate(() => tasks.map_index(2, _ => boot(machine, "disk usb")))

    is_pending = has_pending(admin, "rack-1")
    expect boots_with_override() == if is_pending { 0 } else { 1 }
    expect during.count(has_override) <= boots_with_override()
    if during.all(reply => reply.end is :status(201)) { expect during.count(has_override) == 1 }

    expect order_of(boot(machine, "disk usb")) == if is_pending { "usb disk" } else { "disk" }
    expect boots_with_override() == 1
  })
}
