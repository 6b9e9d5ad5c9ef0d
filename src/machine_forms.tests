import server/scenarios { kill, start, wait }
import ./lab {
  OpenForm, boot, enroll, first_policy, has_pending, keyed, open_policy, order_of, redirects_to,
  save, signed_in, submit, try_adding, try_override, with_server,
}

with scenarios

test "a machine's policy is shown, and can be edited without touching another's" {
  with_server(() => {
    admin = signed_in("admin")
    lab.add_machine(admin, "rack-1", "usb else disk\r\nnetwork")
    lab.add_machine(admin, "rack-2", "dvd")
    expect admin.get("/").body.contains("usb else disk, network <small>(fallback: shell)")
    expect admin.get("/machines/rack-1").body.contains(">usb else disk\nnetwork</textarea>")

    expect redirects_to(lab.set_policy(admin, "rack-1", "network", "rescue"), "/machines/rack-1")
    expect admin.get("/").body.contains(">network <small>(fallback: rescue)")
    expect admin.get("/").body.contains(">dvd <small>(fallback: shell)")
  })
}

test "a bad name or policy is refused, and changes nothing" {
  with_server(() => {
    admin = signed_in("admin")
    lab.add_machine(admin, "rack-1", "usb")
    before = admin.get("/").body

    expect try_adding(admin, "rack-1").status() == 409
    for name in ["", "..", "Rack", "a/b", "<b>"] { expect try_adding(admin, name).status() == 400 }
    expect try_adding(admin, "rack-2", fallback: "").status() == 400
    expect try_adding(admin, "rack-2", entries: "usb disk").contains("Line 1 ")
    expect lab.set_policy(admin, "rack-1", "disk\nUSB").contains("Line 2 ")
    expect lab.set_policy(admin, "rack-1", "disk", "").status() == 400
    for shown in ["", "usb", "\{}", "null"] {
      fields: List<(Str, Str)> = [("entries", "disk"), ("fallback", "shell"), ("shown", shown)]
      expect submit(admin, "/machines/rack-1/policy", fields).status() == 400
    }

    expect lab.set_policy(admin, "rack-2", "disk").status() == 404
    expect admin.get("/machines/rack-2").status() == 404
    expect admin.get("/").body == before
  })
}

test "an outdated policy form saves nothing, and leads to a page that can" {
  with_server(() => {
    admin = signed_in("admin")
    ann = lab.hire(admin, "ann")
    machine = enroll(admin, "rack-1", "usb else disk\nnetwork")
    (first, second) = (open_policy(admin, "rack-1"), open_policy(ann, "rack-1"))
    _ = lab.set_override(admin, "rack-1", "usb")
    _ = boot(machine, "disk")
    for _ in 0..2 {
      expect redirects_to(save(admin, OpenForm { ..first, entries: "network" }), "/machines/rack-1")
    }

    refused =
      save(ann, OpenForm { ..second, entries: "usb else disk\r\nnetwork", fallback: "rescue" })
    expect refused.status() == 409
    expect refused.body.contains("Saved: network <small>(fallback: shell)")
    expect first_policy(admin) == "network (fallback: shell)"

    again = lab.policy_form(refused)
    expect again.entries == "usb else disk\r\nnetwork" and again.fallback == "rescue"
    expect redirects_to(save(ann, again), "/machines/rack-1")
    expect first_policy(admin) == "usb else disk, network (fallback: rescue)"
  })
}

test "a repeated idempotency key sets nothing, even after the boot and a restart" {
  with_server(() => {
    admin = signed_in("admin")
    machine = enroll(admin, "rack-1", "usb else disk\nnetwork")
    lab.add_machine(admin, "rack-2", "disk")
    job = keyed(admin, "job-1")
    expect redirects_to(try_override(job, "rack-1", "installer"), "/machines/rack-1")
    expect order_of(boot(machine, "disk installer")) == "installer disk"

    start([])
    expect redirects_to(try_override(job, "rack-1", "installer"), "/machines/rack-1")
    second = boot(machine, "disk installer")
    expect order_of(second) == "disk" and second.json_at("override") == "null"

    expect try_override(job, "rack-1", "usb").status() == 409
    expect try_override(job, "rack-2", "installer").status() == 409
    expect not has_pending(admin, "rack-1") and not has_pending(admin, "rack-2")
  })
}

test "a refused request doesn't use up its idempotency key" {
  with_server(() => {
    admin = signed_in("admin")
    lab.add_machine(admin, "rack-2", "disk")
    cancel = lab.set_override(admin, "rack-2", "usb")
    job = keyed(admin, "job-2")
    expect try_override(job, "rack-2", "installer").status() == 409
    expect try_override(job, "rack-2", "USB").status() == 400
    expect try_override(job, "rack-3", "installer").status() == 404

    expect submit(admin, cancel).status() == 303
    expect try_override(job, "rack-2", "installer").status() == 303
    expect admin.get("/machines/rack-2").body.contains("Pending override: <b>installer</b>")
  })
}

test "an idempotency key outlasts its override, its session and a year, and is one technician's" {
  with_server(() => {
    admin = signed_in("admin")
    lab.add_machine(admin, "rack-1", "disk")
    key = "x".repeat(5_000)
    _ = lab.hire(admin, "ann")
    expect submit(admin, lab.set_override(keyed(admin, key), "rack-1", "usb")).status() == 303

    kill()
    wait(366 * 24h)
    start([])
    again = signed_in("admin")
    fields: List<(Str, Str)> = [("note", "another try"), ("device", "usb")]
    expect submit(keyed(again, key), "/machines/rack-1/override", fields).status() == 303
    expect not has_pending(again, "rack-1")
    _ = lab.set_override(keyed(signed_in("ann"), key), "rack-1", "usb")
  })
}

test "with no idempotency key or an empty one, each request is a new override" {
  with_server(() => {
    admin = signed_in("admin")
    machine = enroll(admin, "rack-1", "disk")
    for sender in [admin, admin, keyed(admin, ""), keyed(admin, "")] {
      expect try_override(sender, "rack-1", "usb").status() == 303
      expect order_of(boot(machine, "disk usb")) == "usb disk"
    }
  })
}
