import server/scenarios
import ./lab {
  boot, cells, enroll, linked_rounds, next_page, report, set_override, signed_in, with_server,
}

with scenarios

test "a machine's page has its own boots, newest first" {
  with_server(() => {
    admin = signed_in("admin")
    (machine, other) = (enroll(admin, "rack-1", "disk"), enroll(admin, "rack-2", "dvd"))
    expect admin.get("/machines/rack-1").contains("No boots yet.")

    _ = set_override(admin, "rack-1", "usb")
    _ = report(machine, boot(machine, "disk usb").int_at("id"), "failed", "<i>no</i> kernel")
    _ = set_override(admin, "rack-1", "dvd")
    _ = report(machine, boot(machine, "disk").int_at("id"), "succeeded")
    _ = (boot(other, "dvd"), boot(machine, "usb"))

    expect cells(admin.get("/machines/rack-1")).map(row => row[1..].join(" | ")) == [
      "usb | shell |  | No report",
      "disk | disk | dvd was absent, so not applied set by admin | Succeeded",
      "disk, usb | usb, disk | usb set by admin | Failed &lt;i&gt;no&lt;/i&gt; kernel",
    ]
  })
}

test "the first page has each machine's policy, pending override and last boot" {
  with_server(() => {
    admin = signed_in("admin")
    machine = enroll(admin, "rack-2", "usb else disk")
    lab.add_machine(admin, "rack-1", "dvd")
    _ = set_override(admin, "rack-1", "usb")
    earlier = boot(machine, "disk").int_at("id")
    _ = report(machine, boot(machine, "disk").int_at("id"), "failed")
    _ = report(machine, earlier, "succeeded")

    [first, second] = cells(admin.get("/")) else panic("there should be two rows")
    expect first[..2] == ["rack-1", "dvd (fallback: shell)"]
    expect first[2].starts_with("usb set by admin") and first[3] == "Never"
    expect second[..3] == ["rack-2", "usb else disk (fallback: shell)", ""]
    expect second[3].starts_with("Failed 2027-03-01 ")
  })
}

test "long lists go on to another page" {
  with_server(() => {
    admin = signed_in("admin")
    machine = enroll(admin, "a", "disk")
    for n in 1..=21 { _ = boot(machine, "disk{n}") }
    latest = admin.get("/machines/a")
    expect cells(latest).size == 20
    expect cells(admin.get("/machines/a{next_page(latest)}")).map(row => copy row[1]) == ["disk1"]

    lab.add_machine(admin, "b", "disk")
    first = admin.get("/?limit=1")
    expect cells(admin.get("/{next_page(first)}")).map(row => copy row[0]) == ["b"]
  })
}

test "a round's override links to that round, whether it's pending or in the history" {
  with_server(() => {
    admin = signed_in("admin")
    machine = enroll(admin, "rack-1", "disk")
    _ = set_override(admin, "rack-1", "usb")
    expect linked_rounds(admin.get("/")) == []
    _ = boot(machine, "usb")
    lab.start_round(admin, "first", "rack-1")
    _ = boot(machine, "disk")
    lab.start_round(admin, "second", "rack-1")

    for path in ["/", "/machines/rack-1"] {
      expect linked_rounds(admin.get(path)) == ["second", "first"]
    }

    expect cells(admin.get("/machines/rack-1")).map(row => copy row[3])
      == ["installer was absent, so not applied set by admin in round first", "usb set by admin"]
  })
}
