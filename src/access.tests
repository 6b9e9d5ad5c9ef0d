import server/access_test { Customer }
import server/scenarios { anonymous, as_user }
import server/two_worlds
import ./lab {
  boot, enroll, hire, order_of, password, set_override, signed_in, submit, with_key, with_server,
}
import ./technician_routes

with scenarios

test "only a machine's own key fetches or consumes its override" {
  with_server(() => {
    admin = signed_in("admin")
    (replaced, other) = (enroll(admin, "rack-1", "disk"), enroll(admin, "rack-2", "disk"))
    machine = with_key(lab.new_key(admin, "rack-1"))
    _ = set_override(admin, "rack-1", "installer")

    for stranger in [anonymous(), admin, replaced, with_key("boot_{"0".repeat(64)}")] {
      expect boot(stranger, "disk installer").status() == 401
    }

    expect order_of(boot(other, "disk installer")) == "disk"
    expect other.post("/boots", `{"machine":"rack-1","present":["installer"]}`).status() == 400
    expect order_of(boot(machine, "disk installer")) == "installer disk"
  })
}

test "no reply tells another machine or a stranger that an override is pending" {
  set_time_limit(10m)
  two_worlds.run(with_server, worlds => {
    admin = signed_in("admin")
    (machine, other) = (enroll(admin, "rack-1", "disk"), enroll(admin, "rack-2", "disk"))
    machines_boot = boot(machine, "disk").int_at("id")
    _ = worlds.secretly(
      owner: admin,
      outsiders: [other, anonymous()],
      () => lab.try_override(admin, "rack-1", "installer"),
    )
    own_boot = boot(other, "disk installer").int_at("id")
    _ = (lab.resume(other, "disk installer"), lab.resume(other, "disk"))
    for id in [machines_boot, own_boot] { _ = lab.report(other, id, "failed") }
  })
}

test "no page or form works for a machine's key, or for someone who isn't signed in" {
  with_server(() => {
    admin = signed_in("admin")
    routes = technician_routes.set_up(admin)
    before = admin.get("/").body
    for path in routes.pages {
      expect routes.machine.get(path).status() == 401
      expect lab.redirects_to(anonymous().get(path), "/login")
    }

    for path in routes.forms {
      for stranger in [routes.machine, anonymous()] {
        expect stranger.post(path, technician_routes.fields, :form).status() == 401
      }
    }

    expect admin.get("/").body == before
  })
}

test "another site can't set an override with a technician's cookie" {
  with_server(() => {
    lab.add_machine(signed_in("admin"), "rack-1", "disk")
    var browser = anonymous().with_cookies()
    expect browser.post("/login", "name=admin&password={password}").contains("rack-1")
    expect browser.post_cross_site("/machines/rack-1/override", "device=usb").status() == 403
    expect browser.get("/machines/rack-1").contains("No override is pending.")
  })
}

// The machines are the ones to keep apart, and the technicians serve them all.
fn set_up_machine(name: Str) -> Customer {
  admin = signed_in("admin")
  technician = hire(admin, name)
  machine = enroll(technician, name, "disk-{name}")
  _ = lab.save(technician, lab.open_policy(technician, name))
  _ = boot(machine, "disk-{name}")
  _ = lab.report(machine, lab.resume(machine, "disk-{name}").int_at("id"), "failed", name)
  _ = set_override(technician, name, "usb-{name}")
  _ = lab.report(machine, boot(machine, "disk-{name} usb-{name}").int_at("id"), "failed", name)
  _ = boot(machine, "disk-{name}")
  _ = set_override(technician, name, "dvd-{name}")
  lab.add_machine(technician, "spare-{name}", "disk")
  lab.start_round(technician, "round-{name}", "spare-{name}")
  _ = submit(technician, "/rounds/round-{name}/cancel")
  _ = lab.retry(technician, "round-{name}", "spare-{name}", 0)
  _ = submit(technician, "/rounds/round-{name}/cancel")
  Customer {
    people: [machine],
    staff: [admin, technician],
    staff_only: [
      "/", "/machines/*", "/rounds/*", "/round-preview", "/technicians/*", "/account/*", "/logout",
    ],
    refused: [(technician, "/boots/*"), (technician, "/technicians/*")],
  }
}

// This finds each route by itself, including any that's added later.
test "no route lets one machine see or change another's data" {
  set_time_limit(5m)
  access_test.run(with_server, set_up_machine, [:shared("/login")])
}
