import server/scenarios { Reply, TestClient }
import ./lab { redirects_to, signed_in, submit, with_server }

with scenarios

fn try_adding(
  admin: TestClient,
  name: Str,
  entries: Str = "disk",
  fallback: Str = "shell",
) -> Reply {
  submit(admin, "/machines", [("name", name), ("entries", entries), ("fallback", fallback)])
}

test "a machine's policy is shown, and can be edited without touching another's" {
  with_server(() => {
    admin = signed_in("admin")
    lab.add_machine(admin, "rack-1", "usb else disk\r\nnetwork")
    lab.add_machine(admin, "rack-2", "dvd")
    expect admin.get("/").body.contains("usb else disk, network <small>(fallback: shell)")
    expect admin.get("/machines/rack-1").body.contains(">usb else disk\nnetwork</textarea>")

    expect redirects_to(lab.set_policy(admin, "rack-1", "network", "rescue"), "/machines/rack-1")
    expect admin.get("/").body.contains(">network <small>(fallback: rescue)")
    expect admin.get("/").body.contains(">dvd <small>(fallback: shell)")
  })
}

test "a bad name or policy is refused, and changes nothing" {
  with_server(() => {
    admin = signed_in("admin")
    lab.add_machine(admin, "rack-1", "usb")
    before = admin.get("/").body

    expect try_adding(admin, "rack-1").status() == 409
    for name in ["", "..", "Rack", "a/b", "<b>"] { expect try_adding(admin, name).status() == 400 }
    expect try_adding(admin, "rack-2", fallback: "").status() == 400
    expect try_adding(admin, "rack-2", entries: "usb disk").contains("Line 1 ")
    expect lab.set_policy(admin, "rack-1", "disk\nUSB").contains("Line 2 ")
    expect lab.set_policy(admin, "rack-1", "disk", "").status() == 400
    expect lab.set_policy(admin, "rack-2", "disk").status() == 404
    expect admin.get("/machines/rack-2").status() == 404
    expect admin.get("/").body == before
  })
}
