import server/scenarios { anonymous }
import ./lab { boot, enroll, order_of, signed_in, with_server }

with scenarios

test "each machine gets the order from its own policy, as that is now" {
  with_server(() => {
    admin = signed_in("admin")
    first = enroll(admin, "rack-1", "usb else disk\nnetwork\ndisk")
    second = enroll(admin, "rack-2", "disk\nusb")
    expect order_of(boot(first, "network disk usb")) == "usb network disk"
    expect order_of(boot(first, "network disk disk")) == "disk network"
    expect order_of(boot(second, "network disk usb")) == "disk usb"
    expect order_of(boot(second, "network")) == "shell"

    _ = lab.set_policy(admin, "rack-2", "network", "rescue")
    expect order_of(boot(second, "network disk usb")) == "network"
    expect order_of(boot(second, "")) == "rescue"
  })
}

test "a machine is refused in JSON" {
  with_server(() => {
    machine = enroll(signed_in("admin"), "rack-1", "disk")
    expect boot(anonymous(), "disk").text_at("error") == "bad_key"
    expect boot(machine, "USB").text_at("field") == "present[0]"
    expect machine.post("/boots", "\{}").text_at("field") == "present"
    expect boot(machine, "disk ".repeat(1_001)).status() == 400
    expect machine.get("/boots").status() == 405
  })
}
