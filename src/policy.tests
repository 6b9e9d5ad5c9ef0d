// usb else disk, network, disk, and if none of those is present, the firmware's shell.
fn usual() -> Policy {
  Policy {
    entries: [
      Entry { device: "usb", fallback: "disk" },
      Entry { device: "network" },
      Entry { device: "disk" },
    ],
    fallback: "shell",
  }
}

test "the order is the policy's, and not the report's" {
  expect usual().boot_order(none, ["disk", "dvd", "network", "usb"]) == ["usb", "network", "disk"]
}

test "a fallback takes the absent device's place, and isn't listed again" {
  expect usual().boot_order(none, ["network", "disk", "disk"]) == ["disk", "network"]
}

test "a fallback isn't used if it's absent too, or if its device is present" {
  expect usual().boot_order(none, ["network"]) == ["network"]
  policy = Policy { entries: [Entry { device: "usb", fallback: "dvd" }], fallback: "shell" }
  expect policy.boot_order(none, ["usb", "dvd", "shell"]) == ["usb"]
}

test "with no listed device present, the answer is the declared fallback" {
  expect usual().boot_order(none, []) == ["shell"]
  expect usual().boot_order(none, ["dvd"]) == ["shell"]
  expect usual().boot_order("installer", ["dvd"]) == ["shell"]
  expect Policy { entries: [], fallback: "shell" }.boot_order(none, ["disk"]) == ["shell"]
}

test "an override comes first if its device is present" {
  expect usual().boot_order("network", ["usb", "network"]) == ["network", "usb"]
  expect usual().boot_order("installer", ["usb", "installer"]) == ["installer", "usb"]
  expect usual().boot_order("installer", ["installer"]) == ["installer"]
  expect usual().boot_order("installer", ["usb"]) == ["usb"]
}

test "a device's name is one short word, without capitals" {
  expect Device.of(each("usb", "nvme0n1", "net:eth_0.1-a", "d".repeat(64))) is not none
  expect Device.of(each("", "USB", "usb stick", "usb\n", "dísk", "d".repeat(65))) is none
}
