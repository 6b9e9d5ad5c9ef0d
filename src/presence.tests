test "the first ten ignored names are kept, and the rest are counted" {
  (count, kept, more) = each((0, 0, 0), (10, 10, 0), (11, 10, 1), (998, 10, 988))
  odd = List.filled_by(count, n => "Disk {n}")
  expect Presence.of(["usb"] + odd + ["disk"])
    == Presence { devices: ["usb", "disk"], ignored: copy odd[..kept], more_ignored: more }
}

test "an ignored name is cut to 64 characters, and isn't then taken for a device" {
  letter = each("a", "é", "💥")
  expect Presence.of([letter.repeat(65)])
    == Presence { devices: [], ignored: [letter.repeat(64)], more_ignored: 0 }
}

expect as_shown("\0\t\n\u{1f} ~\u{7f}\u{9f}é") == "???? ~??é"
