test "a browser's line endings, blank lines and extra spaces are accepted" {
  expect parse(" usb  else\tdisk \r\n\r\nnetwork\r\n")
    == [Entry { device: "usb", fallback: "disk" }, Entry { device: "network" }]
  expect parse("").is_empty()
}

test "a wrong line is refused by its number" {
  line =
    each("usb disk", "usb else", "usb or disk", "usb else disk else dvd", "USB", "usb else Disk")
  expect parse("network\n\n{line}") fails e
    and e.status == 400
    and e.public_message().starts_with("Line 3 ")
}

test "a policy has at most 100 entries" {
  expect parse("usb\n".repeat(100)).size == 100
  expect parse("usb\n".repeat(101)) fails error.Error { status: 400, .. }
}

// The form starts with what `format` wrote, so saving it unedited mustn't change the policy.
test "formatted entries read back the same" (entries: List<Entry>) {
  allowed = entries.first_items(max_entries)
  expect parse(format(allowed)) == allowed
}

test "a device may be called else" {
  expect parse("else else else") == [Entry { device: "else", fallback: "else" }]
}
