fn draft_of(count: Int) -> Draft {
  StartForm { name: "big", device: "installer", machines: "big-* big-0" }.draft(
    List.filled_by(count, n => "big-{n}")
  )
}

test "a round can have 1,000 machines, and no more" {
  expect draft_of(1_000).machines.size == 1_000
  expect draft_of(1_001) fails Refusal { status: 400, .. }
}

test "a bad name and a bad device are each told their rule" (rest: Text) {
  typed: Text = each("", "a".repeat(65), "a\0", "A{rest}")
  form = StartForm { name: typed, device: typed, machines: "a-1" }
  expect form.draft(["a-1"]) fails refusal
    and refusal.problems == [
      "The name must be 1 to 64 lower-case letters, digits or the characters . _ -, and begin with a letter or a digit.",
      "The device must be 1 to 64 lower-case letters, digits or the characters . _ : -",
    ]
}
