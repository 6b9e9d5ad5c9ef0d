fn draft_of(count: Int) -> Draft {
  StartForm { name: "big", device: "installer", machines: "big-* big-0" }.draft(
    List.filled_by(count, n => "big-{n}")
  )
}

test "a round can have 1,000 machines, and no more" {
  expect draft_of(1_000).machines.size == 1_000
  expect draft_of(1_001) fails Refusal { status: 400, .. }
}
