import ./outcome { Reason }

const start = Moment.epoch()

test "a publisher holds at most 2,000 names" {
  var state = State {}
  for i in 0..2_000 {
    expect ask_for_name(edit state, "ann", "name{i}", start) == :granted
  }

  expect ask_for_name(edit state, "ann", "extra", start)
    == :refused([Reason { ground: :over_quota, name: "extra" }])
  expect ask_for_name(edit state, "bo", "extra", start) == :granted
}

test "a publisher holds at most 20 prefixes" {
  var state = State {}
  for i in 0..20 {
    expect ask_for_prefix(edit state, "ann", "prefix{i}", start) == :granted
  }

  expect ask_for_prefix(edit state, "ann", "extra", start)
    == :refused([Reason { ground: :over_quota, name: "extra" }])
}
