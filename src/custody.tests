const start = Moment.epoch()

test "a publisher holds at most 2,000 names" {
  var state = State {}
  for i in 0..2_000 {
    expect ask_for_free_name(edit state, "ann", "name{i}", start) == :granted
  }

  expect ask_for_free_name(edit state, "ann", "extra", start)
    == :refused([Reason { ground: :over_quota, name: "extra" }])
  expect ask_for_free_name(edit state, "bo", "extra", start) == :granted
}

test "a publisher holds at most 20 prefixes" {
  var state = State {}
  for i in 0..20 {
    expect ask_for_prefix(edit state, "ann", "prefix{i}", start) == :granted
  }

  expect ask_for_prefix(edit state, "ann", "extra", start)
    == :refused([Reason { ground: :over_quota, name: "extra" }])
}

test "a publisher waits for at most 20 transfers" {
  var state = State {}
  for i in 0..=20 {
    name = "name{i}"
    expect ask_for_free_name(edit state, "ann", name, start) == :granted
    wanted = NameRequest { kind: :single, name, requester: "bo", made_at: start + 24h * 365 }
    expected: Outcome = if i < 20 {
      :pending
    } else {
      :refused([Reason { ground: :too_many_pending, name }])
    }

    expect file_request(edit state, "{i}", wanted).outcome == expected
  }
}

test "a name is refused once it has 100 look-alikes" {
  var state = State {}
  for i in 0..=100 {
    name = i.to_radix(2, 7).replace("1", "o")
    expected: Outcome = if i < 100 {
      :granted
    } else {
      :refused([Reason { ground: :crowded, name }])
    }

    expect ask_for_free_name(edit state, "ann", name, start) == expected
  }
}
