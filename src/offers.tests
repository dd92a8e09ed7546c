const start = Moment.epoch()

fn State.give(edit self, owner: Str, names: [Text], prefixes: [Text] = []) {
  for name in names { @names.insert(name, Holding { owner, since: start }) }
  for prefix in prefixes {
    @prefixes.insert(prefix, Reservation { owner, since: start })
  }
}

fn to_bo(names: [Text], prefixes: [Text] = []) -> Offer {
  Offer { from: "ann", to: "bo", names, prefixes, made_at: start, expires: start + 24h }
}

test "an offer can fill the recipient's quotas, but not pass them" {
  var state = State {}
  state.give("bo", List.filled_by(1_999, i => "name{i}"), List.filled_by(19, i => "prefix{i}"))
  state.give("ann", ["first", "second"], ["third", "fourth"])
  expect obstacles(state, to_bo(["first"], ["third"]), start).is_empty()
  expect obstacles(state, to_bo(["first", "second"]), start)
    == [Reason { ground: :over_quota, name: "second" }]
  expect obstacles(state, to_bo([], ["third", "fourth"]), start)
    == [Reason { ground: :over_quota, name: "fourth" }]
}

test "an offer can't give the recipient a 101st name with the same letters" {
  // These are the 126 ways to order four ones and five zeros, and none looks like another.
  anagrams = List.filled_by(512, i => i.to_radix(2, 9)).filter(name => name.count("1") == 4)
  var state = State {}
  state.give("bo", anagrams[..99])
  state.give("ann", anagrams[99..] + ["chalk"])
  expect obstacles(state, to_bo([anagrams[99], "chalk"]), start).is_empty()
  expect obstacles(state, to_bo(anagrams[99..101] + ["chalk"]), start)
    == anagrams[99..101].map(name => Reason { ground: :crowded, name })
}
