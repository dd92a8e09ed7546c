import random
import ./model { Model, Organization, Publisher }
import ./organizations
import ./outcome { outcome_word }

const start = Moment.epoch()

test "a publisher holds at most 2,000 names" {
  var state = State {}
  for i in 0..2_000 {
    expect ask_for_free_name(edit state, "ann", "name{i}", start) == :granted
  }

  expect ask_for_free_name(edit state, "ann", "extra", start)
    == :refused([Reason { ground: :over_quota, name: "extra" }])
  expect ask_for_free_name(edit state, "bo", "extra", start) == :granted
}

test "a publisher holds at most 20 prefixes" {
  var state = State {}
  for i in 0..20 {
    expect ask_for_prefix(edit state, "ann", "prefix{i}", start) == :granted
  }

  expect ask_for_prefix(edit state, "ann", "extra", start)
    == :refused([Reason { ground: :over_quota, name: "extra" }])
}

test "a publisher waits for at most 20 transfers" {
  var state = State {}
  for i in 0..=20 {
    name = "name{i}"
    expect ask_for_free_name(edit state, "ann", name, start) == :granted
    wanted = NameRequest { kind: :single, name, requester: "bo", made_at: start + 24h * 365 }
    expected: Outcome = if i < 20 {
      :pending
    } else {
      :refused([Reason { ground: :too_many_pending, name }])
    }

    expect file_request(edit state, "{i}", wanted).outcome == expected
  }
}

test "a name is refused once it has 100 look-alikes" {
  var state = State {}
  for i in 0..=100 {
    name = i.to_radix(2, 7).replace("1", "o")
    expected: Outcome = if i < 100 {
      :granted
    } else {
      :refused([Reason { ground: :crowded, name }])
    }

    expect ask_for_free_name(edit state, "ann", name, start) == expected
  }

  // A stranger is shown only some of them.
  expect ask_for_free_name(edit state, "bo", "ooooooo", start) is :refused(reasons)
    and reasons.size == 20
}

test "a long name's look-alikes aren't listed if strangers hold over 100" {
  // These are the 126 ways to order four ones and five zeros.
  var state = State {}
  for i in 0..512 {
    name = i.to_radix(2, 9)
    if name.count("1") == 4 {
      expect ask_for_free_name(edit state, "publisher {i}", name, start) == :granted
    }
  }

  long = "1-1-1-1-00000"
  crowded: Outcome = :refused([Reason { ground: :crowded, name: long }])
  expect ask_for_free_name(edit state, "bo", long, start) == crowded
  expect ask_for_prefix(edit state, "bo", long, start) == crowded
}

test "a request puts at most 100 names at stake, even if they don't look like each other" {
  var state = State {}
  name = "a-b-oooooo"
  expect ask_for_free_name(edit state, "ann", name, start) == :granted
  for i in 0..64 {
    word = i.to_radix(2, 6).replace("1", "o")
    for other in ["ab{word}", "ba{word}"] { _ = ask_for_free_name(edit state, "ann", other, start) }
  }

  // Her names don't keep a stranger from an anagram that's no look-alike.
  expect ask_for_free_name(edit state, "cyd", "oooabooo", start) == :granted

  wanted = NameRequest { kind: :single, name, requester: "bo", made_at: start + 24h * 365 }
  expect file_request(edit state, "r1", wanted).outcome == :pending
  expect state.names_under_notice("r1").size == 100

  one_more = NameRequest { ..wanted, name: "oooabooo", requester: "ann" }
  expect file_request(edit state, "r2", one_more).outcome
    == :refused([Reason { ground: :crowded, name: "oooabooo" }])
}

test "a notice is judged up to 10 seconds after its end, and after that it gets a day" {
  var state = State {}
  expect ask_for_free_name(edit state, "ann", "old-lib", start) == :granted
  made_at = start + 24h * 365
  wanted = NameRequest { kind: :single, name: "old-lib", requester: "bo", made_at }
  expect file_request(edit state, "r1", wanted).outcome == :pending

  delay = each(0s, 10s, 10s + 1ms, 3h)
  judged = made_at + 24h * 30 + delay
  transfer.fall_due(edit state, "r1", judged)
  holding = state.names.get("old-lib")
  if delay <= 10s {
    expect holding?.owner == "bo"
  } else {
    expect holding?.owner == "ann" and holding?.notice?.ends == judged + 24h
  }
}

test "of two prefixes that were reserved at the same moment, neither came first" {
  var state = State {}
  gap = each(-1ms, 0s, 1ms)
  expect ask_for_prefix(edit state, "ann", "acme", start) == :granted
  expect ask_for_prefix(edit state, "bo", "acmesdk", start + gap) == :granted
  expect (ask_for_free_name(edit state, "ann", "acme-sdk-py", start + 1s) is :granted) == (gap > 0s)
  expect (ask_for_free_name(edit state, "bo", "acme-sdk-go", start + 1s) is :granted) == (gap < 0s)
}

fn State.obtain(edit self, owner: Str, names: [Text], prefixes: [Text] = []) {
  for name in names {
    expect ask_for_free_name(edit self, owner, name, start) == :granted
  }

  for prefix in prefixes {
    expect ask_for_prefix(edit self, owner, prefix, start) == :granted
  }
}

fn to_bo(names: [Text], prefixes: [Text] = []) -> Offer {
  Offer { from: "ann", to: "bo", names, prefixes, made_at: start, expires: start + 24h }
}

test "an offer can fill the recipient's quotas, but not pass them" {
  var state = State {}
  state.obtain("bo", List.filled_by(1_999, i => "name{i}"), List.filled_by(19, i => "prefix{i}"))
  state.obtain("ann", ["first", "second"], ["third", "fourth"])
  expect obstacles_to_handover(state, to_bo(["first"], ["third"]), start).is_empty()
  expect obstacles_to_handover(state, to_bo(["first", "second"]), start)
    == [Reason { ground: :over_quota, name: "second" }]
  expect obstacles_to_handover(state, to_bo([], ["third", "fourth"]), start)
    == [Reason { ground: :over_quota, name: "fourth" }]
}

test "an offer can't give the recipient a 101st name with the same letters" {
  // These are the 126 ways to order four ones and five zeros, and none looks like another.
  anagrams = List.filled_by(512, i => i.to_radix(2, 9)).filter(name => name.count("1") == 4)
  var state = State {}
  state.obtain("bo", anagrams[..99])
  state.obtain("ann", anagrams[99..] + ["chalk"])
  expect obstacles_to_handover(state, to_bo([anagrams[99], "chalk"]), start).is_empty()
  expect obstacles_to_handover(state, to_bo(anagrams[99..101] + ["chalk"]), start)
    == anagrams[99..101].map(name => Reason { ground: :crowded, name })
}

// Takes one random step in both.
fn take_step(edit state: State, edit plain: Model, id: Str, edit rng: random.Rng) {
  who = Publisher.all[rng.below(3)]
  name = model.names[rng.below(model.names.size)]
  prefix = model.prefixes[rng.below(model.prefixes.size)]
  now = start + 24h * plain.today
  wanted = NameRequest { kind: :single, name, requester: who.name, made_at: now }
  match rng.below(20) {
    0..=7 =>
      expect outcome_word(file_request(edit state, id, wanted).outcome) == plain.ask(id, who, name)
    8..=11 => {
      days = [1, 29, 30, 335, 364, 365][rng.below(6)]
      is_outage = rng.below(4) == 0
      plain.today += if is_outage { days } else { plain.days_to_next_end(days) }
    }
    12 => {
      filed = file_request(edit state, id, NameRequest { ..wanted, kind: :prefix, name: prefix })
      expect outcome_word(filed.outcome) == plain.reserve(who, prefix, now)
    }
    13 | 14 => {
      state.prefixes.remove(prefix)
      plain.end_reservation(prefix)
    }
    15 | 16 => {
      joined = Organization.all[rng.below(2)]
      expect organizations.place(edit state, who.name, "{joined}") == plain.place(who, joined)
    }
    17 => expect organizations.place(edit state, who.name, none) == plain.place(who, none)
    18 => if plain.stop(by_reply: true) is some(stopped) {
      transfer.stop_by_reply(edit state, stopped, "", now)
    }
    else => if plain.stop(by_reply: false) is some(stopped) {
      transfer.close(edit state, stopped, :canceled)
    }
  }
}

test "years of requests turn out as they do in a plain model" (seed: u64) {
  var state = State {}, plain = model.empty(), rng = random.new(seed)
  for step in 0..150 {
    take_step(edit state, edit plain, "{step}", edit rng)
    while plain.settle() is some((id, expected)) {
      transfer.fall_due(edit state, id, start + 24h * plain.today)
      expect state.requests.get(id) is some(settled) and outcome_word(settled.outcome) == expected
    }

    for name in model.names {
      expect state.names.get(name)?.owner == plain.owner(name).map(owner => "{owner}")
    }

    for prefix in model.prefixes {
      expect state.prefixes.get(prefix)?.owner == plain.holder(prefix).map(holder => "{holder}")
    }
  }
}
