import ../state { Release }

test "a name's dates only advance, to the present" {
  rule = "a name's dates only advance, to the present"
  (earlier, later) = (start + 1h, start + 2h)
  active = Holding { owner: "ann", since: earlier, last_release: later, last_reply: later }
  var before = State {}
  before.names.put("pad", active)
  edited = each(
    Holding { ..active, since: start },
    Holding { ..active, last_release: none },
    Holding { ..active, last_reply: none },
    Holding { ..active, last_release: earlier },
    Holding { ..active, last_reply: earlier },
    Holding { ..active, last_reply: due + 1s },
  )

  // The first of these times is one that the clock was set back to.
  expect broken_rule(before, "ann", state => state.names.put("pad", edited), each(earlier, due))
    == rule

  renewed = Holding { ..active, last_release: due, last_reply: due }
  expect broken_rule(before, "ann", state => state.names.put("pad", renewed), due) == ""
  expect broken_rule(before, "ann", state => state.give("chalk", "ann", start), due) == rule
}

test "a release is a sign of life" {
  rule = "a release is a sign of life"
  var before = ann_has_a_key()
  expect broken_rule(before, "key:1", state => state.publish("1.0.0")) == ""

  later = Release { ..anns_release, published_at: due }
  expect broken_rule(before, "key:1", state => state.releases.put(("pad", "1.0.0"), later), due)
    == rule
  expect broken_rule(before, "key:1", state => {
    state.publish("1.0.0")
    state.releases.put(("pad", "1.0.0"), later)
  }) == rule

  before.names.put("pad", Holding { ..noticed, keys: ["key:1"] })
  expect broken_rule(before, "key:1", state => state.publish("1.0.0")) == rule
}

test "a reply is a sign of life" {
  expect broken_rule(dispute(), "ann", state => state.decide(bos_answered, due), due) == ""

  broken = broken_rule(dispute(), "ann", now: due, make_edit: state => {
    state.decide(bos_answered, due)
    state.give(each("pad", "p-ad"), "ann")
  })

  expect broken == "a reply is a sign of life"
}
