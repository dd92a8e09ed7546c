test "strangers don't hold look-alikes" {
  before = ann_holds("left-pad")
  expect broken_rule(before, "ann", state => state.give("pad_1eft", "ann")) == ""
  expect broken_rule(before, "bo", state => state.give("pad_1eft", "bo"))
    == "strangers don't hold look-alikes"
}

test "holders of look-alikes stay related" {
  var before = ann_holds("left-pad")
  for publisher in ["ann", "bo"] { before.organizations.put(publisher, "acme") }
  expect broken_rule(before, "team", state => state.organizations.remove("bo")) == ""
  expect broken_rule(before, "bo", state => state.give("leftpad", "bo")) == ""

  before.give("leftpad", "bo")
  expect broken_rule(before, "team", state => state.organizations.remove("bo"))
    == "holders of look-alikes stay related"
}

test "a free name only goes to the caller" {
  expect broken_rule(State {}, each("bo", "team", ""), state => state.give("pad", "ann"))
    == "a free name only goes to the caller"
}

test "nobody who holds 100 names with the same letters receives another" {
  var before = State {}
  for i in 1..100 { before.give("a".repeat(i) + "b" + "a".repeat(99 - i), "ann") }
  expect broken_rule(before, "ann", state => state.give("b" + "a".repeat(99), "ann")) == ""

  before.give("b" + "a".repeat(99), "ann")
  expect broken_rule(before, "ann", state => state.give("b-" + "a".repeat(99), "ann"))
    == "nobody who holds 100 names with the same letters receives another"
}

test "a hand-over of several names doesn't bring a 101st with the same letters" {
  anagrams = List.filled_by(512, i => i.to_radix(2, 9)).filter(name => name.count("1") == 4)
  offered = anagrams[99..each(100, 101)]
  var before = State {}
  for name in anagrams[..99] { before.give(name, "bo") }
  for name in offered { before.give(name, "ann") }
  before.offers.put("o1", Offer { ..anns_offer, names: offered, prefixes: [] })
  broken = broken_rule(before, "bo", state => {
    state.end_offer(:transferred)
    for name in offered { state.give(name, "bo") }
  })

  rule = "nobody who holds 100 names with the same letters receives another"
  expect broken == if offered.size == 1 { "" } else { rule }
}
