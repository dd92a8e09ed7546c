test "a publisher makes at most 100,000 releases" {
  var before = ann_has_a_key()
  for i in 1..100_000 { before.releases.put(("pad", "0.0.{i}"), anns_release) }
  expect broken_rule(before, "key:1", state => state.publish("1.0.0")) == ""

  before.releases.put(("pad", "0.1.0"), anns_release)
  expect broken_rule(before, "key:1", state => state.publish("1.0.0"))
    == "You have made too many releases."
}

test "a publisher makes at most 20,000 requests" {
  request = NameRequest {
    kind: :single,
    name: "a",
    requester: "ann",
    made_at: start,
    outcome: :refused([]),
  }

  var before = State {}
  for i in 1..20_000 { before.requests.insert("{i}", request) }
  expect broken_rule(before, "ann", state => state.requests.insert("last", request)) == ""

  before.requests.insert("last", request)
  expect broken_rule(before, "ann", state => state.requests.insert("extra", request))
    == "You have made too many requests."
}

test "a publisher makes at most 1,000 offers" {
  var before = anns_holdings()
  canceled = Offer { ..anns_offer, outcome: :canceled }
  before.offers.insert("received", Offer { ..canceled, from: "bo", to: "ann" })
  for i in 1..1_000 { before.offers.insert("{i}", canceled) }
  expect broken_rule(before, "ann", state => state.offers.insert("last", anns_offer)) == ""

  before.offers.insert("last", canceled)
  expect broken_rule(before, "ann", state => state.offers.insert("extra", anns_offer))
    == "You have made too many offers."
}
