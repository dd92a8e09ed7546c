import ../state { Release }

test "a name's keys come from its present owner" {
  var before = ann_holds("pad")
  with_key = Holding { owner: "ann", since: start, keys: ["key:2"] }
  expect broken_rule(before, "ann", state => state.names.put("pad", with_key)) == ""
  expect broken_rule(before, "bo", state => state.names.put("pad", with_key))
    == "a name's keys come from its present owner"

  expect broken_rule(ann_has_a_key(), "ann", state => state.give("pad", "ann")) == ""
  expect broken_rule(ann_has_a_key(), each("bo", "team", ""), state => state.give("pad", "ann"))
    == "a name's keys come from its present owner"
}

test "a name that changes hands leaves its keys behind" {
  var before = State {}
  before.names.put("pad", Holding { ..noticed, keys: ["key:1"] })
  before.requests.put("r1", bos_request)
  inherited = Holding { owner: "bo", since: due, keys: ["key:1"] }
  broken = broken_rule(before, "bo", now: due, make_edit: state => {
    state.finish_transfer()
    state.names.put("pad", inherited)
  })

  expect broken == "a name's keys come from its present owner"
}

test "a release is never changed or removed" {
  rule = "a release is never changed or removed"
  var before = ann_has_a_key()
  before.releases.put(("pad", "1.0.0"), anns_release)
  later = Release { ..anns_release, published_at: start + 1s }
  expect broken_rule(before, "key:1", state => state.releases.put(("pad", "1.0.0"), later)) == rule
  expect broken_rule(before, "team", state => state.releases.remove(("pad", "1.0.0"))) == rule
}

test "a release is filed under its number, by one of its name's keys" {
  rule = "a release is filed under its number, by one of its name's keys"
  before = ann_has_a_key()
  expect broken_rule(before, "key:1", state => state.publish("1.0.0")) == ""
  expect broken_rule(before, "key:2", state => state.releases.put(("pad", "1.0.0"), anns_release))
    == rule
  expect broken_rule(before, "key:1", state => state.releases.put(("pad", "2.0.0"), anns_release))
    == rule
  expect broken_rule(before, "key:1", state => state.releases.put(("free", "1.0.0"), anns_release))
    == rule
}

test "a spent number isn't published under a look-alike" {
  var before = ann_has_a_key()
  for lost in ["p-ad", "dap"] {
    before.releases.put((lost, if lost == "dap" { "3.0.0" } else { "1.0.0" }), anns_release)
    before.spent.put(lost, start)
  }

  before.releases.put(("p-ad", "2.0.0"), Release { ..anns_release, published_at: start + 1ms })
  expect broken_rule(before, "key:1", state => state.publish(each("2.0.0", "3.0.0"))) == ""
  expect broken_rule(before, "key:1", state => state.publish("1.0.0"))
    == "a spent number isn't published under a look-alike"
}
