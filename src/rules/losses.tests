test "a name is given up alone, by its owner, and not under notice" {
  rule = "a name is given up alone, by its owner, and not under notice"
  user = each("ann", "bo", "team", "key:1", "")
  expect broken_rule(ann_has_a_key(), user, state => state.give_up("pad"))
    == if user == "ann" { "" } else { rule }
  expect broken_rule(ann_has_a_key(), user, state => state.give_up("free")) == rule

  under_notice = broken_rule(dispute(), "ann", state => state.give_up(each("pad", "p-ad")))
  expect under_notice == rule
}

test "giving a name up leaves every other name and prefix as it was" {
  var before = anns_holdings()
  before.give("bos", "bo")
  slip = each(0..6)
  broken = broken_rule(before, "ann", state => {
    state.give_up("pad")
    match slip {
      0 => state.give_up("chalk")
      1 => state.names.remove("bos")
      2 => state.give("chalk", "bo")
      3 => state.give("pad", "bo")
      4 => state.give("chalk", "ann", due)
      else => {
        state.names.remove("chalk")
        state.give("new", "ann")
      }
    }
  })

  expect broken == "a name is given up alone, by its owner, and not under notice"
  expect broken_rule(before, "ann", state => {
    state.give_up("pad")
    state.prefixes.remove("acme")
  }) == "making or ending a reservation leaves names alone"
}

test "a name is only taken if it's dormant, and its notice has run out" {
  rule = "a name is only taken when its notice has run out"
  var before = ann_holds("pad")
  expect broken_rule(before, "", state => state.give("pad", "bo", due), due) == rule
  expect broken_rule(before, "", state => state.names.remove("pad"), due) == rule

  before.names.put("pad", noticed)
  before.requests.put("r1", NameRequest { ..bos_request, outcome: :canceled })
  expect broken_rule(before, "", state => state.give("pad", "bo", due), due) == rule

  before.requests.put("r1", bos_request)
  expect broken_rule(before, "", state => state.finish_transfer(), due) == ""
  expect broken_rule(before, "", state => state.give("pad", "bo"), due - 1ms) == rule
  expect broken_rule(before, "", state => state.give("pad", "cyd"), due) == rule

  before.names.put("pad", Holding { ..noticed, last_reply: due - 1h })
  expect broken_rule(before, "", state => state.give("pad", "bo", due), due)
    == "a name is only taken after a quiet period"

  before.names.put("pad", noticed)
  before.downloads.put(("pad", 400), 1_001)
  expect broken_rule(before, "", state => state.give("pad", "bo", due), due)
    == "a name is only taken or given up if it has few downloads"
}

test "no other change by its owner frees a name" {
  expect broken_rule(ann_holds("pad"), "ann", state => state.names.remove("pad"), each(start, due))
    == "a name is only taken when its notice has run out"
}

test "a notice takes no name more than 10 seconds after its end" {
  delay = each(10s, 10s + 1ms)
  broken = broken_rule(dispute(), "", now: due + delay, make_edit: state => {
    state.finish_transfer()
    state.give("pad", "bo", due + delay)
    state.names.remove("p-ad")
  })

  expect broken
    == if delay == 10s { "" } else { "a notice takes no name more than 10 seconds after its end" }
}

test "a name with releases is only taken if its downloads are known, and within the limit" {
  var before = State {}
  before.give_notice(bos_pending)
  before.releases.put(("pad", "1.0.0"), anns_release)
  before.downloads.put(("pad", 310), 0)
  expect broken_rule(before, "", state => state.give("pad", "bo", due), due)
    == "a name is only taken or given up if it has few downloads"

  before.downloads.put(("pad", 311), 1_000)
  for day in 323..=401 { before.downloads.put(("pad", day), 0) }
  expect broken_rule(before, "", state => state.finish_transfer(), due)
    == "a name with releases is only taken or given up if 80 of its last 90 days were counted"

  before.downloads.put(("pad", 322), 0)
  expect broken_rule(before, "", state => state.finish_transfer(), due) == ""
}

test "a name is only taken by a request that's transferred" {
  broken = broken_rule(dispute(), "bo", now: due, make_edit: state => {
    state.decide(each(bos_canceled, NameRequest { ..bos_pending, outcome: :refused([]) }))
    if each(true, false) { state.names.remove("pad") } else { state.give("pad", "bo", due) }
    state.names.remove("p-ad")
  })

  expect broken == "a name is only taken by a request that's transferred"
}

test "a lost name's numbers are spent for good" {
  rule = "a lost name's numbers are spent for good"
  var before = State {}
  before.give_notice(bos_pending)
  before.names.put("pad", Holding { ..noticed, last_release: start + 1h })
  expect broken_rule(before, "", state => state.finish_transfer(), due) == rule

  date = each(start, start + 1h)
  broken = broken_rule(before, "", now: due, make_edit: state => {
    state.finish_transfer()
    state.spent.put("pad", date)
  })

  expect broken == if date == start { rule } else { "" }

  before.spent.put("pad", start + 1h)
  expect broken_rule(before, "team", state => state.spent.put("pad", start)) == rule
  expect broken_rule(before, "team", state => state.spent.remove("pad")) == rule
}

test "what leaves its holder is in no pending offer" {
  rule = "what leaves its holder is in no pending offer"
  var before = ann_has_offered()
  expect broken_rule(before, "ann", state => state.prefixes.remove("corp")) == ""
  expect broken_rule(before, "ann", state => state.prefixes.remove("acme")) == rule

  before.give_notice(bos_pending)
  before.offers.put("o1", Offer { ..anns_offer, expires: due + 1s })
  expect broken_rule(before, "", state => state.finish_transfer(), due) == rule
  expect broken_rule(before, "", now: due, make_edit: state => {
    state.finish_transfer()
    state.end_offer(:canceled)
  }) == ""
}

test "giving a name up keeps the rules about downloads, numbers and offers" {
  expect broken_rule(ann_has_offered(), "ann", state => state.give_up("pad"))
    == "what leaves its holder is in no pending offer"

  var before = ann_holds("pad")
  before.downloads.put(("pad", 400), 1_001)
  expect broken_rule(before, "ann", state => state.give_up("pad"), due)
    == "a name is only taken or given up if it has few downloads"

  before.publish("1.0.0")
  for day in 322..=400 { before.downloads.put(("pad", day), 0) }
  expect broken_rule(before, "ann", state => state.give_up("pad"), due)
    == "a name with releases is only taken or given up if 80 of its last 90 days were counted"

  before.downloads.put(("pad", 321), 0)
  expect broken_rule(before, "ann", state => state.give_up("pad"), due)
    == "a lost name's numbers are spent for good"
}
