import ../state { Reservation }

test "a name under a stranger's prefix needs an earlier one, or a giver unrelated to it" {
  var before = State {}
  before.reserve("acme", "ann")
  expect broken_rule(before, "ann", state => state.give("acme-x", "ann")) == ""
  expect broken_rule(before, "bo", state => state.give("acme-x", "bo"))
    == "a name under a stranger's prefix needs an earlier one, or a giver unrelated to it"
}

test "only an earlier prefix over the same name lets it past a stranger's" {
  (own, holder, gap) = (each("acmex", "corp"), each("bo", "cyd", "di"), each(-1ms, 0s, 1ms))
  var before = State {}
  before.reserve("acme", "ann")
  before.prefixes.put(own, Reservation { owner: holder, since: due, first_since: start + gap })

  for publisher in ["bo", "cyd"] { before.organizations.put(publisher, "ours") }
  expect broken_rule(before, "bo", state => state.give("acme-x", "bo"))
    == if own == "acmex" and holder != "di" and gap < 0s {
      ""
    } else {
      "a name under a stranger's prefix needs an earlier one, or a giver unrelated to it"
    }
}

test "a name is only handed to a prefix's stranger if the giver is a stranger to it too" {
  relative = each("ann", "bo", "di")
  broken = broken_after(state => {
    state.reserve("pad", "cyd")
    for publisher in ["cyd", relative] { state.organizations.put(publisher, "ours") }
  })

  expect broken
    == if relative == "ann" {
      "a name under a stranger's prefix needs an earlier one, or a giver unrelated to it"
    } else {
      ""
    }
}

test "a request needs an earlier prefix to give notice on or take a name under a stranger's" {
  // Of the two names at stake, this prefix only covers "p-ad".
  holder = each("ann", "bo", "cyd")
  rule = "a request needs an earlier prefix to give notice on or take a name under a stranger's"
  expected = if holder == "bo" { "" } else { rule }
  var before = ann_holds("pad")
  before.give("p-ad", "ann")
  before.reserve("p", holder)
  expect broken_rule(before, "bo", state => {
    state.give_notice(bos_pending)
    state.names.put("p-ad", noticed)
  }) == expected

  before = dispute()
  before.reserve("p", holder)
  expect broken_rule(before, "", now: due, make_edit: state => {
    state.finish_transfer()
    state.names.remove("p-ad")
  }) == expected
}

test "making or ending a reservation leaves names alone" {
  broken = broken_rule(ann_holds("acme-x"), "bo", state => {
    state.reserve("acme", "bo")
    _ = state.names.update("acme-x", holding => { holding.since += 1s })
  })

  expect broken == "making or ending a reservation leaves names alone"
}

test "a reservation is made by its holder, ended by them or the team, or else handed over" {
  rule = "a reservation is made by its holder, ended by them or the team, or else handed over"
  user = each("ann", "bo", "team", "")
  var before = State {}
  expect broken_rule(before, user, state => state.reserve("acme", "ann"))
    == if user == "ann" { "" } else { rule }

  before.reserve("acme", "ann")
  expect broken_rule(before, user, state => state.reserve("acme", "bo")) == rule
  expect broken_rule(before, user, state => state.prefixes.remove("acme"))
    == if user is "ann" | "team" { "" } else { rule }
}

test "strangers' prefixes don't overlap" {
  rule = "strangers' prefixes don't overlap"
  overlapping = each("b1g", "corp_big", "bigcorp-labs")
  var before = State {}
  before.reserve("big-corp", "ann")
  expect broken_rule(before, "bo", state => state.reserve("big-sky", "bo")) == ""
  expect broken_rule(before, "bo", state => state.reserve(overlapping, "bo")) == rule

  for publisher in ["ann", "bo"] { before.organizations.put(publisher, "acme") }
  expect broken_rule(before, "bo", state => state.reserve(overlapping, "bo")) == ""

  before.reserve(overlapping, "bo")
  expect broken_rule(before, "team", state => state.organizations.remove(each("ann", "bo"))) == rule
}

test "a new prefix doesn't look like a stranger's name" {
  before = ann_holds("react")
  expect broken_rule(before, "ann", state => state.reserve("re-act", "ann")) == ""
  expect broken_rule(before, "bo", state => state.reserve("re-act", "bo"))
    == "a new prefix doesn't look like a stranger's name"
}

test "a prefix dates from when it was reserved, whoever it's handed to" {
  rule = "a prefix dates from when it was reserved, whoever it's handed to"
  now = start + 1h
  backdated = each(
    Reservation { owner: "bo", since: start },
    Reservation { owner: "bo", since: now, first_since: start },
  )
  expect broken_rule(State {}, "bo", state => state.prefixes.put("acme", backdated), now) == rule

  first_since = each<Moment?>(none, start - 1ms, start + 1ms)
  broken = broken_rule(ann_has_offered(), "bo", now: now, make_edit: state => {
    state.accept(now)
    state.prefixes.put("acme", Reservation { owner: "bo", since: now, first_since })
  })

  expect broken == rule
}
