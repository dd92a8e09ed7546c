import ../state { OfferOutcome, Reservation }

test "an offer is made by the holder of all that's in it, for the notice period" {
  rule = "an offer is made by the holder of all that's in it, for the notice period"
  var before = anns_holdings()
  before.give("bos", "bo")
  before.reserve("bos", "bo")
  user = each("ann", "bo", "team", "")
  expect broken_rule(before, user, state => state.offers.put("o1", anns_offer))
    == if user == "ann" { "" } else { rule }

  wrong = each(
    Offer { ..anns_offer, names: ["pad", "bos"] },
    Offer { ..anns_offer, prefixes: ["acme", "bos"] },
    Offer { ..anns_offer, names: ["free"] },
    Offer { ..anns_offer, expires: due },
    Offer { ..anns_offer, outcome: :transferred },
  )
  expect broken_rule(before, "ann", state => state.offers.put("o1", wrong)) == rule
}

test "an offer's terms never change, and its end is final" {
  rule = "an offer's terms never change, and its end is final"
  edited = each(
    Offer { ..anns_offer, to: "cyd" },
    Offer { ..anns_offer, names: ["pad", "chalk"] },
    Offer { ..anns_offer, prefixes: [] },
    Offer { ..anns_offer, expires: due },
  )
  expect broken_rule(ann_has_offered(), "ann", state => state.offers.put("o1", edited)) == rule
  expect broken_rule(ann_has_offered(), "team", state => state.offers.remove("o1")) == rule

  ended = ann_has_offered(each(:transferred, :canceled, :expired))
  expect broken_rule(ended, "ann", state => state.end_offer(:pending)) == rule
}

test "an offer only ends when it expires, by a party or the team, or with a loss of what's in it" {
  rule =
    "an offer only ends when it expires, by a party or the team, or with a loss of what's in it"
  (before, expires) = (ann_has_offered(), anns_offer.expires)
  user = each("ann", "bo", "cyd", "team", "")
  expect broken_rule(before, user, state => state.end_offer(:canceled), expires - 1ms)
    == if user is "cyd" | "" { rule } else { "" }
  expect broken_rule(before, user, state => state.end_offer(:canceled), expires) == rule
  expect broken_rule(before, user, state => state.end_offer(:expired), expires - 1ms) == rule
  expect broken_rule(before, user, state => state.end_offer(:expired), expires) == ""
}

test "a hand-over moves all that was offered, when its recipient accepts in time" {
  rule = "a hand-over moves all that was offered, when its recipient accepts in time"
  var before = ann_has_offered()
  (user, last_chance) = (each("ann", "bo", "team", ""), anns_offer.expires - 1ms)
  expect broken_rule(before, user, state => state.accept(last_chance), last_chance)
    == if user == "bo" { "" } else { rule }
  expect broken_rule(before, "bo", state => state.accept(due), due) == rule

  slip = each(0..6)
  broken = broken_rule(before, "bo", now: last_chance, make_edit: state => {
    state.accept(last_chance)
    match slip {
      0 => state.give("pad", "ann")
      1 => state.give("pad", "cyd", last_chance)
      2 => state.names.remove("pad")
      3 => state.reserve("acme", "ann")
      4 => state.prefixes.put("acme", Reservation {
        owner: "cyd",
        since: last_chance,
        first_since: start,
      })
      else => state.reserve("acme", "bo")
    }
  })

  expect broken == rule

  before.give("pad", "cyd")
  expect broken_rule(before, "bo", state => state.accept()) == rule
}

// Returns the rule that's broken if Bo accepts Ann's offer, and the change does `more` too.
fn broken_by_accepting(before: State, more: fn(edit State)) -> Text {
  broken_rule(before, "bo", state => {
    state.accept()
    more(edit state)
  })
}

test "only an offer that's being accepted lets a name or a prefix go, and only what's in it" {
  no_notice = "a name is only taken when its notice has run out"
  before = ann_has_offered()
  expect broken_by_accepting(before, state => state.give("chalk", "bo")) == no_notice
  expect broken_by_accepting(before, state => state.reserve("corp", "bo"))
    == "making or ending a reservation leaves names alone"

  unaccepted = ann_has_offered(each(OfferOutcome.all))
  expect broken_rule(unaccepted, "bo", state => state.give("pad", "bo")) == no_notice
  expect broken_rule(unaccepted, "bo", state => state.reserve("acme", "bo"))
    == "a reservation is made by its holder, ended by them or the team, or else handed over"
}

test "a hand-over keeps the rules about strangers, numbers and notices" {
  expect broken_after(state => state.give("p-ad", "ann")) == "strangers don't hold look-alikes"
  expect broken_after(state => state.reserve("pad", "ann"))
    == "a name under a stranger's prefix needs an earlier one, or a giver unrelated to it"
  expect broken_after(state => state.reserve("acme-labs", "ann"))
    == "strangers' prefixes don't overlap"
  expect broken_after(state => state.give("acme", "ann"))
    == "a new prefix doesn't look like a stranger's name"
  expect broken_after(state => state.publish("1.0.0")) == "a lost name's numbers are spent for good"
  expect broken_after(state => state.give_notice(bos_pending))
    == "a pending request's notices stay in place"
}
