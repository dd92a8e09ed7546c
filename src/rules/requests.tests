import ../state { Notice }

test "a notice lasts the whole notice period" {
  (before, last_chance) = (ann_holds("pad"), due - 24h * 30)
  expect broken_rule(before, "bo", state => state.give_notice(bos_pending), last_chance) == ""
  expect broken_rule(before, "bo", state => state.give_notice(bos_pending), last_chance + 1ms)
    == "a notice lasts the whole notice period"
}

test "a reply refuses a request, and a decision is final" {
  rule = "a reply refuses a request, and a decision is final"
  var before = State {}
  before.requests.put("r1", bos_request)
  ignored = NameRequest {
    ..bos_request,
    transfer: Transfer { from: "ann", notice_ends: due, reply: "No." },
  }

  expect broken_rule(before, "ann", state => state.requests.put("r1", ignored)) == rule

  before.requests.put("r1", NameRequest { ..bos_request, outcome: :canceled })
  expect broken_rule(before, "bo", state => state.requests.put("r1", bos_request)) == rule
  expect broken_rule(before, "team", state => state.requests.remove("r1")) == rule
}

test "a notice goes with a request that its owner can answer" {
  rule = "a notice goes with a request that its owner can answer"
  before = ann_holds("pad")
  expect broken_rule(before, "bo", state => state.names.put("pad", noticed)) == rule

  mismatched = each(
    bos_request,
    NameRequest { ..bos_pending, outcome: :canceled },
    NameRequest { ..bos_pending, requester: "cyd" },
    NameRequest { ..bos_pending, transfer: Transfer { ..anns_transfer, from: "cyd" } },
    NameRequest { ..bos_pending, transfer: Transfer { ..anns_transfer, notice_ends: due + 1s } },
  )
  expect broken_rule(before, "bo", state => state.give_notice(mismatched)) == rule
  expect broken_rule(dispute(), "bo", state => state.requests.put("r1", mismatched)) == rule
}

test "a request's terms never change" {
  edited = each(
    NameRequest { ..bos_canceled, name: "chalk" },
    NameRequest { ..bos_canceled, requester: "cyd" },
    NameRequest { ..bos_canceled, transfer: none },
    NameRequest { ..bos_canceled, transfer: Transfer { ..anns_transfer, from: "cyd" } },
  )
  expect broken_rule(dispute(), "team", state => state.decide(edited))
    == "a request's terms never change"
}

fn State.move_end(edit self, ends: Moment) {
  for name in ["pad", "p-ad"] {
    @names.put(name, Holding { ..noticed, notice: Notice { ..bos_notice, ends } })
  }

  @requests.put("r1", NameRequest {
    ..bos_pending,
    transfer: Transfer { ..anns_transfer, notice_ends: ends },
  })
}

test "a notice's end only moves once it's over, to at most a day ahead" {
  rule = "a notice's end only moves once it's over, to at most a day ahead"
  var before = dispute()
  expect broken_rule(before, "", state => state.move_end(due + 24h), due) == ""
  expect broken_rule(before, "", state => state.move_end(due + 24h + 1ms), due) == rule
  expect broken_rule(before, "", state => state.move_end(due + 1h), due - 1ms) == rule
  expect broken_rule(before, each("ann", "team"), state => state.move_end(due + 1h), due) == rule
  expect broken_rule(before, "", state => state.move_end(due - 1ms), due)
    == "a notice lasts the whole notice period"

  moved = Transfer { ..anns_transfer, notice_ends: each(start, due + 1h) }
  decided = NameRequest { ..bos_pending, outcome: :refused([]), transfer: moved }
  expect broken_rule(before, "", state => state.decide(decided), due) == rule

  before.policy.notice_seconds = 4
  expect broken_rule(before, "", state => state.move_end(due + 5s), due) == rule
}

test "nobody asks, replies or cancels for someone else" {
  rule = "nobody asks, replies or cancels for someone else"
  user = each("ann", "bo", "cyd", "team", "")
  expect broken_rule(ann_holds("pad"), user, state => state.give_notice(bos_pending))
    == if user == "bo" { "" } else { rule }
  expect broken_rule(dispute(), user, state => state.decide(bos_answered, start))
    == if user == "ann" { "" } else { rule }
  expect broken_rule(dispute(), user, state => state.decide(bos_canceled))
    == if user is "bo" | "team" { "" } else { rule }
}

test "a request that succeeds gets what it asked for" {
  rule = "a request that succeeds gets what it asked for"
  granted = NameRequest { ..bos_request, kind: each(Kind.all), outcome: :granted }
  expect broken_rule(ann_holds("pad"), "bo", state => state.requests.put("r1", granted)) == rule
  transferred = NameRequest { ..bos_pending, outcome: :transferred }
  expect broken_rule(dispute(), "", state => state.decide(transferred), due) == rule
}

test "a pending request's notices stay in place" {
  rule = "a pending request's notices stay in place"
  expect broken_rule(ann_holds("pad"), "bo", state => state.requests.put("r1", bos_pending)) == rule
  expect broken_rule(dispute(), "bo", state => state.give(each("pad", "p-ad"), "ann")) == rule

  taken_over = broken_rule(dispute(), "bo", state => {
    state.requests.put("r2", bos_pending)
    state.names.put("pad", Holding { ..noticed, notice: Notice { ..bos_notice, request: "r2" } })
  })

  expect taken_over == rule
}

test "a request only puts its name and the look-alikes at stake" {
  other = each("p-ad", "pads")
  var before = ann_holds("pad")
  before.give(other, "ann")
  broken = broken_rule(before, "bo", state => {
    state.give_notice(bos_pending)
    state.names.put(other, noticed)
  })

  expect broken
    == if other == "p-ad" {
      ""
    } else {
      "a request only puts its name and the look-alikes at stake"
    }
}
