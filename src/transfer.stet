// The life of a timed transfer. A notice is put on each name that the owner would lose, and when
// it runs out the request is judged again, on the facts of that day.
import ./dormancy { latest }
import ./judge
import ./judge_spec
import ./losses
import ./offers
import ./outcome { Outcome, Reason, refusal }
import ./spelling { looks_like }
import ./state { Holding, NameRequest, Notice, State, Transfer, is_open_for }

// A notice that's judged any longer after its end has been through an outage.
const max_delay = 10s

spec fn same_owners(a: State, b: State) -> Bool {
  every name: Text { a.names.row(name)?.owner == b.names.row(name)?.owner }
}

// Decides a request for a name that `owner` holds.
pub fn open(edit state: State, id: Str, edit request: NameRequest, owner: Str, now: Moment) {
  spec notice = Notice {
    request: id,
    to: old request.requester,
    ends: now + (old state).policy.notice_period(),
  }

  claim same_owners(old state, state)
  claim every name: Text {
    state.names.row(name) == (old state).names.row(name)
      or ((old state).names.row(name) is some(was)
        and was.owner == owner
        and was.notice is none
        and looks_like(request.name, name)
        and judge_spec.prefixes_allow_request(old state, request.requester, name)
        and state.names.row(name) == Holding { ..was, notice }
        and request.outcome is :pending
        and request.transfer == Transfer { from: owner, notice_ends: notice.ends })
  }

  claim if request.outcome is :pending { state.names.row(request.name)?.notice == notice }

  at_stake = judge.names_at_stake(state, request.requester, request.name)
  if not at_stake.has(request.name) { panic("a name looks like itself") }

  reasons = judge.against_notice(state, request, owner, at_stake, now)
  if not reasons.is_empty() {
    request.outcome = refusal(reasons)
    return
  }

  ends = now + state.policy.notice_period()
  for name, holding in at_stake {
    state.names.put(name, Holding {
      ..holding,
      notice: Notice { request: id, to: request.requester, ends },
    })
  }

  request.outcome = :pending
  request.transfer = Transfer { from: owner, notice_ends: ends }
}

// Gives more time to the owner whose notice was already over when the service `resumed`, after a
// restart or a delay, since they may have had no way to reply. `resumed` mustn't be in the future.
pub fn extend(edit state: State, id: Str, resumed: Moment) {
  spec new_end = resumed + min(24h, Duration.from_seconds((old state).policy.notice_seconds))
  claim same_owners(old state, state)
  claim state.requests.row(id)?.transfer?.notice_ends == new_end
  claim every name: Text {
    state.names.row(name) == extended((old state).names.row(name), id, new_end)
  }

  // Each of its notices still goes with the request.
  claim every name: Text {
    if state.names.row(name) is some(holding)
        and holding.notice is some(notice)
        and notice.request == id {
      state.requests.row(id) is some(request)
        and request.outcome is :pending
        and request.requester == notice.to
        and request.transfer == Transfer { from: holding.owner, notice_ends: notice.ends }
    }
  }

  request = pending_request(state, id)
  transfer = request.transfer else panic("only a transfer falls due")
  if resumed < transfer.notice_ends { panic("the notice period wasn't over") }

  at_stake = state.names_under_notice(id)
  if not at_stake.has(request.name) { panic("a pending request's name is under its notice") }

  served = Notice { request: id, to: request.requester, ends: transfer.notice_ends }
  if not at_stake.all(name => is_served(state, name, transfer.from, served)) {
    panic("a notice matches its request")
  }

  ends = resumed + min(24h, state.policy.notice_period())
  for at, name in at_stake {
    invariant every other: Text {
      was = (old state).names.row(other)
      state.names.row(other)
        == if at_stake[..at].has(other) { extended(was, id, ends) } else { was }
    }

    _ = state.names.update(name, holding => { holding.notice = Notice { ..served, ends } })
  }

  state.requests.put(id, NameRequest {
    ..request,
    transfer: Transfer { ..transfer, notice_ends: ends },
  })
}

fn is_served(state: State, name: Str, owner: Str, notice: Notice) -> Bool {
  state.names.get(name) is some(holding) and holding.owner == owner and holding.notice == notice
}

spec fn extended(holding: Holding?, id: Str, ends: Moment) -> Holding? {
  was = try holding
  if was.notice is some(notice) and notice.request == id {
    Holding { ..was, notice: Notice { ..notice, ends } }
  } else {
    was
  }
}

// Runs when a pending request's notice period is over. If that's late, whatever held it up may have
// kept the owner from replying too.
pub fn fall_due(edit state: State, id: Str, now: Moment) {
  spec old_end = (old state).requests.row(id)?.transfer?.notice_ends
  spec new_end = now + min(24h, Duration.from_seconds((old state).policy.notice_seconds))
  claim state.requests.row(id) is some(request)
    and if old_end is some(end) and now - end > 10s {
      request.outcome is :pending
        and request.transfer?.notice_ends == new_end
        and every name: Text {
          state.names.row(name) == extended((old state).names.row(name), id, new_end)
        }
    } else {
      request.outcome is not :pending and request.transfer?.notice_ends == old_end
    }

  transfer = pending_request(state, id).transfer else panic("only a transfer falls due")
  if now - transfer.notice_ends > max_delay {
    extend(edit state, id, now)
  } else {
    finish(edit state, id, now)
  }
}

fn finish(edit state: State, id: Str, now: Moment) {
  claim every name: Text {
    if (old state).names.row(name) is some(was) and state.names.row(name)?.owner != was.owner {
      judge_spec.is_quiet(was, (old state).policy, now)
        and judge_spec.is_unused(old state, name, now)
    }
  }

  // It ends just the offers that have a name which it takes.
  claim every offer_id: Text {
    was = (old state).offers.row(offer_id)
    state.offers.row(offer_id)
      == if was is some(offer) and offer.outcome is :pending and any name in offer.names {
        state.names.row(name)?.owner != (old state).names.row(name)?.owner
      } {
        offers.withdrawn(offer, now)
      } else {
        was
      }
  }

  claim every name: Text, offer_id: Text {
    if state.offers.row(offer_id) is some(offer) and is_open_for(offer, :single, name) {
      state.names.row(name)?.owner == (old state).names.row(name)?.owner
    }
  }

  request = pending_request(state, id)
  transfer = request.transfer else panic("only a transfer falls due")
  at_stake = judge.names_at_stake(state, request.requester, request.name)
  if now < transfer.notice_ends { panic("the notice period isn't over") }
  if transfer.from == request.requester { panic("a requester isn't the name's owner") }
  if not at_stake.has(request.name) { panic("a name that's under notice is held") }

  served = Notice { request: id, to: request.requester, ends: transfer.notice_ends }
  reasons = judge.against_transfer(state, request, transfer.from, at_stake, served, now)
  if not reasons.is_empty() { return close(edit state, id, refusal(reasons)) }

  close(edit state, id, :transferred)
  lost = at_stake.keys()
  losses.record(edit state, lost, now)

  // The old owner's look-alikes are freed, since strangers may not hold them.
  spec closed = state
  for name, _ in at_stake {
    invariant every other: Text {
      state.names.row(other)
        == if at_stake.has(other) and not _rest.has(other) { none } else { closed.names.row(other) }
    }

    state.names.remove(name)
  }

  prove every other: Text {
    if state.names.row(other) is some(holding) and looks_like(request.name, other) {
      state.are_related(holding.owner, request.requester)
    }
  }

  state.names.insert(request.name, Holding { owner: request.requester, since: now })
  prove every name: Text {
    lost.has(name) == (state.names.row(name)?.owner != (old state).names.row(name)?.owner)
  }
}

spec fn lifted(holding: Holding?, id: Str) -> Holding? {
  was = try holding
  if was.notice?.request == id { Holding { ..was, notice: none } } else { was }
}

spec fn answered(holding: Holding?, id: Str, now: Moment) -> Holding? {
  was = try holding
  if was.notice?.request != id { return was }
  Holding { ..was, notice: none, last_reply: latest(was.last_reply, now) }
}

// The owner's reply stops the transfer, whatever it says, and is a sign of life for each name that
// was at stake.
pub fn stop_by_reply(edit state: State, id: Str, message: Str, now: Moment) {
  claim same_owners(old state, state)
  claim state.requests.row(id)?.outcome is some(:refused(_))
  claim every name: Text {
    state.names.row(name) == answered((old state).names.row(name), id, now)
  }

  at_stake = state.names_under_notice(id)
  for at, name in at_stake {
    invariant every other: Text {
      was = (old state).names.row(other)
      state.names.row(other) == if at_stake[..at].has(other) { answered(was, id, now) } else { was }
    }

    _ = state.names.update(name, holding => {
      holding.notice = none
      holding.last_reply = latest(holding.last_reply, now)
    })
  }

  var request = pending_request(state, id)
  if edit request.transfer is some(transfer) { transfer.reply = message }
  request.outcome = :refused([Reason { ground: :recent_reply, name: request.name }])
  state.requests.put(id, request)
}

// Ends a pending request, and lifts the notices that are left of it.
pub fn close(edit state: State, id: Str, outcome: Outcome) {
  claim same_owners(old state, state)
  claim every name: Text {
    state.names.row(name) == lifted((old state).names.row(name), id)
  }

  at_stake = state.names_under_notice(id)
  for at, name in at_stake {
    invariant every other: Text {
      was = (old state).names.row(other)
      state.names.row(other) == if at_stake[..at].has(other) { lifted(was, id) } else { was }
    }

    _ = state.names.update(name, holding => { holding.notice = none })
  }

  state.requests.put(id, NameRequest { ..pending_request(state, id), outcome })
}

fn pending_request(state: State, id: Str) -> NameRequest {
  request = state.requests.get(id) else panic("a request is never removed")
  if request.outcome is not :pending or request.transfer?.reply is not none {
    panic("the request is no longer pending")
  }

  request
}
