// The changes by which a publisher comes to hold something: a request and a hand-over. Each is one
// step on a plain State. A request for a held name goes on in transfer.stet.
import ./judge
import ./judge_spec
import ./losses
import ./offers
import ./outcome { Outcome, Reason, refusal }
import ./state { Holding, NameRequest, Offer, Reservation, State, is_open_for }
import ./transfer

// Decides a new request, acts on it and files it under `id`.
pub fn file_request(edit state: State, id: Str, take request: NameRequest) -> NameRequest {
  NameRequest { kind, name, requester, made_at, .. } = request
  if kind is :prefix {
    request.outcome = ask_for_prefix(edit state, requester, name, made_at)
  } else if state.names.get(name) is some(holding) {
    if holding.owner == requester {
      request.outcome = :refused([Reason { ground: :already_yours, name }])
    } else {
      transfer.open(edit state, id, edit request, holding.owner, made_at)
    }
  } else {
    request.outcome = ask_for_free_name(edit state, requester, name, made_at)
  }

  state.requests.insert(id, request)
  request
}

fn ask_for_free_name(edit state: State, requester: Str, name: Str, now: Moment) -> Outcome {
  reasons = judge.against_grant(state, requester, name)
  if not reasons.is_empty() { return refusal(reasons) }

  state.names.insert(name, Holding { owner: requester, since: now })
  :granted
}

fn ask_for_prefix(edit state: State, requester: Str, prefix: Str, now: Moment) -> Outcome {
  reasons = judge.against_reservation(state, requester, prefix)
  if not reasons.is_empty() { return refusal(reasons) }

  state.prefixes.insert(prefix, Reservation { owner: requester, since: now })
  :granted
}

// Returns why the offer couldn't be accepted now, or nothing if it could.
pub fn obstacles_to_handover(state: State, offer: Offer, now: Moment) -> List<Reason> {
  var moved = copy state

  // allow(lost-edit): this is a dry run
  move_holdings(edit moved, offer, now)
  judge.against_handover(moved, offer)
}

// Moves all that's in a pending offer. If anything stands in the way, it returns why and changes
// nothing.
pub fn hand_over(edit state: State, id: Str, now: Moment) -> List<Reason> {
  claim if not result.is_empty() { identical(state, old state) }
  claim if result.is_empty() {
    (old state).offers.row(id) is some(offer)
      and judge_spec.is_clear_of_strangers(state, offer)
      and (every name: Text {
        if offer.names.has(name) {
          state.names.row(name) == Holding { owner: offer.to, since: now }
        } else {
          state.names.row(name)?.owner == (old state).names.row(name)?.owner
        }
      })
      and every prefix: Text {
        state.prefixes.row(prefix) == moved_prefix(old state, offer, prefix, now)
      }
  }

  claim if result.is_empty() {
    (old state).offers.row(id) is some(offer)
      and every name in offer.names { state.anagram_count(offer.to, name) <= 100 }
  }

  // The offer is transferred, and nothing that it moved is left in another.
  claim if result.is_empty() {
    (old state).offers.row(id) is some(offer)
      and offer.outcome is :pending
      and state.offers.row(id)?.outcome is some(:transferred)
      and every other_id: Text {
        if state.offers.row(other_id) is some(other) {
          (every name in offer.names { not is_open_for(other, :single, name) })
            and every prefix in offer.prefixes { not is_open_for(other, :prefix, prefix) }
        }
      }
  }

  offer = offers.open_offer(state, id)
  if not is_held_by_giver(state, offer) { panic("a pending offer's contents are its giver's") }

  var moved = copy state
  offers.close(edit moved, id, :transferred)
  losses.record(edit moved, offer.names, now)
  offers.withdraw(edit moved, :prefix, offer.prefixes, now)
  end_requests(edit moved, offer)
  move_holdings(edit moved, offer, now)
  reasons = judge.against_handover(moved, offer)
  if reasons.is_empty() { state = moved }
  reasons
}

fn is_held_by_giver(state: State, offer: Offer) -> Bool {
  offer.names.all(name => state.names.get(name)?.owner == offer.from)
    and offer.prefixes.all(prefix => state.prefixes.get(prefix)?.owner == offer.from)
}

// The request is as it was, or the offer has ended it and lifted all of its notices.
spec fn is_same_or_ended(before: State, after: State, offer: Offer, id: Str) -> Bool {
  after.requests.row(id) == before.requests.row(id)
    or (before.requests.row(id) is some(was)
      and was.outcome is :pending
      and was.transfer?.reply is none
      and after.requests.row(id) is some(request)
      and request == NameRequest { ..was, outcome: request.outcome }
      and (if was.requester == offer.to and offer.names.has(was.name) {
        request.outcome is :transferred
      } else {
        request.outcome is :refused(_)
      })
      and every name: Text { after.names.row(name)?.notice?.request != id })
}

// The name is as it was, or has lost the notice of a request that has ended.
spec fn is_same_or_lifted(before: State, after: State, name: Str) -> Bool {
  after.names.row(name) == before.names.row(name)
    or (before.names.row(name) is some(was)
      and was.notice is some(notice)
      and after.names.row(name) == Holding { ..was, notice: none }
      and after.requests.row(notice.request)?.outcome is some(:transferred | :refused(_)))
}

// Ends each pending request that has one of the offer's names at stake.
fn end_requests(edit state: State, offer: Offer) {
  claim every id: Text { is_same_or_ended(old state, state, offer, id) }
  claim every name: Text { is_same_or_lifted(old state, state, name) }
  claim every name in offer.names { state.names.row(name)?.notice is none }

  for name in offer.names {
    notice = state.names.get(name)?.notice else continue
    transfer.close(edit state, notice.request, outcome_of(state, notice.request, offer))
  }
}

fn outcome_of(state: State, request_id: Str, offer: Offer) -> Outcome {
  claim state.requests.row(request_id) is some(request)
    and if request.requester == offer.to and offer.names.has(request.name) {
      result is :transferred
    } else {
      result is :refused(_)
    }

  request = state.requests.get(request_id) else panic("a request is never removed")
  if request.requester == offer.to and offer.names.has(request.name) { return :transferred }

  moving = state.names_under_notice(request_id).filter(name => offer.names.has(name))
  refusal(moving.map(name => Reason { ground: :recently_acquired, name }))
}

spec fn moved_name(state: State, offer: Offer, name: Str, now: Moment) -> Holding? {
  if offer.names.has(name) {
    Holding { owner: offer.to, since: now }
  } else {
    state.names.row(name)
  }
}

spec fn moved_prefix(state: State, offer: Offer, prefix: Str, now: Moment) -> Reservation? {
  was = try state.prefixes.row(prefix)
  if offer.prefixes.has(prefix) {
    Reservation { owner: offer.to, since: now, first_since: was.reserved_at() }
  } else {
    was
  }
}

fn move_holdings(edit state: State, offer: Offer, now: Moment) {
  claim every name: Text {
    state.names.row(name) == moved_name(old state, offer, name, now)
  }

  claim every prefix: Text {
    state.prefixes.row(prefix) == moved_prefix(old state, offer, prefix, now)
  }

  for name in offer.names {
    state.names.put(name, Holding { owner: offer.to, since: now })
  }

  for prefix in offer.prefixes {
    was = state.prefixes.get(prefix) else panic("an offered prefix is reserved")
    moved = Reservation { owner: offer.to, since: now, first_since: was.reserved_at() }
    state.prefixes.put(prefix, moved)
  }
}
