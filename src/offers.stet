// The life of an offer to hand names and prefixes over. Each change is one step on a plain State.
import ./judge
import ./outcome { Outcome, Reason, refusal }
import ./state { Holding, Kind, NameRequest, Offer, OfferOutcome, Reservation, State, is_open_for }
import ./transfer

// Returns why the offer couldn't be accepted now, or nothing if it could.
pub fn obstacles(state: State, offer: Offer, now: Moment) -> List<Reason> {
  var moved = copy state

  // allow(lost-edit): this is a dry run
  move_holdings(edit moved, offer, now)
  judge.against_handover(moved, offer)
}

// Moves all that's in a pending offer. If anything stands in the way, it returns why and changes
// nothing.
pub fn accept(edit state: State, id: Str, now: Moment) -> List<Reason> {
  claim if not result.is_empty() { identical(state, old state) }
  claim if result.is_empty() {
    (old state).offers.row(id) is some(offer)
      and judge.is_clear_of_strangers(state, offer)
      and (every name: Text {
        if offer.names.has(name) {
          state.names.row(name) == Holding { owner: offer.to, since: now }
        } else {
          state.names.row(name)?.owner == (old state).names.row(name)?.owner
        }
      })
      and every prefix: Text {
        state.prefixes.row(prefix) == moved_prefix(old state, offer, prefix, now)
      }
  }

  offer = open_offer(state, id)
  if not is_held_by_giver(state, offer) { panic("a pending offer's contents are its giver's") }

  var moved = copy state
  close(edit moved, id, :transferred)
  withdraw(edit moved, :single, offer.names, now)
  withdraw(edit moved, :prefix, offer.prefixes, now)
  transfer.spend_numbers(edit moved, offer.names)
  end_requests(edit moved, offer)
  move_holdings(edit moved, offer, now)
  reasons = judge.against_handover(moved, offer)
  if reasons.is_empty() { state = moved }
  reasons
}

fn is_held_by_giver(state: State, offer: Offer) -> Bool {
  offer.names.all(name => state.names.get(name)?.owner == offer.from)
    and offer.prefixes.all(prefix => state.prefixes.get(prefix)?.owner == offer.from)
}

// The request is as it was, or the offer has ended it and lifted all of its notices.
spec fn is_same_or_ended(before: State, after: State, offer: Offer, id: Str) -> Bool {
  after.requests.row(id) == before.requests.row(id)
    or (before.requests.row(id) is some(was)
      and was.outcome is :pending
      and was.transfer?.reply is none
      and after.requests.row(id) is some(request)
      and request == NameRequest { ..was, outcome: request.outcome }
      and (if was.requester == offer.to and offer.names.has(was.name) {
        request.outcome is :transferred
      } else {
        request.outcome is :refused(_)
      })
      and every name: Text { after.names.row(name)?.notice?.request != id })
}

// The name is as it was, or has lost the notice of a request that has ended.
spec fn is_same_or_lifted(before: State, after: State, name: Str) -> Bool {
  after.names.row(name) == before.names.row(name)
    or (before.names.row(name) is some(was)
      and was.notice is some(notice)
      and after.names.row(name) == Holding { ..was, notice: none }
      and after.requests.row(notice.request)?.outcome is some(:transferred | :refused(_)))
}

// Ends each pending request that has one of the offer's names at stake.
fn end_requests(edit state: State, offer: Offer) {
  claim every id: Text { is_same_or_ended(old state, state, offer, id) }
  claim every name: Text { is_same_or_lifted(old state, state, name) }
  claim every name in offer.names { state.names.row(name)?.notice is none }

  for name in offer.names {
    notice = state.names.get(name)?.notice else continue
    transfer.close(edit state, notice.request, outcome_of(state, notice.request, offer))
  }
}

fn outcome_of(state: State, request_id: Str, offer: Offer) -> Outcome {
  claim state.requests.row(request_id) is some(request)
    and if request.requester == offer.to and offer.names.has(request.name) {
      result is :transferred
    } else {
      result is :refused(_)
    }

  request = state.requests.get(request_id) else panic("a request is never removed")
  if request.requester == offer.to and offer.names.has(request.name) { return :transferred }

  moving = state.names_under_notice(request_id).filter(name => offer.names.has(name))
  refusal(moving.map(name => Reason { ground: :recently_acquired, name }))
}

spec fn moved_name(state: State, offer: Offer, name: Str, now: Moment) -> Holding? {
  if offer.names.has(name) {
    Holding { owner: offer.to, since: now }
  } else {
    state.names.row(name)
  }
}

spec fn moved_prefix(state: State, offer: Offer, prefix: Str, now: Moment) -> Reservation? {
  was = try state.prefixes.row(prefix)
  if offer.prefixes.has(prefix) {
    Reservation { owner: offer.to, since: now, first_since: was.reserved_at() }
  } else {
    was
  }
}

fn move_holdings(edit state: State, offer: Offer, now: Moment) {
  claim every name: Text {
    state.names.row(name) == moved_name(old state, offer, name, now)
  }

  claim every prefix: Text {
    state.prefixes.row(prefix) == moved_prefix(old state, offer, prefix, now)
  }

  for name in offer.names {
    state.names.put(name, Holding { owner: offer.to, since: now })
  }

  for prefix in offer.prefixes {
    was = state.prefixes.get(prefix) else panic("an offered prefix is reserved")
    moved = Reservation { owner: offer.to, since: now, first_since: was.reserved_at() }
    state.prefixes.put(prefix, moved)
  }
}

pub fn close(edit state: State, id: Str, outcome: OfferOutcome) {
  state.offers.put(id, Offer { ..open_offer(state, id), outcome })
}

// Saves that an offer has expired, so that it stays that way if the clock is set back.
pub fn expire(edit state: State, id: Str, now: Moment) {
  if now < open_offer(state, id).expires { panic("the offer hasn't expired") }
  close(edit state, id, :expired)
}

pub spec fn withdrawn(offer: Offer, now: Moment) -> Offer {
  Offer { ..offer, outcome: if now >= offer.expires { :expired } else { :canceled } }
}

spec fn without(offer: Offer?, kind: Kind, lost: [Text], now: Moment) -> Offer? {
  was = try offer
  if any name in lost { is_open_for(was, kind, name) } { withdrawn(was, now) } else { was }
}

// Ends the offers of names or prefixes that are leaving their holder.
pub fn withdraw(edit state: State, kind: Kind, lost: [Text], now: Moment) {
  claim every id: Text {
    state.offers.row(id) == without((old state).offers.row(id), kind, lost, now)
  }

  for at, name in lost {
    invariant every id: Text {
      state.offers.row(id) == without((old state).offers.row(id), kind, lost[..at], now)
    }

    withdraw_one(edit state, kind, name, now)
  }
}

fn withdraw_one(edit state: State, kind: Kind, name: Str, now: Moment) {
  claim every id: Text {
    was = (old state).offers.row(id)
    state.offers.row(id)
      == if was is some(offer) and is_open_for(offer, kind, name) {
        withdrawn(offer, now)
      } else {
        was
      }
  }

  ids = state.open_offers(kind, name)
  for at, id in ids {
    invariant every other: Text {
      was = (old state).offers.row(other)
      state.offers.row(other)
        == if was is some(offer) and ids[..at].has(other) { withdrawn(offer, now) } else { was }
    }

    has_expired = open_offer(state, id).outcome_at(now) is :expired
    close(edit state, id, if has_expired { :expired } else { :canceled })
  }
}

fn open_offer(state: State, id: Str) -> Offer {
  offer = state.offers.get(id) else panic("an offer is never removed")
  if offer.outcome is not :pending { panic("the offer is no longer pending") }
  offer
}
