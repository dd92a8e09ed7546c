// The life of an offer to hand names and prefixes over. Each change is one step on a plain State.
import ./judge
import ./outcome { Reason, refusal }
import ./state { Holding, Kind, Offer, OfferOutcome, Reservation, State }
import ./transfer

// Returns why the offer couldn't be accepted now, or nothing if it could.
pub fn obstacles(state: State, offer: Offer, now: Moment) -> List<Reason> {
  var moved = copy state

  // allow(lost-edit): this is a dry run
  move_holdings(edit moved, offer, now)
  judge.against_handover(moved, offer)
}

// Moves all that's in a pending offer. If anything stands in the way, it returns why and changes
// nothing.
pub fn accept(edit state: State, id: Str, now: Moment) -> List<Reason> {
  offer = open_offer(state, id)
  if not is_held_by_giver(state, offer) { panic("a pending offer's contents are its giver's") }

  var moved = copy state
  close(edit moved, id, :transferred)
  withdraw(edit moved, :single, offer.names, now)
  withdraw(edit moved, :prefix, offer.prefixes, now)
  transfer.spend_numbers(edit moved, Map.of_pairs(state.names.get_all(offer.names)))
  for name in offer.names {
    if moved.names.get(name)?.notice is some(notice) {
      end_request(edit moved, notice.request, offer)
    }
  }

  move_holdings(edit moved, offer, now)
  reasons = judge.against_handover(moved, offer)
  if reasons.is_empty() { state = moved }
  reasons
}

fn is_held_by_giver(state: State, offer: Offer) -> Bool {
  offer.names.all(name => state.names.get(name)?.owner == offer.from)
    and offer.prefixes.all(prefix => state.prefixes.get(prefix)?.owner == offer.from)
}

// Ends a pending request that has some of the offer's names at stake.
fn end_request(edit state: State, id: Str, offer: Offer) {
  request = state.requests.get(id) else panic("a request is never removed")
  if request.requester == offer.to and offer.names.has(request.name) {
    return transfer.close(edit state, id, :transferred)
  }

  moving = state.names_under_notice(id).filter(name => offer.names.has(name))
  reasons = moving.map(name => Reason { ground: :recently_acquired, name })
  transfer.close(edit state, id, refusal(reasons))
}

fn move_holdings(edit state: State, offer: Offer, now: Moment) {
  for name in offer.names {
    state.names.put(name, Holding { owner: offer.to, since: now })
  }

  for prefix in offer.prefixes {
    state.prefixes.put(prefix, Reservation { owner: offer.to, since: now })
  }
}

pub fn close(edit state: State, id: Str, outcome: OfferOutcome) {
  state.offers.put(id, Offer { ..open_offer(state, id), outcome })
}

// Saves that an offer has expired, so that it stays that way if the clock is set back.
pub fn expire(edit state: State, id: Str, now: Moment) {
  if now < open_offer(state, id).expires { panic("the offer hasn't expired") }
  close(edit state, id, :expired)
}

// Ends the offers of names or prefixes that are leaving their holder.
pub fn withdraw(edit state: State, kind: Kind, lost: [Text], now: Moment) {
  for name in lost {
    for id in state.open_offers(kind, name) {
      has_expired = open_offer(state, id).outcome_at(now) is :expired
      close(edit state, id, if has_expired { :expired } else { :canceled })
    }
  }
}

fn open_offer(state: State, id: Str) -> Offer {
  offer = state.offers.get(id) else panic("an offer is never removed")
  if offer.outcome is not :pending { panic("the offer is no longer pending") }
  offer
}
