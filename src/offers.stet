// The life of an offer to hand names and prefixes over. Each change is one step on a plain State.
import ./judge
import ./outcome { Reason }
import ./state { Holding, Kind, Offer, OfferOutcome, Reservation, State }

// Returns why the offer couldn't be accepted now, or nothing if it could.
pub fn obstacles(state: State, offer: Offer, now: Moment) -> List<Reason> {
  var moved = copy state

  // allow(lost-edit): this is a dry run
  move_holdings(edit moved, offer, now)
  judge.against_handover(moved, offer)
}

fn move_holdings(edit state: State, offer: Offer, now: Moment) {
  for name in offer.names {
    state.names.put(name, Holding { owner: offer.to, since: now })
  }

  for prefix in offer.prefixes {
    state.prefixes.put(prefix, Reservation { owner: offer.to, since: now })
  }
}

pub fn close(edit state: State, id: Str, outcome: OfferOutcome) {
  state.offers.put(id, Offer { ..open_offer(state, id), outcome })
}

// Saves that an offer has expired, so that it stays that way if the clock is set back.
pub fn expire(edit state: State, id: Str, now: Moment) {
  if now < open_offer(state, id).expires { panic("the offer hasn't expired") }
  close(edit state, id, :expired)
}

// Ends the offers of names or prefixes that are leaving their holder.
pub fn withdraw(edit state: State, kind: Kind, lost: [Text], now: Moment) {
  for name in lost {
    for id in state.open_offers(kind, name) {
      has_expired = open_offer(state, id).outcome_at(now) is :expired
      close(edit state, id, if has_expired { :expired } else { :canceled })
    }
  }
}

fn open_offer(state: State, id: Str) -> Offer {
  offer = state.offers.get(id) else panic("an offer is never removed")
  if offer.outcome is not :pending { panic("the offer is no longer pending") }
  offer
}
