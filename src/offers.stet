// The end of an offer, which is closed, expires or is withdrawn. `custody.hand_over` moves what's
// in one that's accepted.
import ./state { Kind, Offer, OfferOutcome, State, is_open_for }

pub fn close(edit state: State, id: Str, outcome: OfferOutcome) {
  state.offers.put(id, Offer { ..open_offer(state, id), outcome })
}

// Saves that an offer has expired, so that it stays that way if the clock is set back.
pub fn expire(edit state: State, id: Str, now: Moment) {
  if now < open_offer(state, id).expires { panic("the offer hasn't expired") }
  close(edit state, id, :expired)
}

pub spec fn withdrawn(offer: Offer, now: Moment) -> Offer {
  Offer { ..offer, outcome: if now >= offer.expires { :expired } else { :canceled } }
}

spec fn without(offer: Offer?, kind: Kind, lost: [Text], now: Moment) -> Offer? {
  was = try offer
  if any name in lost { is_open_for(was, kind, name) } { withdrawn(was, now) } else { was }
}

// Ends the offers of names or prefixes that are leaving their holder.
pub fn withdraw(edit state: State, kind: Kind, lost: [Text], now: Moment) {
  claim every id: Text {
    state.offers.row(id) == without((old state).offers.row(id), kind, lost, now)
  }

  for at, name in lost {
    invariant every id: Text {
      state.offers.row(id) == without((old state).offers.row(id), kind, lost[..at], now)
    }

    withdraw_one(edit state, kind, name, now)
  }
}

fn withdraw_one(edit state: State, kind: Kind, name: Str, now: Moment) {
  claim every id: Text {
    was = (old state).offers.row(id)
    state.offers.row(id)
      == if was is some(offer) and is_open_for(offer, kind, name) {
        withdrawn(offer, now)
      } else {
        was
      }
  }

  ids = state.open_offers(kind, name)
  for at, id in ids {
    invariant every other: Text {
      was = (old state).offers.row(other)
      state.offers.row(other)
        == if was is some(offer) and ids[..at].has(other) { withdrawn(offer, now) } else { was }
    }

    has_expired = open_offer(state, id).outcome_at(now) is :expired
    close(edit state, id, if has_expired { :expired } else { :canceled })
  }
}

pub fn open_offer(state: State, id: Str) -> Offer {
  offer = state.offers.get(id) else panic("an offer is never removed")
  if offer.outcome is not :pending { panic("the offer is no longer pending") }
  offer
}
