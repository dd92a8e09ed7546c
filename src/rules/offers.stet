// How an offer is made and ended, and what accepting it moves.
part of rules

pub inline fn keep_offer_rules(before: State, after: State, edit tx: Tx) {
  kept_offers = tx.keeps_rule(
    "an offer is made by the holder of all that's in it, for the notice period",
    offers_come_from_holders(before, after, tx.user_id, tx.now),
  )
  proved require kept_offers

  kept_offer_terms = tx.keeps_rule(
    "an offer's terms never change, and its end is final",
    offers_keep_their_terms(before, after),
  )
  proved require kept_offer_terms

  kept_offer_ends = tx.keeps_rule(
    "an offer only ends when it expires, by a party or the team, or with a loss of what's in it",
    offers_end_for_a_reason(before, after, tx.user_id, tx.role, tx.now),
  )
  proved require kept_offer_ends

  kept_handovers = tx.keeps_rule(
    "a hand-over moves all that was offered, when its recipient accepts in time",
    handovers_are_as_offered(before, after, tx.user_id, tx.now),
  )
  proved require kept_handovers
}

fn offers_come_from_holders(before: State, after: State, user: Str, time: Moment) -> Bool {
  after.offers.all_changes(before.offers, (_, was, now) => {
    offer = now else return true
    was is not none
      or (offer.from == user
        and offer.outcome is :pending
        and offer.expires == time + Duration.from_seconds(before.policy.notice_seconds)
        and holds_all(after, offer.from, offer))
  })
}

fn holds_all(state: State, publisher: Str, offer: Offer) -> Bool {
  offer.names.all(name => state.names.get(name)?.owner == publisher)
    and offer.prefixes.all(prefix => state.prefixes.get(prefix)?.owner == publisher)
}

fn offers_keep_their_terms(before: State, after: State) -> Bool {
  after.offers.all_changes(before.offers, (_, was, now) => {
    earlier = was else return true
    offer = now else return false
    earlier.outcome is :pending and offer == Offer { ..earlier, outcome: offer.outcome }
  })
}

fn offers_end_for_a_reason(
  before: State,
  after: State,
  user: Str,
  role: Int,
  time: Moment,
) -> Bool {
  after.offers.all_changes(before.offers, (_, _, now) => {
    offer = now else return true
    may_cancel = user == offer.from or user == offer.to or role >= policy_role
    match offer.outcome {
      :pending | :transferred => true
      :expired => time >= offer.expires
      :canceled => time < offer.expires and (may_cancel or has_lost_some(before, after, offer))
    }
  })
}

fn has_lost_some(before: State, after: State, offer: Offer) -> Bool {
  offer.names.any(name => after.names.get(name)?.owner != before.names.get(name)?.owner)
    or offer.prefixes.any(
      prefix => after.prefixes.get(prefix)?.owner != before.prefixes.get(prefix)?.owner
    )
}

fn handovers_are_as_offered(before: State, after: State, user: Str, time: Moment) -> Bool {
  after.offers.all_changes(before.offers, (_, _, now) => {
    offer = now else return true
    offer.outcome is not :transferred
      or (user == offer.to
        and time < offer.expires
        and holds_all(before, offer.from, offer)
        and holds_all(after, offer.to, offer)
        and offer.prefixes.all(prefix => after.prefixes.get(prefix)?.since == time))
  })
}
