// Proves that GET /requests/:id and GET /handovers/:id tell nobody about a request or an offer that
// they're no party to. Nothing calls this code.
import error
import ./handovers { OfferView }
import ./requests { RequestView }
import ./state { NameRequest, State, policy_role }

type Answer = shown(RequestView) | refused(error.Error)

fn answer(state: State, user: Str, role: Int, id: Str) -> Answer {
  :shown(requests.view_for(state, user, role, id) catch refusal { return :refused(refusal) })
}

// Removing someone else's request makes no difference to the answer, or to the refusal, whichever
// id is asked for. So neither shows that it exists, or what's in it.
pub fn hidden_request_changes_no_answer(
  edit state: State,
  user: Str,
  role: Int,
  asked_id: Str,
  hidden_id: Str,
) -> ProofOnly<Bool> fails nothing {
  claim result

  // This doesn't call access.stet, or a mistake there would change the rule along with the code.
  hidden = state.requests.get(hidden_id) else return proof_only(true)
  if hidden.requester == user or hidden.transfer?.from == user or role >= policy_role {
    return proof_only(true)
  }

  before = answer(state, user, role, asked_id)
  state.requests.remove(hidden_id)
  proof_only(identical(before, answer(state, user, role, asked_id)))
}

type OfferAnswer = shown(OfferView) | refused(error.Error)

fn offer_answer(state: State, user: Str, role: Int, id: Str, now: Moment) -> OfferAnswer {
  :shown(handovers.view_for(state, user, role, id, now) catch refusal { return :refused(refusal) })
}

pub fn hidden_offer_changes_no_answer(
  edit state: State,
  user: Str,
  role: Int,
  asked_id: Str,
  hidden_id: Str,
  now: Moment,
) -> ProofOnly<Bool> fails nothing {
  claim result

  hidden = state.offers.get(hidden_id) else return proof_only(true)
  if hidden.from == user or hidden.to == user or role >= policy_role { return proof_only(true) }

  before = offer_answer(state, user, role, asked_id, now)
  state.offers.remove(hidden_id)
  proof_only(identical(before, offer_answer(state, user, role, asked_id, now)))
}
