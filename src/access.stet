// Who may do what. Names and who holds them are public, and requests and offers aren't.
import error
import server/saved_state { Tx }
import ./state { Holding, NameRequest, Offer, State, policy_role }

// Someone else's request gets 404, as if it didn't exist.
pub fn visible_request(state: State, user: Str, role: Int, id: Str) -> NameRequest {
  claim if succeeds { state.requests.row(id) == result }
  claim succeeds
    == (state.requests.row(id) is some(found)
      and (found.requester == user or found.transfer?.from == user or role >= policy_role))

  request = error.found(state.requests.get(id))
  is_party = request.requester == user or request.transfer?.from == user
  if not is_party and role < policy_role { fail error.not_found() }
  request
}

// So does someone else's offer.
pub fn visible_offer(state: State, user: Str, role: Int, id: Str) -> Offer {
  claim if succeeds { state.offers.row(id) == result }
  claim succeeds
    == (state.offers.row(id) is some(found)
      and (found.from == user or found.to == user or role >= policy_role))

  offer = error.found(state.offers.get(id))
  if offer.from != user and offer.to != user and role < policy_role { fail error.not_found() }
  offer
}

// A `Staff` caller has passed this test already, but a proof only sees one that's in the change.
pub fn check_policy_team(tx: Tx) {
  if tx.role < policy_role { fail error.forbidden() }
}

pub fn check_self_or_policy_team(tx: Tx, publisher: Str) {
  if tx.user_id != publisher and tx.role < policy_role { fail error.forbidden(code: "not_yours") }
}

pub fn check_owns(state: State, user: Str, name: Str) {
  if error.found(state.names.get(name)).owner != user { fail error.forbidden(code: "not_yours") }
}

pub fn check_holds_prefix(state: State, user: Str, prefix: Str) {
  if error.found(state.prefixes.get(prefix)).owner != user {
    fail error.forbidden(code: "not_yours")
  }
}

// The id that the library gives a caller who signs in with this key.
pub fn key_caller(key_id: Str) -> Text { "key:{key_id}" }

pub fn name_for_key(state: State, caller: Str, name: Str) -> Holding {
  holding = error.found(state.names.get(name))
  if not holding.keys.has(caller) {
    fail error.forbidden("This key can't publish under that name.", code: "out_of_scope")
  }

  holding
}

pub fn check_was_given_notice(request: NameRequest, user: Str) {
  if request.transfer?.from != user {
    fail error.forbidden("Only the name's owner can reply.", code: "not_yours")
  }
}

pub fn check_is_recipient(offer: Offer, user: Str) {
  if offer.to != user {
    fail error.forbidden("Only its recipient can accept.", code: "not_yours")
  }
}
