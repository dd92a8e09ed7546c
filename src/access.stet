// Who may do what. Names and who holds them are public, and requests aren't.
import error
import server/saved_state { Tx }
import ./state { NameRequest, State, policy_role }

// Someone else's request gets 404, as if it didn't exist.
pub fn visible_request(state: State, user: Str, role: Int, id: Str) -> NameRequest {
  request = error.found(state.requests.get(id))
  if request.requester != user and role < policy_role { fail error.not_found() }
  request
}

pub fn check_self_or_policy_team(tx: Tx, publisher: Str) {
  if tx.user_id != publisher and tx.role < policy_role { fail error.forbidden(code: "not_yours") }
}
