// Who may do what. Names and who holds them are public, and requests aren't.
import error
import ./state { NameRequest, State }

// Someone else's request gets 404, as if it didn't exist.
pub fn visible_request(state: State, user: Str, id: Str) -> NameRequest {
  request = error.found(state.requests.get(id))
  if request.requester != user { fail error.not_found() }
  request
}
