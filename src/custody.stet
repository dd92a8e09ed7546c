// The changes that give names to publishers. Each is one step on a plain State.
import ./judge
import ./outcome { Outcome, Reason, refusal }
import ./state { Holding, NameRequest, Reservation, State }
import ./transfer

// Decides a new request, acts on it and files it under `id`.
pub fn file_request(edit state: State, id: Str, take request: NameRequest) -> NameRequest {
  NameRequest { kind, name, requester, made_at, .. } = request
  if kind is :prefix {
    request.outcome = ask_for_prefix(edit state, requester, name, made_at)
  } else if state.names.get(name) is some(holding) {
    if holding.owner == requester {
      request.outcome = :refused([Reason { ground: :already_yours, name }])
    } else {
      transfer.open(edit state, id, edit request, holding.owner, made_at)
    }
  } else {
    request.outcome = ask_for_free_name(edit state, requester, name, made_at)
  }

  state.requests.insert(id, request)
  request
}

fn ask_for_free_name(edit state: State, requester: Str, name: Str, now: Moment) -> Outcome {
  reasons = judge.against_grant(state, requester, name)
  if not reasons.is_empty() { return refusal(reasons) }

  state.names.insert(name, Holding { owner: requester, since: now })
  :granted
}

fn ask_for_prefix(edit state: State, requester: Str, prefix: Str, now: Moment) -> Outcome {
  reasons = judge.against_reservation(state, requester, prefix)
  if not reasons.is_empty() { return refusal(reasons) }

  state.prefixes.insert(prefix, Reservation { owner: requester, since: now })
  :granted
}

// Returns false, and changes nothing, if that would leave look-alikes or overlapping prefixes with
// unrelated owners.
pub fn set_organization(edit state: State, publisher: Str, organization: Text?) -> Bool {
  current = state.organizations.get(publisher)
  if current == organization { return true }
  if current is not none
      and (state.shares_a_spelling(publisher) or state.shares_a_prefix(publisher)) {
    return false
  }

  match organization {
    some(name) => state.organizations.put(publisher, name)
    none => state.organizations.remove(publisher)
  }

  true
}
