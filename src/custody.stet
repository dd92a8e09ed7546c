// The changes that give names to publishers. Each is one step on a plain State.
import ./judge
import ./outcome { Outcome, refusal }
import ./state { Holding, Reservation, State }

pub fn ask_for_name(edit state: State, requester: Str, name: Str, now: Moment) -> Outcome {
  var reasons = judge.against_grant(state, requester, name)
  if state.names.get(name) is some(holding) and holding.owner != requester {
    reasons += judge.against_dormancy(state, name, holding, now)
  }

  if not reasons.is_empty() { return refusal(reasons) }

  state.names.insert(name, Holding { owner: requester, since: now })
  :granted
}

pub fn ask_for_prefix(edit state: State, requester: Str, prefix: Str, now: Moment) -> Outcome {
  reasons = judge.against_reservation(state, requester, prefix)
  if not reasons.is_empty() { return refusal(reasons) }

  state.prefixes.insert(prefix, Reservation { owner: requester, since: now })
  :granted
}

// Returns false, and changes nothing, if that would leave look-alikes or overlapping prefixes with
// unrelated owners.
pub fn set_organization(edit state: State, publisher: Str, organization: Text?) -> Bool {
  current = state.organizations.get(publisher)
  if current == organization { return true }
  if current is not none
      and (state.shares_a_spelling(publisher) or state.shares_a_prefix(publisher)) {
    return false
  }

  match organization {
    some(name) => state.organizations.put(publisher, name)
    none => state.organizations.remove(publisher)
  }

  true
}
