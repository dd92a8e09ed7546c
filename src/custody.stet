// The changes that give names to publishers. Each is one step on a plain State.
import ./judge
import ./outcome { Outcome, refusal }
import ./state { Holding, State }

pub fn ask_for_name(edit state: State, requester: Str, name: Str, now: Moment) -> Outcome {
  reasons = judge.against_grant(state, requester, name)
  if not reasons.is_empty() { return refusal(reasons) }

  state.names.insert(name, Holding { owner: requester, since: now })
  :granted
}

// Returns false, and changes nothing, if that would leave look-alikes with unrelated owners.
pub fn set_organization(edit state: State, publisher: Str, organization: Text?) -> Bool {
  current = state.organizations.get(publisher)
  if current == organization { return true }
  if current is not none and state.shares_a_spelling(publisher) { return false }

  match organization {
    some(name) => state.organizations.put(publisher, name)
    none => state.organizations.remove(publisher)
  }

  true
}
