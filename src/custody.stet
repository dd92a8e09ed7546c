// The changes that give names to publishers. Each is one step on a plain State.
import ./judge
import ./outcome { Outcome, refusal }
import ./state { Holding, State }

pub fn ask_for_name(edit state: State, requester: Str, name: Str, now: Moment) -> Outcome {
  reasons = judge.against_grant(state, requester, name)
  if not reasons.is_empty() { return refusal(reasons) }

  state.names.insert(name, Holding { owner: requester, since: now })
  :granted
}
