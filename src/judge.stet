// Finds what stands in a request's way. Nothing here changes the State.
import ./outcome { Reason }
import ./state { State }

pub const max_names = 2_000

// Returns why `requester` can't have `name`, or nothing if they can.
pub fn against_grant(state: State, requester: Str, name: Str) -> List<Reason> {
  if state.names.get(name) is some(holding) {
    return [
      Reason { ground: if holding.owner == requester { :already_yours } else { :taken }, name },
    ]
  }

  var reasons = List<Reason>()
  if state.names.count_by(it => it.owner, requester) >= max_names {
    reasons.push(Reason { ground: :over_quota, name })
  }

  for other, holding in state.look_alikes(name) {
    if not state.are_related(holding.owner, requester) {
      reasons.push(Reason { ground: :look_alike, name: other })
    }
  }

  reasons
}
