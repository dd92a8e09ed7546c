// Finds what stands in a request's way. Nothing here changes the State.
import ./dormancy { signs_of_life }
import ./outcome { Reason }
import ./state { Holding, State }

const max_names = 2_000
const max_prefixes = 20

// Returns why `requester` can't have `name`, or nothing if they can.
pub fn against_grant(state: State, requester: Str, name: Str) -> List<Reason> {
  if state.names.get(name) is some(holding) { return [held(holding.owner, requester, name)] }

  var reasons =
    strangers_look_alikes(state, requester, name) + strangers_prefixes(state, requester, name)
  if state.names.count_by(it => it.owner, requester) >= max_names {
    reasons.push(Reason { ground: :over_quota, name })
  }

  reasons
}

// Names under the prefix are no obstacle, and stay with their owners. But a stranger's name that
// looks like the prefix itself is one, or anybody could reserve the family of a well-known package.
pub fn against_reservation(state: State, requester: Str, prefix: Str) -> List<Reason> {
  if state.prefixes.get(prefix) is some(reservation) {
    return [held(reservation.owner, requester, prefix)]
  }

  var reasons = strangers_look_alikes(state, requester, prefix)
  for other, reservation in state.overlapping_prefixes(prefix) {
    if not state.are_related(reservation.owner, requester) {
      reasons.push(Reason { ground: :overlaps, name: other })
    }
  }

  if state.prefixes.count_by(it => it.owner, requester) >= max_prefixes {
    reasons.push(Reason { ground: :over_quota, name: prefix })
  }

  reasons
}

// Returns why a name isn't dormant.
pub fn against_dormancy(state: State, name: Str, holding: Holding, now: Moment) -> List<Reason> {
  signs = signs_of_life(state.activity(name, holding, now), state.policy, now)
  signs.map(ground => Reason { ground, name })
}

fn held(owner: Str, requester: Str, name: Str) -> Reason {
  Reason { ground: if owner == requester { :already_yours } else { :taken }, name }
}

fn strangers_look_alikes(state: State, requester: Str, name: Str) -> List<Reason> {
  var reasons = List<Reason>()
  for other, holding in state.look_alikes(name) {
    if not state.are_related(holding.owner, requester) {
      reasons.push(Reason { ground: :look_alike, name: other })
    }
  }

  reasons
}

fn strangers_prefixes(state: State, requester: Str, name: Str) -> List<Reason> {
  var reasons = List<Reason>()
  for prefix, reservation in state.prefixes_over(name) {
    if not state.are_related(reservation.owner, requester) {
      reasons.push(Reason { ground: :reserved, name: prefix })
    }
  }

  reasons
}
