// Finds what stands in the way of a request or an offer. Nothing here changes the State, and the
// terms in its claims are from judge_spec.stet.
import ./dormancy { activity_of, signs_of_life }
import ./judge_spec {
  came_first, is_clear_of_strangers, is_kept_by_givers_side, is_quiet, is_unused, names_allow,
  overlaps_allow, prefixes_allow_offer, prefixes_allow_request,
}
import ./outcome { Ground, Reason }
import ./spelling { clashes, is_under, looks_like }
import ./state { Holding, NameRequest, Notice, Offer, Reservation, State }

const max_names = 2_000
const max_prefixes = 20
const max_pending_transfers = 20

// Every request near a name visits all of its look-alikes, while other changes wait.
const max_look_alikes = 100

// A transfer may edit each of the owner's names that has the same letters.
const max_anagrams = 100

// Returns why `requester` can't have a name that nobody holds, or nothing if they can.
pub fn against_grant(state: State, requester: Str, name: Str) -> List<Reason> {
  claim if result.is_empty() { prefixes_allow_request(state, requester, name) }
  claim if result.is_empty() { state.anagram_count(requester, name) < max_anagrams }
  claim if result.is_empty() { names_allow(state, requester, name) }

  // A later prefix is never why they're refused a name under their own.
  claim every reason in result {
    if reason.ground is :reserved {
      state.prefixes.row(reason.name) is some(theirs)
        and not came_first(state, requester, name, theirs)
    }
  }

  if is_swamped(state, name) { return [Reason { ground: :crowded, name }] }

  similar = state.look_alikes(name)
  var reasons = held_by_strangers(state, requester, similar)
    + prefixes_against_request(state, requester, name)
    + against_quotas(state, requester, name)
  if similar.size >= max_look_alikes { reasons.push_unique(Reason { ground: :crowded, name }) }
  reasons
}

// Any number of strangers may hold short names with a long name's letters, so they're counted
// before they're visited.
fn is_swamped(state: State, name: Str) -> Bool {
  clashes(name).any(key => state.names.count_by(it => it.spelling, key) > max_look_alikes)
}

// These apply to a grant and a transfer alike.
fn against_quotas(state: State, requester: Str, name: Str) -> List<Reason> {
  claim if result.is_empty() { state.anagram_count(requester, name) < max_anagrams }

  var reasons = List<Reason>()
  if state.names.count_by(it => it.owner, requester) >= max_names {
    reasons.push(Reason { ground: :over_quota, name })
  }

  if state.anagram_count(requester, name) >= max_anagrams {
    reasons.push(Reason { ground: :crowded, name })
  }

  reasons
}

// Names under the prefix are no obstacle, and stay with their owners. But a stranger's name that
// looks like the prefix itself is one, or anybody could reserve the family of a well-known package.
pub fn against_reservation(state: State, requester: Str, prefix: Str) -> List<Reason> {
  claim if result.is_empty() {
    state.prefixes.row(prefix) is none and overlaps_allow(state, requester, prefix)
  }

  claim if result.is_empty() { names_allow(state, requester, prefix) }

  if state.prefixes.get(prefix) is some(reservation) {
    ground: Ground = if reservation.owner == requester { :already_yours } else { :taken }
    return [Reason { ground, name: prefix }]
  }

  if is_swamped(state, prefix) { return [Reason { ground: :crowded, name: prefix }] }

  var reasons =
    look_alikes_against(state, requester, prefix) + overlaps_against(state, requester, prefix)
  if state.prefixes.count_by(it => it.owner, requester) >= max_prefixes {
    reasons.push(Reason { ground: :over_quota, name: prefix })
  }

  reasons
}

// The names that their owners would have to lose, for `requester` to hold `name`.
pub fn names_at_stake(state: State, requester: Str, name: Str) -> Map<Text, Holding> {
  claim every other, holding in result {
    state.names.row(other) == some(holding) and looks_like(name, other)
  }

  claim every other: Text {
    if state.names.row(other) is some(holding) and looks_like(name, other) {
      result.has(other) or state.are_related(holding.owner, requester)
    }
  }

  var found = state.look_alikes(name)
  found.retain((other, holding) => other == name or not state.are_related(holding.owner, requester))
  found
}

pub fn against_notice(
  state: State,
  request: NameRequest,
  owner: Str,
  at_stake: Map<Text, Holding>,
  now: Moment,
) -> List<Reason> {
  var reasons = against_transfer(state, request, owner, at_stake, none, now)
  if state.requests.count_by(it => it.pending_to, request.requester) >= max_pending_transfers {
    reasons.push(Reason { ground: :too_many_pending, name: request.name })
  }

  reasons
}

// `served` is the notice that each name at stake should have, which is none for a new request.
pub fn against_transfer(
  state: State,
  request: NameRequest,
  owner: Str,
  at_stake: Map<Text, Holding>,
  served: Notice?,
  now: Moment,
) -> List<Reason> {
  claim if result.is_empty() {
    every name, _ in at_stake { prefixes_allow_request(state, request.requester, name) }
  }

  claim if result.is_empty() {
    state.anagram_count(request.requester, request.name) < max_anagrams
  }

  claim if result.is_empty() {
    every name, holding in at_stake {
      holding.owner == owner
        and holding.notice == served
        and is_quiet(holding, state.policy, now)
        and is_unused(state, name, now)
    }
  }

  var reasons = prefixes_against_transfer(state, request.requester, at_stake.keys())
    + against_quotas(state, request.requester, request.name)
  for name, holding in at_stake {
    grounds = against_losing(state, name, holding, owner, served, now)
    reasons.append(grounds.map(ground => Reason { ground, name }))
  }

  reasons
}

fn against_losing(
  state: State,
  name: Str,
  holding: Holding,
  owner: Str,
  served: Notice?,
  now: Moment,
) -> List<Ground> {
  claim if result.is_empty() {
    holding.owner == owner
      and holding.notice == served
      and is_quiet(holding, state.policy, now)
      and is_unused(state, name, now)
  }

  // A request only gives notice to one owner, so it can't take a look-alike from another.
  if holding.owner != owner { return [:look_alike] }
  if holding.notice != served {
    return if holding.notice is none { [:look_alike] } else { [:under_notice] }
  }

  signs_of_life(activity_of(state, name, holding, now), state.policy, now)
}

// `moved` is the State as it would be once the recipient had all that's in the offer.
pub fn against_handover(moved: State, offer: Offer) -> List<Reason> {
  claim if result.is_empty() { is_clear_of_strangers(moved, offer) }
  claim if result.is_empty() {
    every name in offer.names { moved.anagram_count(offer.to, name) <= max_anagrams }
  }

  // No stranger to the giver can stop an offered name by reserving a prefix over it.
  claim every reason in result {
    if reason.ground is :reserved { is_kept_by_givers_side(moved, offer, reason.name) }
  }

  Offer { to, names, prefixes, .. } = offer
  var reasons = List<Reason>()
  for at, name in names {
    invariant if reasons.is_empty() {
      every done in names[..at] {
        names_allow(moved, to, done)
          and prefixes_allow_offer(moved, offer, done)
          and moved.anagram_count(to, done) <= max_anagrams
      }
    }

    reasons.append(
      look_alikes_against(moved, to, name) + prefixes_against_offer(moved, offer, name)
    )
    if moved.anagram_count(to, name) > max_anagrams {
      reasons.push(Reason { ground: :crowded, name })
    }
  }

  spec names_are_clear = reasons.is_empty()
  for at, prefix in prefixes {
    invariant if reasons.is_empty() {
      names_are_clear and every done in prefixes[..at] {
        names_allow(moved, to, done) and overlaps_allow(moved, to, done)
      }
    }

    reasons.append(look_alikes_against(moved, to, prefix) + overlaps_against(moved, to, prefix))
  }

  if names.last() is some(name) and moved.names.count_by(it => it.owner, to) > max_names {
    reasons.push(Reason { ground: :over_quota, name })
  }

  if prefixes.last() is some(name) and moved.prefixes.count_by(it => it.owner, to) > max_prefixes {
    reasons.push(Reason { ground: :over_quota, name })
  }

  reasons
}

// The prefixes that keep any of these names at stake from `requester`, each once.
fn prefixes_against_transfer(state: State, requester: Str, names: [Text]) -> List<Reason> {
  claim if result.is_empty() {
    every name in names { prefixes_allow_request(state, requester, name) }
  }

  var found = Set<Reason>()
  for at, name in names {
    invariant if found.is_empty() {
      every done in names[..at] { prefixes_allow_request(state, requester, done) }
    }

    for reason in prefixes_against_request(state, requester, name) { found.add(reason) }
  }

  found.keys()
}

// The strangers' prefixes over `name`, except those that came after one of the requester's side.
fn prefixes_against_request(state: State, requester: Str, name: Str) -> List<Reason> {
  claim if result.is_empty() { prefixes_allow_request(state, requester, name) } by {
    unfold prefixes_allow_request(state, requester, name)
  }

  claim every reason in result {
    state.prefixes.row(reason.name) is some(theirs)
      and is_under(name, reason.name)
      and not state.are_related(theirs.owner, requester)
      and not came_first(state, requester, name, theirs)
  }

  over = state.prefixes_over(name)
  first = first_reserved(state, requester, over)
  var reasons = List<Reason>()
  for prefix, reservation in over {
    is_later = first is some(date) and date < reservation.reserved_at()
    if not state.are_related(reservation.owner, requester) and not is_later {
      reasons.push(Reason { ground: :reserved, name: prefix })
    }
  }

  reasons
}

// The date of the earliest of these prefixes that `requester` or a relative holds.
fn first_reserved(state: State, requester: Str, prefixes: Map<Text, Reservation>) -> Moment? {
  claim every _, ours in prefixes {
    if state.are_related(ours.owner, requester) {
      result is some(date) and date <= ours.reserved_at()
    }
  }

  claim if result is some(date) {
    any _, ours in prefixes {
      state.are_related(ours.owner, requester) and ours.reserved_at() == date
    }
  }

  prefixes.values()
    .filter(reservation => state.are_related(reservation.owner, requester))
    .map(reservation => reservation.reserved_at())
    .min()
}

// The prefixes over an offered name that the giver's side would keep. A prefix doesn't stop a
// stranger from passing on a name that they already hold under it.
fn prefixes_against_offer(moved: State, offer: Offer, name: Str) -> List<Reason> {
  claim result.is_empty() == prefixes_allow_offer(moved, offer, name)
  claim every reason in result { is_kept_by_givers_side(moved, offer, reason.name) }

  var reasons = List<Reason>()
  for prefix, reservation in moved.prefixes_over(name) {
    holder = reservation.owner
    if moved.are_related(holder, offer.from) and not moved.are_related(holder, offer.to) {
      reasons.push(Reason { ground: :reserved, name: prefix })
    }
  }

  reasons
}

// The strangers' names that keep `name` from its `recipient`, who has asked for it or been offered
// it.
fn look_alikes_against(state: State, recipient: Str, name: Str) -> List<Reason> {
  claim if result.is_empty() { names_allow(state, recipient, name) }
  claim every reason in result { reason.ground is :look_alike }

  held_by_strangers(state, recipient, state.look_alikes(name))
}

// The same, for a caller that has already found the look-alikes.
fn held_by_strangers(state: State, recipient: Str, similar: Map<Text, Holding>) -> List<Reason> {
  claim every reason in result { reason.ground is :look_alike }
  claim result.is_empty()
    == every _, holding in similar { state.are_related(holding.owner, recipient) }

  var reasons = List<Reason>()
  for other, holding in similar {
    if not state.are_related(holding.owner, recipient) {
      reasons.push(Reason { ground: :look_alike, name: other })
    }
  }

  reasons
}

// The strangers' prefixes that keep `prefix` from its `recipient`.
fn overlaps_against(state: State, recipient: Str, prefix: Str) -> List<Reason> {
  claim if result.is_empty() { overlaps_allow(state, recipient, prefix) }
  claim every reason in result { reason.ground is :overlaps }

  var reasons = List<Reason>()
  for other, reservation in state.overlapping_prefixes(prefix) {
    if not state.are_related(reservation.owner, recipient) {
      reasons.push(Reason { ground: :overlaps, name: other })
    }
  }

  reasons
}
